#!/usr/bin/env bash
# Runs README.md's first example and then its messages from a parent, on the built server.
# PROGRAM and PORT are set by the test runner.
set -eu

project=$(dirname "$0")/..
cp "$project/rules.example.json" .

# Prints the indented lines from the first pattern to the second.
lines_between() { sed -n "/$1/,/$2/ { s/5300/$PORT/; s/^    //p }" "$project/README.md"; }

die() { echo "$1: $(< printed)" >&2; exit 1; }

# The server is already built, and on a busy machine it may take over a second to start.
stet() { mkdir tmp && ln -s "$PROGRAM" tmp/main; }
sleep() { timeout 20 bash -c 'until grep -q listening printed; do sleep 0.1; done'; }

trap 'kill -KILL ${server:-} 2> /dev/null || true' EXIT
eval "$(lines_between '^## Try it' '^At any time')" > printed
[[ $(tail -n 1 printed) == "$(lines_between '^At any time' '^## ')" ]] || die "not the reply shown"

eval "$(lines_between '^    tell() {' '^    tell RESUME')" > printed
[[ $(cut -d ' ' -f 1-2 printed | xargs) == 'OK 1 OK 2 OK 3 OK 4 OK 5' ]] || die "not five OKs"

kill "$server"
wait "$server"
