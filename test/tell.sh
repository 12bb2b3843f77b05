#!/usr/bin/env bash
# Runs README.md's `tell` on the built server, which is stopped for a while to make replies late.
# PROGRAM and PORT are set by the test runner.
set -u

children=$(for n in {1..9}; do
  echo "{\"name\": \"child$n\", \"devices\": [], \"bedtime\": \"20:30-07:00\", \"daily_minutes\": $n},"
done)
cat > rules.json << END
{
  "time_zone": "UTC",
  "children": [$children {"name": "Maya", "devices": [], "bedtime": "20:30-07:00", "daily_minutes": 120}]
}
END

exec 4< <(ROUTER_KEY=rk PARENT_KEY=pk exec "$PROGRAM" --listen "127.0.0.1:$PORT" --rules rules.json)
server=$!
trap 'kill -KILL $server' EXIT
read -r _ <&4

# These are the lines that a parent pastes before the first message.
eval "$(sed -n "/^    tell() {/,/^    tell STATUS/ {
  /^    tell STATUS/d; s/5300/$PORT/; s/^    //p
}" "$(dirname "$0")/../README.md")"

hold_replies_for() {
  kill -STOP "$server"
  (sleep "$1"; kill -CONT "$server") &
}

# The first argument is a pattern for all that's printed. `tell` runs in this shell, as a parent's does.
expect_told() {
  tell "${@:2}" > printed
  [[ $(< printed) == $1 ]] || { echo "${*:2} printed \"$(< printed)\", and not \"$1\"" >&2; exit 1; }
}

hold_replies_for 7
expect_told '' PAUSE 38 pk Maya 30
expect_told 'OK 38 paused=1[78]?? total=0/120' PAUSE 38 pk Maya 30
expect_told 'OK 39 paused=0 total=0/120' RESUME 39 pk Maya
expect_told 'ERROR 40 unknown-child' GIVE 40 pk maya 15

# However late an earlier reply is, each message prints its own or nothing. They all have the same
# id, so only the child's limit tells the replies apart.
n=0
expect_own_reply() { n=$((n + 1)); expect_told "OK 1 paused=0 total=0/$n" STATUS 1 pk child$n; }
expect_nothing() { n=$((n + 1)); expect_told '' STATUS 1 pk child$n; }

hold_replies_for 2   # It's slow, but in time.
expect_own_reply
hold_replies_for 7   # It comes before the next message is sent.
expect_nothing
wait $!
expect_own_reply
hold_replies_for 12  # Two come while a third message is waiting.
expect_nothing
expect_nothing
expect_own_reply
expect_own_reply
