#!/usr/bin/env bash
# Has strace fail and hang the built server's calls on its files, and expects always-open sites and
# an adult's device to get their yes within a second. PROGRAM and PORT are set by the test runner.
set -eu

if ! strace -o /dev/null true; then
  echo "strace can't be used here" > "$SKIP_FILE"
  exit 0
fi

# Each gift saves the child's whole day, so with many long names the store is soon rewritten.
names=($(seq -f '%064g' 200))
cat > rules.json << END
{
  "time_zone": "UTC",
  "always_open": ["wikipedia.org"],
  "categories": [$(printf '{"name": "%s", "sites": []},' "${names[@]}") {"name": "games", "sites": ["roblox.com"]}],
  "children": [{
    "name": "Maya", "devices": ["tablet"],
    "bedtime": "$(date -ud '6 hours' +%H:00)-$(date -ud '8 hours' +%H:00)",
    "category_minutes": {$(printf '"%s": 1,' "${names[@]}") "games": 45}
  }],
  "unrestricted_devices": ["laptop"]
}
END

die() { echo "$fault: $*" >&2; exit 1; }

# Prints the reply, if one comes within a second.
ask() {
  exec 3<> "/dev/udp/127.0.0.1/$PORT"
  echo "$@" >&3
  timeout 1 head -n 1 <&3
}

# Starts a server with a used store, and then gives strace these arguments.
start() {
  fault=$*
  rm -rf data log
  exec 4< <(ROUTER_KEY=rk PARENT_KEY=pk exec "$PROGRAM" --listen "127.0.0.1:$PORT" --rules rules.json 2> log)
  server=$!
  read -r _ <&4
  exec 4<> "/dev/udp/127.0.0.1/$PORT"
  echo RESUME 0 pk Maya >&4
  timeout 20 head -n 1 <&4 > /dev/null
  exec 5< <(exec strace -f -p "$server" -o calls "$@" 2>&1)
  tracer=$!
  read -r attached <&5
  [[ $attached == *attached* ]] || die "$attached"
}

stop() {
  kill -KILL "$tracer" "$server"
  wait "$tracer" "$server" 2> /dev/null || true
  server= tracer=
}

trap 'kill -KILL ${tracer:-} ${server:-} 2> /dev/null || true' EXIT

# Asks about a game for some seconds. The disk is down for all of them, so that never gets a yes.
expect_open_for() {
  for _ in $(seq "$1"); do
    echo ASK 1 rk tablet roblox.com >&4
    sleep 0.5
    [[ $(ask ASK 1 rk tablet wikipedia.org) == 'YES 1 - 60 always-open This site is always open.' ]] \
      || die "homework was blocked"
    [[ $(ask ASK 1 rk laptop example.com) == 'YES 1 - 60 unrestricted This device has no limits.' ]] \
      || die "the adult was blocked"
    sleep 0.5
  done

  [[ $(timeout 0.2 cat <&4) != *YES* ]] || die "a minute was granted before it was saved"
  stop
}

start -e inject=fsync,fdatasync:error=EIO:delay_enter=5s
expect_open_for 20

start -e inject=fdatasync:error=EIO:when=1 -e inject=fsync:delay_enter=60s
expect_open_for 3

start -e inject=pwrite64:delay_enter=60s
expect_open_for 3

# The log hangs too, and more questions come than there are tasks for.
start -P "$PWD/log" -P "$PWD/data/state.1" -e inject=pwrite64,write:delay_enter=60s
for _ in {1..50}; do
  for _ in {1..50}; do echo ASK 1 rk tablet roblox.com >&4; done
  [[ $(ask STATUS 1 pk Maya) == 'OK 1 paused=0 total=0/- '* ]] || die "a parent had to wait"
done
expect_open_for 3

# Only a rewrite calls fsync on a sound disk.
start -e trace=fsync -e inject=fsync:delay_enter=60s
for ((burst = 0; ; burst++)); do
  for i in {0..49}; do echo GIVE $burst pk Maya 1 "${names[burst % 4 * 50 + i]}" >&4; done
  timeout 3 head -n 50 <&4 > /dev/null || ! grep -q fsync calls || break
  ((burst < 100)) || die "the store wasn't rewritten"
done
expect_open_for 3
