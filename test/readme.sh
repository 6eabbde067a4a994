#!/bin/bash
# Runs the two scripts in README.md, as they're written there, against the built server.
set -eu
readme=$(dirname "$0")/../README.md
trap 'kill $(jobs -p) 2>/dev/null || true' EXIT

# Prints the code under that heading.
script_under() {
  sed -n "/^## $1\$/,/^## /s/^    //p" "$readme" | sed "s|/7000|/$PORT|"
}

ask() { (exec 3<>"/dev/tcp/127.0.0.1/$PORT" && printf '%s\nQUIT\n' "$1" >&3 && cat <&3); }

# Repeats the request until its reply has that text.
await() {
  for _ in $(seq 300); do
    [[ $(ask "$1" 2>/dev/null) == *"$2"* ]] && return
    sleep 0.1
  done
  echo "$1 was never answered with $2" >&2
  exit 1
}

start_drill() {
  timeout 60 bash -c "$(script_under 'A drill')" &
  drill=$!
}

expect_exit() {
  local code=0
  wait "$drill" || code=$?
  [ "$code" = "$1" ] || { echo "the drill exited with $code, and not $1" >&2; exit 1; }
}

timeout 120 "$PROGRAM" --port "$PORT" --speed 0 &
await STATUS OK

# With no groups, the drill is refused.
start_drill
expect_exit 2

timeout 60 bash -c "$(script_under "An owner's script")" &
await 'GROUP web' state=on
start_drill
await 'REPORT 1' result=pending
ask 'ADVANCE 1'
await REPORT verdict=clean
ask 'ADVANCE 100'
expect_exit 0

# The owner's script has ended, so this time nobody says DONE.
start_drill
await 'REPORT 2' result=pending
ask 'ADVANCE 100'
expect_exit 1
