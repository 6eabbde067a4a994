#!/bin/bash
# Runs the two scripts in README.md, as they're written there, against the built server.
set -eu
readme=$(dirname "$0")/../README.md
trap 'kill $(jobs -p) 2>/dev/null || true' EXIT

# Prints the code under that heading.
script_under() {
  sed -n "/^## $1\$/,/^## /s/^    //p" "$readme" | sed "s|/7000|/$PORT|"
}

ask() { (exec 3<>"/dev/tcp/127.0.0.1/$PORT" && printf '%s\nQUIT\n' "$1" >&3 && cat <&3); }

# Repeats the request until its reply has that text.
await() {
  for _ in $(seq 300); do
    [[ $(ask "$1" 2>/dev/null) == *"$2"* ]] && return
    sleep 0.1
  done
  echo "$1 was never answered with $2" >&2
  exit 1
}

start_drill() {
  timeout 60 bash -c "$(script_under 'A drill')" &
  drill=$!
}

expect_exit() {
  local code=0
  wait "$drill" || code=$?
  [ "$code" = "$1" ] || { echo "the drill exited with $code, and not $1" >&2; exit 1; }
}

start_owner() {
  timeout 30 bash -c "$(script_under "An owner's script")" >owner.out 2>owner.err &
  owner=$!
}

# The owner's script has to exit with that code, and say that on standard error, or else nothing.
expect_owner() {
  local code=0 said
  wait "$owner" || code=$?
  said=$(cat owner.err)
  [[ $code = "$1" && (-n $2 && $said == *"$2"* || -z $2$said) ]] && return
  echo "line ${BASH_LINENO[0]}: the owner's script exited with $code and said '$said'," \
    "and not $1 and '$2'" >&2
  exit 1
}

start_server() {
  "$PROGRAM" --port "$PORT" --speed 0 >/dev/null &
  server=$!
  await STATUS OK
}

stop_server() {
  kill "$server"
  wait "$server"
}

start_server

# With no groups, the drill is refused.
start_drill
expect_exit 2

start_owner
await 'GROUP web' state=on
start_drill
await 'REPORT 1' result=pending
ask 'ADVANCE 1'
await REPORT verdict=clean
expect_owner 0 ''
ask 'ADVANCE 100'
expect_exit 0

# The owner's script has ended, so this time nobody says DONE.
start_drill
await 'REPORT 2' result=pending
ask 'ADVANCE 100'
expect_exit 1
stop_server

# There's no server.
start_owner
expect_owner 1 "can't connect"

# The server stops before any warning.
start_server
start_owner
await 'GROUP web' state=on
stop_server
expect_owner 1 'lost the connection'

# Its REGISTER is refused.
start_server
ask 'REGISTER big 2500 30 1'
start_owner
expect_owner 1 'ERR over_rating'
stop_server

# It connects after its warning.
start_server
ask $'REGISTER web 900 30 1\nDRILL\nADVANCE 5'
start_owner
expect_owner 0 ''
await REPORT 'took=4 verdict=clean'
stop_server
