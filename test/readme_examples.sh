#!/bin/bash
# Types in README.md's examples, and checks that they print what it shows.
set -eu
source "$(dirname "$0")/readme_helpers.sh"

# The server is already built, so this stands in for `stet build`.
mkdir tmp
ln -s "$PROGRAM" tmp/main

typed() { code_under "$@" | sed -n '/^\$ stet build$/d; s/^[$>] //p'; }
printed() { code_under "$@" | grep -v '^[$>] '; }

expect_same() {
  [[ -n $1 && $1 = "$2" ]] && return
  printf 'README.md shows:\n%s\nbut this was printed:\n%s\n' "$1" "$2" >&2
  exit 1
}

start_server() {
  timeout 120 bash -c "exec $(typed "$1" 1)" >server.out &
  server=$!
  await_output listening cat server.out
}

stop_server() {
  kill "$server"
  wait "$server"
  rm server.out
}

# The main job runs on the real clock, so its times vary.
without_times() { sed -E 's/(EVENT |_at=|took=)[0-9]+/\1N/g'; }

unit='1. Start the unit' owner="2. Start the owner's script" drill='3. Run a drill'
code_under "$owner" 1 >owner.sh
code_under "$drill" 1 >drill.sh
start_server "$unit"
expect_same "$(printed "$unit" 1)" "$(cat server.out)"
timeout 90 bash -c "$(typed "$owner" 2)" >owner.out &
await 'GROUP web' state=on
timeout 90 bash -c "$(typed "$drill" 2)" >drill.out
expect_same "$(printed "$drill" 2 | without_times)" "$(without_times <drill.out)"
expect_same "$(printed "$drill" 3 | without_times)" "$(without_times <owner.out)"
stop_server

by_hand='Talk to the unit by hand'
for example in 'A drill, step by step' 'An outage on a tired battery'; do
  start_server "$by_hand"
  replies=$({ typed "$example" 1; echo QUIT; } | timeout 30 bash -c "$(typed "$by_hand" 2)")
  expect_same "$(printed "$example" 1)"$'\nOK' "$replies"
  stop_server
done
