#!/bin/bash
# Runs the two scripts in README.md, as they're written there, against the built server.
set -eu
source "$(dirname "$0")/readme_helpers.sh"

start_drill() {
  timeout 60 bash -c "$(code_under '3. Run a drill' 1)" &
  drill=$!
}

expect_exit() {
  local code=0
  wait "$drill" || code=$?
  [ "$code" = "$1" ] || { echo "the drill exited with $code, and not $1" >&2; exit 1; }
}

# The argument, if any, is the owner's own work.
start_owner() {
  local script
  script=$(code_under "2. Start the owner's script" 1)
  : >owner.out
  timeout 30 bash -c "${script/'# Your own work goes here.'/; ${1-:}}" >owner.out 2>owner.err &
  owner=$!
}

# The owner's script has to exit with that code, and say that on standard error, or else nothing.
expect_owner() {
  local code=0 said
  wait "$owner" || code=$?
  said=$(cat owner.err)
  [[ $code = "$1" && (-n $2 && $said == *"$2"* || -z $2$said) ]] && return
  echo "line ${BASH_LINENO[0]}: the owner's script exited with $code and said '$said'," \
    "and not $1 and '$2'" >&2
  exit 1
}

start_server() {
  timeout 120 "$PROGRAM" --port "$PORT" --speed 0 >/dev/null &
  server=$!
  await STATUS OK
}

stop_server() {
  kill "$server"
  wait "$server"
}

kill_server() {
  kill -KILL -- "-$server"  # The whole group, since timeout can't pass this signal on.
  wait "$server" 2>/dev/null || true
}

start_server

# With no groups, the drill is refused.
start_drill
expect_exit 2

start_owner
await 'GROUP web' state=on
start_drill
await 'REPORT 1' result=pending
ask 'ADVANCE 1'
await REPORT verdict=clean
expect_owner 0 ''
ask 'ADVANCE 100'
expect_exit 0

# The owner's script has ended, so this time nobody says DONE.
start_drill
await 'REPORT 2' result=pending
ask 'ADVANCE 100'
expect_exit 1

# Web's script finishes, but db has no power, so its script isn't tried.
ask $'OUTAGE 1\nREGISTER db 600 120 2'
start_owner
start_drill
await 'REPORT 3' result=pending
ask 'ADVANCE 1'
expect_owner 0 ''
ask 'ADVANCE 100'
expect_exit 1
stop_server

# There's no server.
start_owner
expect_owner 1 "can't connect"
start_drill
expect_exit 2

# The server stops before any warning.
start_server
start_owner
await 'GROUP web' state=on
stop_server
expect_owner 1 'lost the connection'

# It goes on waiting if its group is removed, and answers for the next group of that name.
start_server
start_owner
await 'GROUP web' state=on
ask 'REMOVE web'
sleep 1
kill -0 "$owner"
ask $'REGISTER web 900 30 1\nDRILL\nADVANCE 1'
expect_owner 0 ''
stop_server

# Its REGISTER is refused with that word, after those requests.
refused_after() {
  start_server
  ask "$2" >/dev/null
  start_owner
  expect_owner 1 "ERR $1 "
  stop_server
}

refused_after over_rating 'REGISTER big 2500 30 1'
refused_after name_taken 'REGISTER web 900 45 1'
refused_after over_capacity 'REGISTER slow 400 3600 1'
refused_after too_many_groups "$(seq -f 'REGISTER rack-%g 1 1 1' 64)"

# It connects after its warning.
start_server
ask $'REGISTER web 900 30 1\nDRILL\nADVANCE 5'
start_owner
expect_owner 0 ''
await REPORT 'took=4 verdict=clean'
stop_server

# Those requests are sent while the script is at work, and the server may then end. Whether it
# connected before its warning or after, the script works once, and exits with 0 only if its own
# DONE is accepted.
while_working() {
  local requests=$1 ending=$2 code=$3 said=$4 arrival
  for arrival in early late; do
    rm -f finish
    start_server
    if [ $arrival = late ]; then ask $'REGISTER web 900 30 1\nDRILL\nADVANCE 5' >/dev/null; fi
    start_owner 'until [ -e finish ]; do sleep 0.05; done'
    await 'GROUP web' name=web
    if [ $arrival = early ]; then ask $'DRILL\nADVANCE 5' >/dev/null; fi
    await_output 'shutting down' cat owner.out

    ask "${requests//,/$'\n'}" >/dev/null
    $ending
    touch finish
    expect_owner "$code" "$said"
    [ "$(grep -c 'shutting down' owner.out)" = 1 ]
    if [ -z "$ending" ]; then
      await REPORT "$5"
      stop_server
    fi
  done
}

while_working 'ADVANCE 25' '' 0 '' 'took=29 verdict=clean'
while_working 'ADVANCE 100' '' 0 '' 'took=104 verdict=late'
while_working 'DONE web,ADVANCE 1' '' 0 '' 'took=4 verdict=clean'
while_working 'ADVANCE 36,DRILL,ADVANCE 5' '' 1 'ERR not_warned ' 'took=none verdict=pending'
while_working 'ADVANCE 30,REMOVE web' '' 1 'ERR no_such_group ' 'took=none verdict=silent'
for ending in stop_server kill_server; do
  while_working 'ADVANCE 1' $ending 1 'lost the connection'
  while_working 'DONE web' $ending 1 'lost the connection'
done
