// These tests run the real main on a simulated network and clock.
import net
import tasks
import server/scenarios { checkpoint, send_sigterm, wait, write_bytes }

fn with_server(scenario: fn()) {
  scenarios.run(main, settings: ["--port", "8090", "--speed", "0"], scenario)
}

// Sends a line on the named connection, which stays open, and returns the lines that come back.
fn send(connection: Str, line: Str) -> Text {
  write_bytes(connection, "{line}\n", 1s).bytes().utf8_lossy().trim_end()
}

fn receive(connection: Str) -> Text {
  write_bytes(connection, "", 1s).bytes().utf8_lossy().trim_end()
}

// Sends requests that have to succeed.
fn given(lines: [Str]) {
  for line in lines { expect send("operator", line).starts_with("OK") }
}

// Returns one field of the unit's status.
fn status(key: Str) -> Text {
  reply = send("operator", "STATUS")
  reply.words().filter_map(word => word.strip_prefix("{key}=")).join(" ")
}

// ## Mains and bypass

test "the unit runs on its battery while the mains is out of tolerance" with scenarios {
  with_server(() => {
    for fault in ["OUTAGE", "SAG", "MAINS 206", "MAINS 254"] {
      given([fault])
      expect status("source") == "battery"
      expect send("a", "BYPASS ON") == "ERR out_of_tolerance the mains is out of tolerance"
      given(["MAINS 230"])
      expect status("source") == "mains"
    }
  })
}

test "bypass is allowed up to the edges of tolerance" with scenarios {
  with_server(() => {
    for edge in ["MAINS 207", "MAINS 253"] {
      given([edge, "bypass on"])
      expect status("source") == "bypass"
      given(["BYPASS OFF"])
      expect status("source") == "mains"
    }
  })
}

test "a sag ends a bypass for good" with scenarios {
  with_server(() => {
    given(["BYPASS ON", "SAG"])
    expect status("source") == "battery"
    given(["MAINS 230"])
    expect status("source") == "mains"
  })
}

// ## The clock

test "a timed fault ends by itself, unless another has replaced it" with scenarios {
  with_server(() => {
    given(["SAG 5", "ADVANCE 4"])
    expect status("volts") == "180"
    expect send("a", "ADVANCE 1") == "OK time=5"
    expect status("volts") == "230"

    given(["MAINS 300 5", "OUTAGE", "ADVANCE 10"])
    expect status("volts") == "0"
  })
}

test "the clock follows real time at the speed that's set" with scenarios {
  with_server(() => {
    wait(5s)
    expect status("time") == "0"

    given(["SPEED 2"])
    wait(10s)
    given(["SPEED 0"])
    wait(5s)
    expect status("time") == "20"
  })
}

test "the second after an ADVANCE is a whole one" with scenarios {
  with_server(() => {
    given(["SPEED 1"])
    wait(600ms)
    given(["ADVANCE 10"])
    wait(600ms)
    expect status("time") == "10"
    wait(400ms)
    expect status("time") == "11"
  })
}

test "callers that advance the clock at once each move it" with scenarios {
  with_server(() => {
    replies = simulate(only: [], () => tasks.map_index(3, i => send("client-{i}", "ADVANCE 2")))
    expect replies.sorted() == ["OK time=2", "OK time=4", "OK time=6"]
  })
}

// ## Watching

test "watchers hear of each transfer, ahead of the reply that caused it" with scenarios {
  with_server(() => {
    given(["BYPASS ON"])
    expect send("a", "WATCH") == "OK"
    expect send("b", "WATCH") == "OK"

    expect send("a", "OUTAGE 3") == "EVENT 0 SOURCE battery\nOK"
    given(["ADVANCE 10"])
    expect receive("a") == "EVENT 3 SOURCE mains"
    expect receive("b") == "EVENT 0 SOURCE battery\nEVENT 3 SOURCE mains"
    expect receive("operator") == ""
  })
}

test "half a request doesn't hold back a watcher's events" with scenarios {
  with_server(() => {
    expect write_bytes("a", "WATCH\nSTA", 1s).bytes() == "OK\n"
    given(["OUTAGE"])
    expect receive("a") == "EVENT 0 SOURCE battery"
  })
}

test "a silent watcher stays connected" with scenarios {
  with_server(() => {
    expect send("a", "WATCH") == "OK"
    wait(3h)
    given(["OUTAGE"])
    expect receive("a") == "EVENT 0 SOURCE battery"
  })
}

test "a watcher that stops reading delays nobody, and is told that it lost events" with scenarios {
  with_server(() => {
    expect send("slow", "WATCH") == "OK"
    for _ in 0..6 {
      expect send("a", "SAG\nMAINS 230\n".repeat(1000).trim_end()).count("OK") == 2000
    }

    backlog = write_bytes("slow", "", 1s)
    expect backlog.bytes().ends_with("\nERR fell_behind events were lost, so connect again\n")
    expect backlog.is_closed()
  })
}

test "a second WATCH that races with a warning doesn't lose it" with scenarios {
  again = each("WATCH web", "WATCH db")
  with_server(() => {
    given(["REGISTER web 3000 30 1", "REGISTER db 0 30 1", "OUTAGE"])
    expect send("owner", "WATCH web").ends_with("state=on")
    (heard, _) = simulate(
      only: [],
      () => tasks.all(
        () => send("owner", "STATUS\n{again}"),
        () => send("operator", "ADVANCE 540"),
      ),
    )

    // Both groups are warned at once, so the reply shows which came first.
    if heard.contains("state=warned") { expect heard.count("EVENT 540 WARN web") == 1 }
  })
}

test "a second WATCH chooses the events that come after it, unless it's refused" with scenarios {
  with_server(() => {
    given(["REGISTER web 1 1 1", "REGISTER db 1 1 1", "REGISTER ci 1 1 1"])
    _ = send("a", "WATCH web\nWATCH db\nWATCH nobody")
    given(["REMOVE web", "REMOVE db"])
    expect send("a", "WATCH\nREMOVE ci") == "EVENT 0 REMOVED db\nOK\nEVENT 0 REMOVED ci\nOK"
  })
}

// ## Clients that close their sending side

// Sends that text on a new connection, and then closes its sending side.
fn send_only(text: Str) -> net.Conn {
  socket = net.connect("127.0.0.1", scenarios.port)
  socket.add(text)
  Net.shutdown(socket)
  socket
}

// Returns all that arrives until a second of silence, with "closed" at the end if the server
// closes.
fn hear(socket: net.Conn) -> Text {
  var bytes = List<u8>()
  loop {
    match net.read_or_idle(socket, edit bytes, 4096, 1s) {
      :ok(_) => {}
      :timed_out => return bytes.utf8_lossy()
      :closed => return "{bytes.utf8_lossy()}closed"
      :canceled | :malformed => return "{bytes.utf8_lossy()}reset"
    }
  }
}

test "a watcher that has closed its sending side still hears its warning" with scenarios {
  with_server(() => {
    given(["REGISTER web 900 30 1"])
    watcher = send_only("WATCH web\n")
    expect hear(watcher) == "OK name=web watts=900 shutdown=30 stage=1 state=on\n"

    given(["OUTAGE", "ADVANCE 2000"])
    expect hear(watcher) == """
      EVENT 0 SOURCE battery
      EVENT 1870 COMMITTED ends_at=1900
      EVENT 1870 WARN web cut_at=1900
      EVENT 1900 CUT web

      """

    reply = hear(send_only("STATUS\n"))
    expect reply.starts_with("OK time=2000 ") and reply.ends_with("\nclosed")
  })
}

table Saying   | line: Str {
  watch_all    | "WATCH"
  watch_web    | "WATCH web"
  watch_nobody | "WATCH nobody"
  status       | "STATUS"
  quit         | "QUIT"
  nonsense     | "HELO"
}

test "closing its sending side changes nothing that a client hears, and closes only a non-watcher" (
  sayings: [Saying?; 3],
  unfinished: Saying?,
) with scenarios {
  said = sayings.filter_map(saying => saying)
  text = said.map(saying => "{saying.line}\n").join("") + (unfinished?.line else "")
  is_watching = said.any(saying => saying is :watch_all | :watch_web)
  has_ended = said.any(saying => saying is :quit | :nonsense)

  with_server(() => {
    given(["REGISTER web 3000 30 1", "REGISTER db 0 30 1"])
    open = net.connect("127.0.0.1", scenarios.port)
    open.add(text)
    half_closed = send_only(text)
    wait(1s)
    given(["OUTAGE 600", "ADVANCE 600", "ADVANCE 3600"])

    expect hear(half_closed) == hear(open) + if is_watching or has_ended { "" } else { "closed" }
  })
}

test "one half-closed watcher too many displaces the oldest, which is told, and nobody else"
    with scenarios {
  set_time_limit(120s)
  with_server(() => {
    expect send("talker", "WATCH") == "OK"
    oldest = send_only("WATCH\n")
    expect hear(oldest) == "OK\n"
    others = tasks.map_index(999, max_tasks: 20, _ => send_only("WATCH\n"))
    expect hear(oldest) == ""

    newest = send_only("WATCH\n")
    expect hear(oldest) == "ERR displaced too many watchers only listen, so connect again\nclosed"
    given(["OUTAGE"])
    expect receive("talker") == "EVENT 0 SOURCE battery"
    expect hear(newest) == "OK\nEVENT 0 SOURCE battery\n"
    expect others.all(socket => hear(socket) == "OK\nEVENT 0 SOURCE battery\n")
  })
}

test "watchers that an event has shown to be gone don't displace one that listens" with scenarios {
  with_server(() => {
    watcher = send_only("WATCH\n")
    for request in ["OUTAGE", "MAINS 230"] {
      wait(2s)
      for _ in 0..600 { _ = send_only("WATCH\n") }
      wait(100ms)
      given([request])
    }

    expect hear(watcher) == "OK\nEVENT 0 SOURCE battery\nEVENT 0 SOURCE mains\n"
  })
}

test "a half-closed watcher that stops reading is told that it lost events" with scenarios {
  with_server(() => {
    slow = send_only("WATCH\n")
    wait(100ms)
    for _ in 0..6 {
      expect send("a", "SAG\nMAINS 230\n".repeat(1000).trim_end()).count("OK") == 2000
    }

    expect hear(slow).ends_with("\nERR fell_behind events were lost, so connect again\nclosed")
  })
}

test "stopping the server doesn't wait for a watcher that only listens, or has gone"
    with scenarios {
  with_server(() => {
    watcher = send_only("WATCH\n")
    expect hear(watcher).starts_with("OK\n") and send("gone", "WATCH") == "OK"
    scenarios.close("gone")
    wait(100ms)

    since = checkpoint()
    send_sigterm()
    expect since.exit_codes() == [0]
    expect checkpoint().at - since.at < 100
  })
}

// ## Groups

// Returns the word that says why a request was refused.
fn refusal(line: Str) -> Text {
  reply = send("operator", line)
  if reply.words().list() is ["ERR", reason, ..] { reason } else { reply }
}

test "groups are listed by stage, and add up to the load" with scenarios {
  with_server(() => {
    given(["REGISTER db 400 120 2", "REGISTER web 600 30 1", "REGISTER ci 50 5 1"])
    given(["LOAD web 700", "REMOVE ci"])
    expect send("a", "GROUPS") == """
      OK groups=2
      GROUP name=web watts=700 shutdown=30 stage=1 state=on
      GROUP name=db watts=400 shutdown=120 stage=2 state=on
      """
    expect status("load") == "1100"
  })
}

test "a refused registration changes nothing" with scenarios {
  with_server(() => {
    given(["REGISTER web 600 30 1", "REGISTER web 600 30 1"])
    before = send("a", "GROUPS")
    expect refusal("REGISTER web 600 31 1") == "name_taken"
    expect refusal("REGISTER db 2401 30 1") == "over_rating"
    expect refusal("LOAD web 3001") == "over_rating"
    for line in ["LOAD db 1", "REMOVE db", "GROUP db", "WATCH db"] {
      expect refusal(line) == "no_such_group"
    }

    for terms in ["a=b 1 1 1", "db -1 1 1", "db 1 0 1", "db 1 3601 1", "db 1 1 10", "db 1 1"] {
      expect refusal("REGISTER {terms}") == "bad_arguments"
    }

    expect send("a", "GROUPS") == before
  })
}

test "owners who register at once can't exceed the rating between them" with scenarios {
  with_server(() => {
    replies = simulate(
      only: [],
      () => tasks.map_index(3, i => send("owner-{i}", "REGISTER rack-{i} 1500 10 1")),
    )
    expect replies.count(reply => reply == "OK") == 2
    expect status("load") == "3000"
  })
}

test "a group that's registered in an outage waits for the mains, and can be watched alone"
    with scenarios {
  with_server(() => {
    given(["OUTAGE 5", "REGISTER web 600 30 1", "REGISTER db 400 120 2"])
    expect send("a", "WATCH web") == "OK name=web watts=600 shutdown=30 stage=1 state=off"
    given(["ADVANCE 5"])
    expect receive("a") == "EVENT 5 SOURCE mains\nEVENT 5 ON web"
  })
}

// ## Shutdowns

test "an owner gets its whole shutdown time by the real clock, and its power back" with scenarios {
  with_server(() => {
    given(["REGISTER web 3000 30 1", "OUTAGE", "ADVANCE 540"])
    expect send("owner", "WATCH web").ends_with("state=warned warned_at=540 cut_at=570")
    expect send("a", "STATUS")
      == "OK time=540 source=battery volts=0 load=3000 overload=0 rated=3000 "
        + "charge=10 capacity_wh=500 runtime=60 battery=ok committed=true"

    given(["MAINS 230", "SPEED 1"])
    wait(29.5s)
    expect receive("owner") == "EVENT 540 SOURCE mains"
    wait(1s)
    expect receive("owner") == "EVENT 570 CUT web"
    wait(10s)
    expect receive("owner") == "EVENT 580 ON web"
  })
}

test "the status shows an overload that is keeping a group off" with scenarios {
  with_server(() => {
    given(["OVERLOAD 1000000", "REGISTER web 600 30 1"])
    expect status("load") == "0" and status("overload") == "1000000"
    given(["OVERLOAD 0"])
    expect status("load") == "600"
  })
}

// ## Drills

const pair: List<Str> = ["REGISTER web 900 30 1", "REGISTER db 600 120 2"]

test "a drill needs a group with power, and can't be repeated or left" with scenarios {
  with_server(() => {
    expect refusal("DRILL") == "no_power"
    given(["OUTAGE"] + pair)
    expect refusal("DRILL") == "no_power"
    given(["MAINS 230"])
    expect refusal("DRILL web") == "bad_arguments"

    given(["DRILL"])
    expect send("a", "DRILL") == "ERR committed a shutdown is already under way"
    expect send("a", "REMOVE web") == "ERR committed that group has to finish its shutdown"
  })
}

test "a drill partway through a real second still gives the whole notice" with scenarios {
  with_server(() => {
    given(pair)
    _ = send("owner", "WATCH web\nSPEED 1")
    wait(700ms)
    expect send("owner", "DRILL") == "EVENT 0 COMMITTED ends_at=151\nOK report=1"
    expect receive("owner") == "EVENT 1 WARN web cut_at=31"
    warned = checkpoint()
    wait(29.5s)
    expect receive("owner") == "EVENT 31 CUT web"
    expect checkpoint().at - warned.at >= 30_000
  })
}

test "of several drills at once, just one is run" with scenarios {
  with_server(() => {
    given(pair)
    replies = simulate(only: [], () => tasks.map_index(3, i => send("client-{i}", "DRILL")))
    expect replies.filter(reply => not reply.starts_with("ERR committed ")) == ["OK report=1"]
    expect refusal("REPORT 2") == "no_such_report"
  })
}

// ## Reports

test "a report is there only once it has begun" with scenarios {
  with_server(() => {
    expect refusal("REPORT") == "no_such_report"
    given(pair + ["DRILL"])
    for number in [0, 2, Int.max_value()] { expect refusal("REPORT {number}") == "no_such_report" }
    for wrong in ["web", "-1", "1 1"] { expect refusal("REPORT {wrong}") == "bad_arguments" }
    expect send("a", "REPORT 1") == """
      OK report=1 cause=drill began=0 result=pending groups=2
      RESULT name=web shutdown=30 warned_at=none off_at=none took=none verdict=pending
      RESULT name=db shutdown=120 warned_at=none off_at=none took=none verdict=pending
      """
  })
}

test "a drill that an overload hurries and then trips stays one report" with scenarios {
  with_server(() => {
    given(pair + ["DRILL", "ADVANCE 5", "OUTAGE", "OVERLOAD 2500"])
    expect send("a", "WATCH\nADVANCE 100") == """
      OK
      EVENT 6 HURRIED ends_at=126
      EVENT 6 WARN db cut_at=126
      EVENT 31 CUT web
      EVENT 66 DROPPED db reason=overload
      OK time=105
      """
    expect send("a", "REPORT") == """
      OK report=1 cause=drill began=0 result=fail groups=2
      RESULT name=web shutdown=30 warned_at=1 off_at=31 took=none verdict=silent
      RESULT name=db shutdown=120 warned_at=6 off_at=66 took=none verdict=dropped
      """
  })
}

test "a drop with no shutdown committed begins a report of the groups that had power"
    with scenarios {
  fault = each("OUTAGE", "OUTAGE 21")  // With the second, the newcomer comes on as web is dropped.
  with_server(() => {
    given(["REGISTER web 900 30 1", fault, "REGISTER new 0 1 2"])
    given(["ADVANCE 20", "HEALTH 1", "ADVANCE 1"])
    expect refusal("DONE web") == "not_warned"
    expect send("a", "REPORT") == """
      OK report=1 cause=fault began=21 result=fail groups=1
      RESULT name=web shutdown=30 warned_at=none off_at=21 took=none verdict=dropped
      """
  })
}

test "a report outlives its groups, until a hundred more have begun" with scenarios {
  with_server(() => {
    given(pair + ["DRILL", "ADVANCE 40", "REMOVE web", "REGISTER web 900 45 1"])
    expect refusal("DONE web") == "not_warned"
    given(["ADVANCE 200"])
    expect send("a", "WATCH\nDRILL") == "OK\nEVENT 240 COMMITTED ends_at=406\nOK report=2"
    expect refusal("DONE db") == "not_warned"
    given(["ADVANCE 200\nDRILL\n".repeat(98).trim_end()])
    expect send("b", "REPORT 1") == """
      OK report=1 cause=drill began=0 result=fail groups=2
      RESULT name=web shutdown=30 warned_at=1 off_at=31 took=none verdict=silent
      RESULT name=db shutdown=120 warned_at=31 off_at=151 took=none verdict=silent
      """

    given(["ADVANCE 200", "DRILL"])
    expect refusal("REPORT 1") == "no_such_report"
    expect send("b", "REPORT 2").starts_with("OK report=2 cause=drill began=240 result=fail ")
    expect send("b", "REPORT").starts_with("OK report=101 cause=drill began=20040 result=pending ")
  })
}

// ## Scripts that finish

// Returns the events that a successful request causes.
fn events_of(line: Str) -> Text {
  reply = send("watcher", line).lines()
  expect reply.last()?.starts_with("OK") == true
  reply[..reply.size - 1].join("\n")
}

fn with_watcher(setup: [Str], scenario: fn()) {
  with_server(() => {
    given(setup)
    expect send("watcher", "WATCH") == "OK"
    scenario()
  })
}

fn report_line(index: Int) -> Text { send("operator", "REPORT").lines()[index] }

test "a drill passes once every group has finished in time and been cut" with scenarios {
  with_watcher(pair, () => {
    expect send("watcher", "DRILL") == "EVENT 0 COMMITTED ends_at=151\nOK report=1"
    expect events_of("ADVANCE 13") == "EVENT 1 WARN web cut_at=31"
    expect send("watcher", "DONE web") == "EVENT 13 DONE web took=12 verdict=clean\nOK"
    _ = events_of("ADVANCE 118")
    expect send("a", "REPORT") == """
      OK report=1 cause=drill began=0 result=pending groups=2
      RESULT name=web shutdown=30 warned_at=1 off_at=31 took=12 verdict=clean
      RESULT name=db shutdown=120 warned_at=31 off_at=none took=none verdict=pending
      """

    expect events_of("DONE db") == "EVENT 131 DONE db took=100 verdict=clean"
    expect report_line(0).contains(" result=pending ")
    expect events_of("ADVANCE 100") == "EVENT 151 CUT db\nEVENT 161 ON db\nEVENT 161 ON web"
    expect report_line(0).contains(" result=pass ")
    expect status("source") == "mains" and status("charge") == "100"
  })
}

test "a script that finishes at its cut is late, as is one that finishes with power back"
    with scenarios {
  with_watcher(pair + ["DRILL", "ADVANCE 31"], () => {
    expect events_of("DONE web") == "EVENT 31 DONE web took=30 verdict=late"
    expect events_of("ADVANCE 140").ends_with("EVENT 161 ON db\nEVENT 161 ON web")
    expect report_line(0).contains(" result=fail ")
    expect report_line(2).ends_with(" warned_at=31 off_at=151 took=none verdict=silent")

    _ = send("web", "WATCH web")
    _ = send("db", "WATCH db")
    expect events_of("DONE db") == "EVENT 171 DONE db took=140 verdict=late"
    expect receive("db") == "EVENT 171 DONE db took=140 verdict=late" and receive("web") == ""
    expect send("watcher", "DONE db") == "OK"
  })
}

test "DONE needs a group that has been warned, and hasn't been removed since" with scenarios {
  with_server(() => {
    given(pair)
    expect refusal("DONE nobody") == "no_such_group" and refusal("DONE") == "bad_arguments"
    expect refusal("DONE web") == "not_warned"
    given(["DRILL"])
    expect refusal("DONE web") == "not_warned"
    given(["ADVANCE 1"])
    expect refusal("DONE db") == "not_warned"

    given(["DONE web", "ADVANCE 30", "REMOVE web"])
    expect refusal("DONE web") == "no_such_group"
    given(["REGISTER web 900 30 1"])
    expect refusal("DONE web") == "not_warned"
    expect report_line(1).ends_with(" took=0 verdict=clean")
  })
}

test "a hurried shutdown that leaves a group power for longer gives its script no more time"
    with scenarios {
  groups: List<Str> = ["REGISTER web 400 20 1", "REGISTER api 400 10 2", "REGISTER db 600 40 3"]
  with_watcher(groups + ["OUTAGE", "OVERLOAD 3000"], () => {
    expect events_of("ADVANCE 16").lines().filter(line => line.contains("WARN"))
      == ["EVENT 1 WARN web cut_at=21", "EVENT 1 WARN api cut_at=21", "EVENT 1 WARN db cut_at=41"]
    expect events_of("DONE web") == "EVENT 16 DONE web took=15 verdict=clean"
    expect events_of("DONE api") == "EVENT 16 DONE api took=15 verdict=late"
    expect events_of("DONE db") == "EVENT 16 DONE db took=15 verdict=clean"
    given(["ADVANCE 30"])
    expect report_line(0) == "OK report=1 cause=fault began=1 result=fail groups=3"
  })
}

const tired_outage: List<Str> = ["HEALTH 21", "OUTAGE 900", "ADVANCE 200"]

test "a group that's dropped before its script finishes fails, however quick it was"
    with scenarios {
  with_watcher(pair + tired_outage, () => {
    expect events_of("DONE web") == "EVENT 200 DONE web took=11 verdict=clean"
    _ = events_of("ADVANCE 105")
    expect events_of("DONE db") == "EVENT 305 DONE db took=116 verdict=dropped"
    expect report_line(2).ends_with(" warned_at=189 off_at=302 took=116 verdict=dropped")
    expect report_line(0).contains(" result=fail ")
  })
}

test "a group that's dropped after its script has finished is still clean" with scenarios {
  with_server(() => {
    given(pair + tired_outage + ["DONE web", "ADVANCE 100", "DONE db", "ADVANCE 5"])
    expect report_line(2).ends_with(" off_at=302 took=111 verdict=clean")
    expect report_line(0).contains(" result=pass ")
  })
}

test "DONEs that race with each other and the cut give one verdict, by which came first"
    with scenarios {
  with_watcher(pair + ["DRILL", "ADVANCE 30"], () => {
    lines = ["DONE web", "DONE web", "ADVANCE 1"]
    _ = simulate(only: [], () => tasks.map_index(3, i => send("client-{i}", lines[i])))

    heard = receive("watcher").lines().filter(line => line.contains(" web"))
    if report_line(1).ends_with(" took=29 verdict=clean") {
      expect heard == ["EVENT 30 DONE web took=29 verdict=clean", "EVENT 31 CUT web"]
    } else {
      expect report_line(1).ends_with(" took=30 verdict=late")
      expect heard == ["EVENT 31 CUT web", "EVENT 31 DONE web took=30 verdict=late"]
    }
  })
}

test "DONE doesn't hold up the real clock" with scenarios {
  with_server(() => {
    given(pair + ["DRILL", "ADVANCE 1", "SPEED 1"])
    wait(600ms)
    given(["DONE web"])
    wait(400ms)
    expect status("time") == "2"
  })
}

// ## Saying which warning a DONE answers

// Web is warned at 1, and again at 42.
const retry: List<Str> = ["REGISTER web 900 30 1", "DRILL", "ADVANCE 41", "DRILL", "ADVANCE 5"]

test "a slow script's DONE doesn't count for the drill that's retried" with scenarios {
  with_server(() => {
    given(retry)
    expect refusal("DONE web 1") == "not_warned"
    given(["ADVANCE 40"])
    expect send("a", "REPORT 2") == """
      OK report=2 cause=drill began=41 result=fail groups=1
      RESULT name=web shutdown=30 warned_at=42 off_at=72 took=none verdict=silent
      """
    expect send("a", "REPORT 1").ends_with(" warned_at=1 off_at=31 took=none verdict=silent")
  })
}

test "a DONE that names the latest warning acts as one that names none" with scenarios {
  with_watcher(retry, () => {
    expect events_of("DONE web 42") == "EVENT 46 DONE web took=4 verdict=clean"
    expect events_of("DONE web 42") == "" and events_of("DONE web") == ""
    for time in ["1", "0", "41", "43", "9".repeat(40)] {
      expect refusal("DONE web {time}") == "not_warned"
      expect refusal("DONE nobody {time}") == "no_such_group"
    }

    for wrong in ["x", "42 1", "-1"] { expect refusal("DONE web {wrong}") == "bad_arguments" }
    expect refusal("DONE nobody 42") == "no_such_group"
  })
}

type ScriptSeconds = Int where 0 <= it <= 40
type Lull = Int where 0 <= it <= 2

// Each warning starts a run of the script, which may outlast several drills.
test "however drills are retried, each report times the run that its own warning started" (
  runs: [(ScriptSeconds, Lull); 3],
) with scenarios {
  // Web is warned a second into each drill, and is back 15 seconds after that.
  var warnings = List<Int>(), script = List<(Int, Text)>(), time = 0
  for (seconds, lull) in runs {
    time += lull
    warnings.push(time + 1)
    script += [(time, "DRILL"), (time + 1 + seconds, "DONE web {time + 1}")]
    time += 16
  }

  with_server(() => {
    given(["REGISTER web 900 5 1"])
    var now = 0
    for (at, line) in script.sorted_by(((at, _)) => at) + [(100, "STATUS")] {
      if at > now { given(["ADVANCE {at - now}"]) }
      now = at
      _ = send("owner", line)
    }

    for index, (seconds, _) in runs {
      report = send("a", "REPORT {index + 1}")
      is_heard = warnings.get(index + 1) is not some(next) or warnings[index] + seconds < next
      expect report.contains(" result=pass ") == (seconds < 5)
      expect report.contains(if is_heard { " took={seconds} " } else { " took=none " })
    }
  })
}

// ## Groups that have no power as a report begins

// Db is back after the outage, and web is still waiting for charge.
const web_waiting: List<Str> = ["OUTAGE 1300", "ADVANCE 1460"]

test "a drill fails if it has to skip a group" with scenarios {
  with_watcher(pair + web_waiting, () => {
    expect send("watcher", "DRILL") == "EVENT 1460 COMMITTED ends_at=1581\nOK report=2"
    given(["ADVANCE 2", "DONE db"])
    expect refusal("DONE web") == "not_warned"
    expect report_line(0).contains(" result=pending ")

    given(["ADVANCE 200"])
    expect status("load") == "1500"
    expect send("a", "REPORT") == """
      OK report=2 cause=drill began=1460 result=fail groups=2
      RESULT name=web shutdown=30 warned_at=none off_at=none took=none verdict=skipped
      RESULT name=db shutdown=120 warned_at=1461 off_at=1581 took=1 verdict=clean
      """
  })
}

test "a skipped group's row never changes" with scenarios {
  with_server(() => {
    given(pair + web_waiting + ["DRILL"])
    for line in ["NOTICE web 20", "ADVANCE 200", "REMOVE web", "REGISTER web 1 5 1", "DRILL"] {
      given([line])
      expect send("a", "REPORT 2").lines()[1]
        == "RESULT name=web shutdown=30 warned_at=none off_at=none took=none verdict=skipped"
    }
  })
}

test "a group that a drill skipped is covered by the next fault's report" with scenarios {
  with_server(() => {
    given(["REGISTER web 900 30 1", "OUTAGE 5", "REGISTER db 600 120 2", "DRILL", "ADVANCE 2"])
    given(["DONE web 1", "ADVANCE 58", "OUTAGE", "ADVANCE 24", "HEALTH 2", "ADVANCE 1"])
    expect send("a", "REPORT 1\nREPORT 2") == """
      OK report=1 cause=drill began=0 result=fail groups=2
      RESULT name=web shutdown=30 warned_at=1 off_at=31 took=1 verdict=clean
      RESULT name=db shutdown=120 warned_at=none off_at=none took=none verdict=skipped
      OK report=2 cause=fault began=85 result=fail groups=2
      RESULT name=web shutdown=30 warned_at=none off_at=85 took=none verdict=dropped
      RESULT name=db shutdown=120 warned_at=none off_at=85 took=none verdict=dropped
      """
  })
}

test "a fault's report leaves out a group that has no power" with scenarios {
  with_server(() => {
    given(pair + ["HEALTH 5", "OUTAGE 100", "ADVANCE 4000"])
    given(["OUTAGE", "ADVANCE 30", "DONE db", "ADVANCE 200"])
    expect report_line(0) == "OK report=2 cause=fault began=4022 result=pass groups=1"
  })
}

// ## Changing a shutdown time

test "the next drill gives a group its new time, and judges it by that" with scenarios {
  with_watcher(pair, () => {
    expect send("watcher", "NOTICE web 45") == "OK"
    expect send("a", "GROUP web") == "OK name=web watts=900 shutdown=45 stage=1 state=on"
    expect events_of("DRILL") == "EVENT 0 COMMITTED ends_at=166"
    expect events_of("ADVANCE 41") == "EVENT 1 WARN web cut_at=46"
    given(["DONE web", "ADVANCE 10", "DONE db", "ADVANCE 130"])
    expect report_line(0).contains(" result=pass ")
    expect report_line(1)
      == "RESULT name=web shutdown=45 warned_at=1 off_at=46 took=40 verdict=clean"
  })
}

test "a group with a new time keeps its place, and registers again with that time" with scenarios {
  with_watcher(pair + ["REGISTER api 100 10 1", "NOTICE web 45"], () => {
    expect send("a", "GROUPS") == """
      OK groups=3
      GROUP name=web watts=900 shutdown=45 stage=1 state=on
      GROUP name=api watts=100 shutdown=10 stage=1 state=on
      GROUP name=db watts=600 shutdown=120 stage=2 state=on
      """
    expect send("watcher", "NOTICE web 45\nREGISTER web 900 45 1") == "OK\nOK"
    expect refusal("REGISTER web 900 30 1") == "name_taken"
  })
}

test "a refused NOTICE changes nothing" with scenarios {
  with_server(() => {
    given(pair)
    expect refusal("NOTICE nobody 10") == "no_such_group"
    for wrong in ["web 0", "web 3601", "web", "web 1 1"] {
      expect refusal("NOTICE {wrong}") == "bad_arguments"
    }

    expect refusal("NOTICE web 1092") == "over_capacity"
    expect send("a", "GROUP web").contains(" shutdown=30 ")
    expect send("a", "NOTICE web 1091") == "OK"

    given(["NOTICE web 30", "OUTAGE", "ADVANCE 1000"])
    before = send("a", "GROUPS\nSTATUS")
    expect refusal("NOTICE db 1000") == "low_charge"
    expect send("a", "GROUPS\nSTATUS") == before
  })
}

test "a new time in an outage moves the last prudent moment" with scenarios {
  (seconds, start) = each(
    (
      200,
      "EVENT 1030 COMMITTED ends_at=1260\nEVENT 1030 WARN web cut_at=1060\n"
        + "EVENT 1060 CUT web\nEVENT 1060 WARN db cut_at=1260",
    ),
    (60, "EVENT 1086 COMMITTED ends_at=1176"),
    (120, "EVENT 1062 COMMITTED ends_at=1212"),
  )
  with_watcher(pair + ["OUTAGE", "ADVANCE 100"], () => {
    expect send("watcher", "NOTICE db {seconds}") == "OK"
    expect events_of("ADVANCE 1000").starts_with(start)
  })
}

test "a shorter time can make a weak battery ok, and let a group come on" with scenarios {
  with_watcher(pair + ["HEALTH 5", "OUTAGE 100", "ADVANCE 4000"], () => {
    expect status("battery") == "weak" and status("load") == "600"
    expect send("watcher", "NOTICE db 20") == "EVENT 4000 BATTERY ok\nEVENT 4000 ON web\nOK"
  })
}

test "a newcomer passes a group that a weak battery can't cover, until shorter times let it on"
    with scenarios {
  groups: List<Str> = ["REGISTER a 500 60 1", "REGISTER b 500 60 1", "REGISTER c 100 10 1"]
  with_watcher(groups + ["HEALTH 3", "OUTAGE 100"], () => {
    expect events_of("ADVANCE 100").count(" DROPPED ") == 3 and status("battery") == "weak"
    expect events_of("REGISTER new 10 5 1") == ""
    expect events_of("ADVANCE 4000") == "EVENT 108 ON c\nEVENT 179 ON b\nEVENT 180 ON new"
    expect send("watcher", "NOTICE a 10") == "OK"
    expect send("watcher", "NOTICE b 10") == "EVENT 4100 BATTERY ok\nEVENT 4100 ON a\nOK"
  })
}

test "a group that's off can have a new time" with scenarios {
  with_watcher(["OUTAGE", "REGISTER web 900 30 1"], () => {
    expect send("watcher", "NOTICE web 60") == "OK"
    expect send("a", "GROUP web") == "OK name=web watts=900 shutdown=60 stage=1 state=off"
    expect events_of("MAINS 230") == "EVENT 0 SOURCE mains\nEVENT 0 ON web"
  })
}

test "the report that's under way judges a group by the time that it had when it was warned"
    with scenarios {
  with_watcher(pair + ["REGISTER cache 100 20 2", "DRILL", "ADVANCE 5"], () => {
    given(["NOTICE web 10", "NOTICE db 100", "NOTICE cache 110", "ADVANCE 16", "DONE web"])
    expect events_of("ADVANCE 120")
      .ends_with("EVENT 41 WARN cache cut_at=151\nEVENT 51 WARN db cut_at=151")
    given(["DONE db", "DONE cache", "ADVANCE 30", "NOTICE db 1"])
    expect send("a", "REPORT") == """
      OK report=1 cause=drill began=0 result=pass groups=3
      RESULT name=web shutdown=30 warned_at=1 off_at=31 took=20 verdict=clean
      RESULT name=db shutdown=100 warned_at=51 off_at=151 took=90 verdict=clean
      RESULT name=cache shutdown=110 warned_at=41 off_at=151 took=100 verdict=clean
      """
  })
}

test "a time is refused if it would have a group warned before a lower stage is cut"
    with scenarios {
  with_watcher(pair + ["REGISTER cache 100 20 2", "DRILL"], () => {
    for terms in ["db 150", "db 121", "cache 121"] {
      expect refusal("NOTICE {terms}") == "committed"
    }

    given(["NOTICE cache 120", "NOTICE web 5"])
    expect events_of("ADVANCE 200").starts_with("""
      EVENT 26 WARN web cut_at=31
      EVENT 31 CUT web
      EVENT 31 WARN db cut_at=151
      EVENT 31 WARN cache cut_at=151
      """)
  })
}

// The unit would trip at 61, and plans to shed web a second before that.
const strain: List<Str> = [
  "REGISTER web 900 30 1",
  "REGISTER db 600 20 2",
  "OUTAGE",
  "OVERLOAD 2000",
  "ADVANCE 20",
]

test "a longer time is refused while an overload is nearing a trip" with scenarios {
  with_watcher(strain, () => {
    expect refusal("NOTICE web 50") == "overloaded" and refusal("NOTICE web 31") == "overloaded"
    expect send("watcher", "NOTICE web 30") == "OK"
    expect events_of("ADVANCE 100") == """
      EVENT 30 COMMITTED ends_at=80
      EVENT 30 WARN web cut_at=60
      EVENT 60 CUT web
      EVENT 60 WARN db cut_at=80
      EVENT 80 CUT db
      """
  })
}

test "in an overload, the other refusals come first, and a shorter time is accepted"
    with scenarios {
  with_watcher(strain, () => {
    expect refusal("NOTICE web 3600") == "over_capacity"
    expect refusal("NOTICE web 600") == "low_charge"
    expect send("watcher", "NOTICE web 25") == "OK"
    expect events_of("ADVANCE 20") == "EVENT 35 COMMITTED ends_at=80\nEVENT 35 WARN web cut_at=60"
    expect refusal("NOTICE web 26") == "committed"
  })
}

test "an overload doesn't stop a longer time with good mains, or for a group that's off"
    with scenarios {
  with_server(() => {
    given(strain + ["REGISTER new 1 1 1", "NOTICE new 50", "MAINS 230", "NOTICE web 50"])
  })
}

test "a NOTICE that races with a drill is either honored or refused" with scenarios {
  with_watcher(pair, () => {
    (reply, _) = simulate(
      only: [],
      () => tasks.all(() => send("owner", "NOTICE web 45"), () => send("a", "DRILL")),
    )
    if reply == "OK" {
      expect events_of("ADVANCE 1").ends_with("EVENT 1 WARN web cut_at=46")
    } else {
      expect reply == "ERR committed the committed shutdown leaves that group less notice than that"
      expect events_of("ADVANCE 1").ends_with("EVENT 1 WARN web cut_at=31")
    }
  })
}

// ## Connections

test "bad arguments leave a connection open" with scenarios {
  with_server(() => {
    expect send("a", "MAINS 401\nMAINS 400")
      == "ERR bad_arguments an argument is missing, extra or out of range\nOK"
  })
}

test "a refusal gives a word, which several may share, and its own explanation" with scenarios {
  with_server(() => {
    given(pair + ["DRILL", "ADVANCE 1", "OVERLOAD 2000"])
    expect send("a", "DONE db\nDONE web 2\nBYPASS OFF") == """
      ERR not_warned that group hasn't been warned in the latest report
      ERR not_warned the latest report warned that group at another time
      ERR overloaded the load is more than the unit's rating
      """
  })
}

test "a request may be loosely written, but not with capitals in a name or a sign on a number"
    with scenarios {
  with_server(() => {
    expect send("a", "  register\tweb  0900 030 01 \r") == "OK"
    expect send("a", "GROUP web") == "OK name=web watts=900 shutdown=30 stage=1 state=on"
    expect refusal("GROUP WEB") == "bad_arguments" and refusal("ADVANCE +1") == "bad_arguments"
  })
}

test "a line may have 256 bytes before its ending, and no more" with scenarios {
  ending = each("\n", "\r\n")
  with_server(() => {
    longest = write_bytes("a", "GROUPS".pad_end(256) + ending, 1s)
    expect longest.bytes() == "OK groups=0\n" and not longest.is_closed()
    too_long = write_bytes("a", "GROUPS".pad_end(257) + ending, 1s)
    expect too_long.bytes() == "ERR too_long the line is too long\n" and too_long.is_closed()
  })
}

test "a request with no newline isn't carried out, and gets no reply" with scenarios {
  with_server(() => {
    expect hear(send_only("OUTAGE")) == "closed"
    expect status("source") == "mains"
  })
}

test "half a line closes even a watcher's connection after a minute, with no ERR" with scenarios {
  with_server(() => {
    watcher = net.connect("127.0.0.1", scenarios.port)
    watcher.add("WATCH\nDO")
    expect hear(watcher) == "OK\n"  // Each `hear` of an open connection takes a second.
    wait(57.5s)
    expect hear(watcher) == ""
    expect hear(watcher) == "closed"
  })
}

test "nothing is read after QUIT, an unknown command or a long line" with scenarios {
  with_server(() => {
    endings: List<(Text, Text)> = [
      ("QUIT", "OK\n"),
      ("HELO there", "ERR unknown_command that isn't a command\n"),
      ("", "ERR unknown_command that isn't a command\n"),
      ("x".repeat(300), "ERR too_long the line is too long\n"),
    ]
    for index, (line, goodbye) in endings {
      reply = write_bytes("client-{index}", "{line}\nOUTAGE\n", 1s)
      expect reply.bytes().utf8_lossy() == goodbye
      expect reply.is_closed()
    }

    expect status("source") == "mains"
  })
}

test "stopping the server doesn't wait for an idle client" with scenarios {
  with_server(() => {
    given(["STATUS"])
    since = checkpoint()
    send_sigterm()
    expect since.exit_codes() == [0]
    expect checkpoint().at - since.at < 1000
  })
}
