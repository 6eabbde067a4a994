// Runs the built server at its largest sizes: every outlet group in use, each with a watcher on a
// real socket, through days of simulated time and more drills than there are reports.
import net
import server/listener { Connection }
import ./built_server

const groups = 64

// ## Helpers

fn read_line(edit connection: Connection) -> Text { connection.read_line(1000).utf8_lossy() }

fn ask(edit connection: Connection, request: Str, expected: Str = "OK") {
  connection.send("{request}\n")
  reply = read_line(edit connection)
  if not reply.starts_with(expected) {
    Log.line("{request} was answered by {reply}")
    panic("a wrong reply")
  }
}

// Reads up to the group's next event, which has to be of that kind, and returns its time.
fn time_of(edit connection: Connection, kind: Str, name: Str) -> Int {
  loop {
    line = read_line(edit connection)
    ["EVENT", time, found, subject, ..] = line.words().list() else panic("that isn't an event")
    if subject != name { continue }
    if found != kind { panic("a group's events are out of order") }
    return time.to_int() else panic("an event has no time")
  }
}

fn shutdown_time(rack: Int) -> Int { 3600 - rack }

// Every script says that it has finished 100 seconds into its stage.
fn run_drill(edit operator: Connection, number: Int) {
  ask(edit operator, "DRILL", "OK report={number}")
  ask(edit operator, "ADVANCE 1")
  for stage in 0..9 {
    // A stage's first rack is its slowest, and the others are warned within a minute of it.
    ask(edit operator, "ADVANCE 100")
    for rack in stage..groups by 9 { ask(edit operator, "DONE rack-{rack}") }
    ask(edit operator, "ADVANCE {shutdown_time(stage) - 100}")
  }

  ask(edit operator, "ADVANCE 10")
}

// The skipped groups come last, and the others have to be clean.
fn check_report(edit operator: Connection, number: Int, outcome: Str, skipped: Int = 0) {
  operator.send("REPORT {number}\n")
  if not read_line(edit operator).ends_with(" result={outcome} groups={groups}") {
    panic("a drill has the wrong result")
  }

  for row in 0..groups {
    verdict = if row < groups - skipped { "clean" } else { "skipped" }
    if not read_line(edit operator).ends_with(" verdict={verdict}") { panic("a wrong verdict") }
  }
}

fn time_now(edit operator: Connection) -> Int {
  operator.send("STATUS\n")
  read_line(edit operator).words().get(1)?.strip_prefix("time=")?.to_int()
    else panic("there's no time")
}

// ## Stories

// Each owner registers its group, and hears it warned, cut and restored. The owners then leave,
// since they'd read no later events.
fn ride_out_a_long_outage(edit operator: Connection) {
  var sockets = List<net.Conn>()
  for _ in 0..groups { sockets.push(built_server.connect()) }
  var owners = sockets.map(socket => listener.wrap_outgoing(socket.id(), 60s))

  for rack in 0..groups {
    ask(edit owners[rack], "REGISTER rack-{rack} 2500 {shutdown_time(rack)} {rack % 9 + 1}")
    ask(edit owners[rack], "WATCH rack-{rack}")
  }

  ask(edit operator, "REGISTER one-more 1 1 1", "ERR too_many_groups")
  for request in ["OUTAGE 86400", "ADVANCE 86400", "ADVANCE 86400"] { ask(edit operator, request) }

  for rack in 0..groups {
    warned_at = time_of(edit owners[rack], "WARN", "rack-{rack}")
    cut_at = time_of(edit owners[rack], "CUT", "rack-{rack}")
    on_at = time_of(edit owners[rack], "ON", "rack-{rack}")
    if cut_at - warned_at != shutdown_time(rack) { panic("a group got the wrong notice") }
    if on_at <= 86_400 { panic("a group came on before the battery had charged") }
  }
}

// The outage was report 1, and is forgotten once there are a hundred more.
fn fill_the_logbook(edit operator: Connection) {
  for number in 2..=101 { run_drill(edit operator, number) }
  ask(edit operator, "REPORT 1", "ERR no_such_report")
  for number in 2..=101 { check_report(edit operator, number, "pass") }
}

// Every group takes the longest time that there is, so each stage lasts an hour.
fn run_the_longest_drill(edit operator: Connection) {
  for rack in 0..groups { ask(edit operator, "NOTICE rack-{rack} 3600") }
  began = time_now(edit operator)
  ask(edit operator, "DRILL", "OK report=102")
  for stage in 0..9 {
    ask(edit operator, "ADVANCE 3600")
    for rack in stage..groups by 9 {
      ask(edit operator, "DONE rack-{rack} {began + 1 + stage * 3600}")
    }
  }

  ask(edit operator, "ADVANCE 1")
  check_report(edit operator, 102, "pass")
}

// An overload refuses every longer time, and so does a lower stage that has yet to be cut.
fn refuse_longer_times(edit operator: Connection) {
  ask(edit operator, "ADVANCE 10")
  for rack in 0..groups { ask(edit operator, "NOTICE rack-{rack} 1") }
  for request in ["OUTAGE", "OVERLOAD 1000000"] { ask(edit operator, request) }
  for rack in 0..groups { ask(edit operator, "NOTICE rack-{rack} 2", "ERR overloaded") }
  ask(edit operator, "DRILL", "OK report=103")
  for rack in 0..groups { ask(edit operator, "NOTICE rack-{rack} 2", "ERR committed") }
}

// Every group but one has no power, so a drill skips it.
fn skip_all_but_one_group(edit operator: Connection) {
  for request in ["OVERLOAD 0", "MAINS 230", "ADVANCE 20", "OUTAGE"] { ask(edit operator, request) }
  for rack in 1..groups {
    ask(edit operator, "REMOVE rack-{rack}")
    ask(edit operator, "REGISTER rack-{rack} 2500 3600 9")
  }

  for request in ["DRILL", "ADVANCE 1", "DONE rack-0", "ADVANCE 1"] { ask(edit operator, request) }
  check_report(edit operator, 104, "fail", skipped: groups - 1)
}

// Each story starts from the groups and the reports that the one before it left.
fn main() {
  server = built_server.start(["--rated-watts", "1000000", "--battery-wh", "1000000"])
  socket = built_server.connect()
  var operator = listener.wrap_outgoing(socket.id(), 60s)

  ride_out_a_long_outage(edit operator)
  fill_the_logbook(edit operator)
  run_the_longest_drill(edit operator)
  refuse_longer_times(edit operator)
  skip_all_but_one_group(edit operator)
  built_server.stop(server, 10s)
}
