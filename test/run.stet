// Runs the built server at its largest sizes: every outlet group in use, each with a watcher on a
// real socket, through days of simulated time.
import exec
import net
import settings
import server/listener { Connection }

const groups = 64

fn read_line(edit connection: Connection) -> Text { connection.read_line(1000).utf8_lossy() }

fn ask(edit connection: Connection, request: Str, expected: Str = "OK") {
  connection.send("{request}\n")
  reply = read_line(edit connection)
  if not reply.starts_with(expected) {
    Log.line("{request} was answered by {reply}")
    panic("a wrong reply")
  }
}

// Reads up to the group's next event, which has to be of that kind, and returns its time.
fn time_of(edit connection: Connection, kind: Str, name: Str) -> Int {
  loop {
    line = read_line(edit connection)
    ["EVENT", time, found, subject, ..] = line.words().list() else panic("that isn't an event")
    if subject != name { continue }
    if found != kind { panic("a group's events are out of order") }
    return time.to_int() else panic("an event has no time")
  }
}

fn shutdown_time(rack: Int) -> Int { 3600 - rack }

fn main() {
  program = Env.get("PROGRAM") else panic("PROGRAM isn't set")
  port = settings.port("PORT") else panic("PORT isn't set")
  command = exec.any_program(program, [
    "--port",
    "{port}",
    "--speed",
    "0",
    "--rated-watts",
    "1000000",
    "--battery-wh",
    "1000000",
  ])
  :started(server) = exec.start(command, exec.Start { output: :pipe, error: :inherit })
    else panic("the server didn't start")
  if Exec.stream(server, :output)?.next() is none { panic("the server didn't start") }

  var sockets = List<net.Conn>()
  for _ in 0..=groups { sockets.push(net.connect("127.0.0.1", port)) }
  var owners = sockets.map(socket => listener.wrap_outgoing(socket.id(), 60s))
  var operator = owners.pop() else panic("there's one more socket than there are groups")

  for rack in 0..groups {
    ask(edit owners[rack], "REGISTER rack-{rack} 2500 {shutdown_time(rack)} {rack % 9 + 1}")
    ask(edit owners[rack], "WATCH rack-{rack}")
  }

  ask(edit operator, "REGISTER one-more 1 1 1", "ERR too_many_groups")
  for request in ["OUTAGE 86400", "ADVANCE 86400", "ADVANCE 86400"] { ask(edit operator, request) }

  for rack in 0..groups {
    warned_at = time_of(edit owners[rack], "WARN", "rack-{rack}")
    cut_at = time_of(edit owners[rack], "CUT", "rack-{rack}")
    on_at = time_of(edit owners[rack], "ON", "rack-{rack}")
    if cut_at - warned_at != shutdown_time(rack) { panic("a group got the wrong notice") }
    if on_at <= 86_400 { panic("a group came on before the battery had charged") }
  }

  if exec.stop(server, :term, 10s) is not :exited(0) { panic("the server didn't stop cleanly") }
}
