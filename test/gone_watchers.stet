// Watchers that have gone look just like those that only listen. However many there have been, the
// built server has room for new clients, and stops promptly.
import exec
import net
import settings
import server/listener

fn connect_and_ask(port: net.Port, request: Str) -> net.Conn {
  socket = net.connect("127.0.0.1", port)
  var connection = listener.wrap_outgoing(socket.id(), 60s)
  connection.send("{request}\n")
  reply = connection.read_line(1000).utf8_lossy()
  if not reply.starts_with("OK") {
    Log.line("{request} was answered by {reply}")
    panic("a client was kept out")
  }

  socket
}

fn run_server(limits: List<exec.ResourceLimit>) {
  program = Env.get("PROGRAM") else panic("PROGRAM isn't set")
  port = settings.port("PORT") else panic("PORT isn't set")
  command = exec.any_program(program, ["--port", "{port}", "--speed", "0"])
  :started(server) = exec.start(command, exec.Start { output: :pipe, error: :inherit, limits })
    else panic("the server didn't start")
  if Exec.stream(server, :output)?.next() is none { panic("the server didn't start") }

  for _ in 0..5000 { _ = connect_and_ask(port, "WATCH") }
  var staying = List<net.Conn>()
  for _ in 0..150 { staying.push(connect_and_ask(port, "STATUS")) }

  // A server that waited for them would take its whole shutdown timeout, of 4 s.
  if exec.stop(server, :term, 2s) is not :exited(0) { panic("the server didn't stop promptly") }
}

fn main() {
  run_server([])

  // That's room for 160 connections, so the clients that stay need nearly all of it.
  run_server([exec.ResourceLimit { resource: :files, soft: 256, hard: 256 }])
}
