// Watchers that have gone look just like those that only listen. However many there have been, the
// built server has room for new clients, and stops promptly.
import exec
import net
import server/listener
import ./built_server

fn connect_and_ask(request: Str) -> net.Conn {
  socket = built_server.connect()
  var connection = listener.wrap_outgoing(socket.id(), 60s)
  connection.send("{request}\n")
  reply = connection.read_line(1000).utf8_lossy()
  if not reply.starts_with("OK") {
    Log.line("{request} was answered by {reply}")
    panic("a client was kept out")
  }

  socket
}

fn run_server(limits: List<exec.ResourceLimit>) {
  server = built_server.start(limits: limits)
  for _ in 0..5000 { _ = connect_and_ask("WATCH") }
  var staying = List<net.Conn>()
  for _ in 0..150 { staying.push(connect_and_ask("STATUS")) }

  // A server that waited for them would take its whole shutdown timeout, of 4 s.
  built_server.stop(server, 2s)
}

fn main() {
  run_server([])

  // That's room for 160 connections, so the clients that stay need nearly all of it.
  run_server([exec.ResourceLimit { resource: :files, soft: 256, hard: 256 }])
}
