// The helpers that the tests in scenes/ share. Each of those runs the real main on a simulated
// network and clock.
import net
import server/scenarios { write_bytes }

// ## Starting a scene

// The groups that most scenes start with.
pub const pair: List<Str> = ["REGISTER web 900 30 1", "REGISTER db 600 120 2"]

pub fn with_server(scenario: fn()) {
  scenarios.run(main, settings: ["--port", "8090", "--speed", "0"], scenario)
}

// Sends the setup, and then has the connection named "watcher" watch every group.
pub fn with_watcher(setup: [Str], scenario: fn()) {
  with_server(() => {
    given(setup)
    expect send("watcher", "WATCH") == "OK"
    scenario()
  })
}

// ## Requests and replies

// Sends a line on the named connection, which stays open, and returns the lines that come back.
pub fn send(connection: Str, line: Str) -> Text {
  write_bytes(connection, "{line}\n", 1s).bytes().utf8_lossy().trim_end()
}

pub fn receive(connection: Str) -> Text {
  write_bytes(connection, "", 1s).bytes().utf8_lossy().trim_end()
}

// Sends requests that have to succeed.
pub fn given(lines: [Str]) {
  for line in lines { expect send("operator", line).starts_with("OK") }
}

// Returns the word that says why a request was refused.
pub fn refusal(line: Str) -> Text {
  reply = send("operator", line)
  if reply.words().list() is ["ERR", reason, ..] { reason } else { reply }
}

// Returns the events that a successful request causes. It needs `with_watcher`.
pub fn events_of(line: Str) -> Text {
  reply = send("watcher", line).lines()
  expect reply.last()?.starts_with("OK") == true
  reply[..reply.size - 1].join("\n")
}

// Returns one field of the unit's status.
pub fn status(key: Str) -> Text {
  reply = send("operator", "STATUS")
  reply.words().filter_map(word => word.strip_prefix("{key}=")).join(" ")
}

// Returns a line of the latest report, whose heading is line 0.
pub fn report_line(index: Int) -> Text { send("operator", "REPORT").lines()[index] }

// ## Clients with a socket of their own

// Sends that text on a new connection, and then closes its sending side.
pub fn send_only(text: Str) -> net.Conn {
  socket = net.connect("127.0.0.1", scenarios.port)
  socket.add(text)
  Net.shutdown(socket)
  socket
}

// Returns all that arrives until a second of silence, with "closed" at the end if the server
// closes.
pub fn hear(socket: net.Conn) -> Text {
  var bytes = List<u8>()
  loop {
    match net.read_or_idle(socket, edit bytes, 4096, 1s) {
      :ok(_) => {}
      :timed_out => return bytes.utf8_lossy()
      :closed => return "{bytes.utf8_lossy()}closed"
      :canceled | :malformed => return "{bytes.utf8_lossy()}reset"
    }
  }
}
