// Starts the built server for the scripts in this folder. It has no main, so it isn't one itself.
import exec
import net
import settings

fn port() -> net.Port { settings.port("PORT") else panic("PORT isn't set") }

// Returns once the server is listening, with its clock stopped.
pub fn start(options: [Text] = [], take limits: List<exec.ResourceLimit> = []) -> exec.Child {
  program = Env.get("PROGRAM") else panic("PROGRAM isn't set")
  var arguments: List<Text> = ["--port", "{port()}", "--speed", "0"]
  arguments.extend(options)
  command = exec.any_program(program, arguments)
  :started(server) = exec.start(command, exec.Start { output: :pipe, error: :inherit, limits })
    else panic("the server didn't start")
  if Exec.stream(server, :output)?.next() is none { panic("the server didn't start") }
  server
}

pub fn connect() -> net.Conn { net.connect("127.0.0.1", port()) }

pub fn stop(take server: exec.Child, time_limit: Duration) {
  if exec.stop(server, :term, time_limit) is not :exited(0) {
    panic("the server didn't stop cleanly and in time")
  }
}
