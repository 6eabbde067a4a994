// A simulated uninterruptible power supply. README.md describes its protocol.
import cli
import net
import tasks
import server/listener
import ./battery { WattHours }
import ./group { Watts }
import ./pace
import ./places { Places, Roster }
import ./state { Shared, Speed }
import ./talk
import ./unit { Unit }

// Plays a battery backup unit, for testing shutdown scripts.
data Options is cli.Cli {
  port: net.Port,               // where to listen, on this machine
  speed: Speed = 1,             // simulated seconds for each real one, or 0 to stop the clock
  rated_watts: Watts = 3000,    // the most that the unit can carry
  battery_wh: WattHours = 500,  // what a new battery holds, in watt-hours
}

// The exit code is 2 for a bad option, and 1 for any other failure.
fn main() {
  options = cli.read<Options>("ups")
  with Shared = state.new(Unit(options.rated_watts, options.battery_wh), options.speed),
      Places = Roster(talk.options.effective_max_connections()) {
    has_listened = listener.serve(
      "127.0.0.1",
      options.port,
      talk.options,
      port => Console.line("listening on 127.0.0.1:{port}"),
      connection => talk.handle_connection(edit connection),
      talk.send_goodbye,
      background: pace.keep_time,
    )
    if not has_listened { tasks.quit(1) }
  }
}
