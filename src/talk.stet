// Handles one connection: it reads each line, carries out its request, and sends the reply.
import net
import shared_state
import tasks
import server/listener
import ./replies
import ./requests { Request }
import ./state { Shared }

const max_line_size = 256

pub const options: listener.Options = listener.Options {
  shutdown_timeout: 4s,
  files_per_connection: 0,
  limits: tasks.Limits { cpu: :per_slice(10s), memory: 8 << 20 },
}

type Session { is_over: Bool = false }

pub fn handle_connection(edit connection: listener.Connection) {
  var session = Session {}
  while not session.is_over {
    connection.mark_idle()
    line = connection.read_line(max_line_size)
    connection.send("{session.answer(line)}\n")
  }
}

fn Session.answer(edit self, line: [u8]) -> Text {
  @carry_out(requests.parse(line)) catch reason {
    // The client may be speaking some other protocol.
    if reason is :unknown_command { @is_over = true }
    replies.refused(reason)
  }
}

fn Session.carry_out(edit self, request: Request) -> Text {
  match request {
    :act(action) => {
      shared_state.change(Shared, (state, _) => state.apply(action))
      "OK"
    }
    :advance(seconds) => {
      now = shared_state.change(Shared, (state, tx) => state.advance(edit tx, seconds))
      "OK time={now}"
    }
    :set_speed(speed) => {
      shared_state.change(Shared, (state, tx) => state.set_speed(edit tx, speed))
      "OK"
    }
    :status => shared_state.read(Shared, state => replies.status(state.ups))
    :quit => {
      @is_over = true
      "OK"
    }
  }
}

pub fn send_goodbye(socket: net.Conn, reason: listener.EndReason) {
  match reason {
    :full => _ = Net.write(socket, "ERR full the server has too many connections\n")
    :too_long => _ = Net.write(socket, "ERR too_long the line is too long\n")
    :draining | :idle | :stopped(_) | :closed | :aborted => {}
  }
}
