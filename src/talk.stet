// Handles one connection: it reads each line, carries out its request, and sends the reply.
import net
import shared_state
import tasks
import server/listener
import ./event { Event }
import ./group { Name }
import ./places { Place, Places }
import ./refusal { Refusal }
import ./replies
import ./requests { Request }
import ./state { Shared, event_recorded }

const max_line_size = 256

pub const options: listener.Options = listener.Options {
  shutdown_timeout: 4s,
  idle_timeout: 1h,  // A test may stay silent for as long as a real shutdown takes.
  read_timeout: 60s,
  files_per_connection: 0,
  limits: tasks.Limits { cpu: :per_slice(10s), memory: 8 << 20 },
}

// `position` is the first entry of the journal that the client hasn't been offered.
type Watch { position: Int, only_group: Name? }

fn Watch.wants(self, event: Event) -> Bool {
  if @only_group is some(wanted) and event is :group(name, _) { name == wanted } else { true }
}

type Session { watch: Watch? = none, is_over: Bool = false }

pub fn handle_connection(edit connection: listener.Connection) {
  place = Places.arrive()
  var session = Session {}
  while not session.is_over {
    // A watcher may only listen. TCP keepalive drops a dead one.
    if session.watch is not none { connection.idle_timeout = forever }

    connection.mark_idle()
    line = connection.read_line_or(
      max_line_size,
      event_recorded,
      () => session.has_news(),
    ) catch :closed {
      if session.watch is none { fail listener.EndReason.closed }
      return session.serve_half_closed(edit connection, place)
    }

    reply = if line is some(request) { "{session.answer(request)}\n" } else { "" }
    session.send(edit connection, reply)
  }
}

// Serves a watcher whose input has ended, until its place is needed or the server stops.
fn Session.serve_half_closed(edit self, edit connection: listener.Connection, place: Place) {
  was_displaced = place.hold_while_spare(
    () => tasks.cancel_when(
      () => @relay_events(edit connection),
      () => { _ = Signal.wait_for_term() },  // A shutdown interrupts only reads.
    )
  )
  if was_displaced { @send(edit connection, "{replies.refused(:displaced)}\n") }
}

fn Session.relay_events(edit self, edit connection: listener.Connection) {
  while not @is_over and not tasks.is_canceled() {
    @send(edit connection, "")
    connection.flush()
    connection.mark_idle()

    // An event or TCP keepalive shows up a watcher that has gone, but that ends no wait.
    _ = event_recorded.wait_until(1s, () => @has_news())
    if Net.peek(connection.socket) is :broken { fail listener.EndReason.aborted }
  }
}

// Events go first, so a client that has its reply has also seen all that its request caused.
fn Session.send(edit self, edit connection: listener.Connection, reply: Str) {
  news = @take_news() catch reason {
    @is_over = true
    return connection.send("{reply}{replies.refused(reason)}\n")
  }

  connection.send(news + reply)
}

fn journal_end() -> Int { shared_state.read(Shared, state => state.journal.end()) }

fn Session.has_news(self) -> Bool { @watch is some(watch) and watch.position < journal_end() }

fn Session.take_news(edit self) -> Text {
  edit watch = @watch else return ""
  entries = shared_state.read(Shared, state => state.journal.entries_from(watch.position))
  watch.position += entries.size
  entries
    .filter(entry => watch.wants(entry.event))
    .map(entry => "{replies.event_line(entry)}\n")
    .join("")
}

fn Session.answer(edit self, line: [u8]) -> Text {
  @carry_out(requests.parse(line)) catch reason {
    // The client may be speaking some other protocol.
    if reason is :unknown_command { @is_over = true }
    replies.refused(reason)
  }
}

fn Session.carry_out(edit self, request: Request) -> Text {
  match request {
    :act(action) => shared_state.change(Shared, (state, tx) => {
      state.apply(edit tx, action)
      if action is :drill { "OK report={state.logbook.latest_number}" } else { "OK" }
    })
    :done(name, warned_at) => {
      shared_state.change(Shared, (state, tx) => state.note_done(edit tx, name, warned_at))
      "OK"
    }
    :advance(seconds) => {
      now = shared_state.change(Shared, (state, tx) => state.advance(edit tx, seconds))
      "OK time={now}"
    }
    :set_speed(speed) => {
      shared_state.change(Shared, (state, tx) => state.set_speed(edit tx, speed))
      "OK"
    }
    :watch(only_group) => @begin_watching(only_group)
    :show_group(name) =>
      shared_state.read(Shared, state => replies.one_group(state.ups.outlets.group(name)))
    :list_groups => shared_state.read(Shared, state => replies.all_groups(state.ups.outlets.groups))
    :show_report(number) =>
      shared_state.read(Shared, state => replies.whole_report(state.logbook.report(number)))
    :status => shared_state.read(Shared, state => replies.status(state.ups))
    :quit => {
      @is_over = true
      "OK"
    }
  }
}

// The reply has the group's state as the watch begins, so an owner who connects late still learns
// of a warning.
fn Session.begin_watching(edit self, only_group: Name?) -> Text {
  (reply, end) = shared_state.read(Shared, state => {
    shown = if only_group is some(name) {
      replies.one_group(state.ups.outlets.group(name))
    } else {
      "OK"
    }

    (shown, state.journal.end())
  })

  // What an earlier watch is still owed goes first, since this one might leave it out.
  owed = @take_news() catch :fell_behind { "" }  // That's reported after the reply.
  @watch = Watch { position: @watch?.position else end, only_group }
  owed + reply
}

pub fn send_goodbye(socket: net.Conn, reason: listener.EndReason) {
  refusal: Refusal = match reason {
    :full => :full
    :too_long => :too_long
    :draining | :idle | :stopped(_) | :closed | :aborted => return
  }

  _ = Net.write(socket, "{replies.refused(refusal)}\n")
}
