// The events that watchers hear.
import net
import tasks
import server/scenarios { checkpoint, send_sigterm, wait, write_bytes }
import ../main { given, hear, receive, send, send_only, with_server }

// ## Watchers that can still send

test "watchers hear of each transfer, ahead of the reply that caused it" with scenarios {
  with_server(() => {
    given(["BYPASS ON"])
    expect send("a", "WATCH") == "OK"
    expect send("b", "WATCH") == "OK"

    expect send("a", "OUTAGE 3") == "EVENT 0 SOURCE battery\nOK"
    given(["ADVANCE 10"])
    expect receive("a") == "EVENT 3 SOURCE mains"
    expect receive("b") == "EVENT 0 SOURCE battery\nEVENT 3 SOURCE mains"
    expect receive("operator") == ""
  })
}

test "half a request doesn't hold back a watcher's events" with scenarios {
  with_server(() => {
    expect write_bytes("a", "WATCH\nSTA", 1s).bytes() == "OK\n"
    given(["OUTAGE"])
    expect receive("a") == "EVENT 0 SOURCE battery"
  })
}

test "a silent watcher stays connected" with scenarios {
  with_server(() => {
    expect send("a", "WATCH") == "OK"
    wait(3h)
    given(["OUTAGE"])
    expect receive("a") == "EVENT 0 SOURCE battery"
  })
}

test "a watcher that stops reading delays nobody, and is told that it lost events" with scenarios {
  with_server(() => {
    expect send("slow", "WATCH") == "OK"
    for _ in 0..6 {
      expect send("a", "SAG\nMAINS 230\n".repeat(1000).trim_end()).count("OK") == 2000
    }

    backlog = write_bytes("slow", "", 1s)
    expect backlog.bytes().ends_with("\nERR fell_behind events were lost, so connect again\n")
    expect backlog.is_closed()
  })
}

test "a second WATCH that races with a warning doesn't lose it" with scenarios {
  again = each("WATCH web", "WATCH db")
  with_server(() => {
    given(["REGISTER web 3000 30 1", "REGISTER db 0 30 1", "OUTAGE"])
    expect send("owner", "WATCH web").ends_with("state=on")
    (heard, _) = simulate(
      only: [],
      () => tasks.all(
        () => send("owner", "STATUS\n{again}"),
        () => send("operator", "ADVANCE 540"),
      ),
    )

    // Both groups are warned at once, so the reply shows which came first.
    if heard.contains("state=warned") { expect heard.count("EVENT 540 WARN web") == 1 }
  })
}

test "a second WATCH chooses the events that come after it, unless it's refused" with scenarios {
  with_server(() => {
    given(["REGISTER web 1 1 1", "REGISTER db 1 1 1", "REGISTER ci 1 1 1"])
    _ = send("a", "WATCH web\nWATCH db\nWATCH nobody")
    given(["REMOVE web", "REMOVE db"])
    expect send("a", "WATCH\nREMOVE ci") == "EVENT 0 REMOVED db\nOK\nEVENT 0 REMOVED ci\nOK"
  })
}

// ## Clients that close their sending side

test "a watcher that has closed its sending side still hears its warning" with scenarios {
  with_server(() => {
    given(["REGISTER web 900 30 1"])
    watcher = send_only("WATCH web\n")
    expect hear(watcher) == "OK name=web watts=900 shutdown=30 stage=1 state=on\n"

    given(["OUTAGE", "ADVANCE 2000"])
    expect hear(watcher) == """
      EVENT 0 SOURCE battery
      EVENT 1870 COMMITTED ends_at=1900
      EVENT 1870 WARN web cut_at=1900
      EVENT 1900 CUT web

      """

    reply = hear(send_only("STATUS\n"))
    expect reply.starts_with("OK time=2000 ") and reply.ends_with("\nclosed")
  })
}

table Saying   | line: Str {
  watch_all    | "WATCH"
  watch_web    | "WATCH web"
  watch_nobody | "WATCH nobody"
  status       | "STATUS"
  quit         | "QUIT"
  nonsense     | "HELO"
}

test "closing its sending side changes nothing that a client hears, and closes only a non-watcher" (
  sayings: [Saying?; 3],
  unfinished: Saying?,
) with scenarios {
  said = sayings.filter_map(saying => saying)
  text = said.map(saying => "{saying.line}\n").join("") + (unfinished?.line else "")
  is_watching = said.any(saying => saying is :watch_all | :watch_web)
  has_ended = said.any(saying => saying is :quit | :nonsense)

  with_server(() => {
    given(["REGISTER web 3000 30 1", "REGISTER db 0 30 1"])
    open = net.connect("127.0.0.1", scenarios.port)
    open.add(text)
    half_closed = send_only(text)
    wait(1s)
    given(["OUTAGE 600", "ADVANCE 600", "ADVANCE 3600"])

    expect hear(half_closed) == hear(open) + if is_watching or has_ended { "" } else { "closed" }
  })
}

test "one half-closed watcher too many displaces the oldest, which is told, and nobody else"
    with scenarios {
  set_time_limit(120s)
  with_server(() => {
    expect send("talker", "WATCH") == "OK"
    oldest = send_only("WATCH\n")
    expect hear(oldest) == "OK\n"
    others = tasks.map_index(999, max_tasks: 20, _ => send_only("WATCH\n"))
    expect hear(oldest) == ""

    newest = send_only("WATCH\n")
    expect hear(oldest) == "ERR displaced too many watchers only listen, so connect again\nclosed"
    given(["OUTAGE"])
    expect receive("talker") == "EVENT 0 SOURCE battery"
    expect hear(newest) == "OK\nEVENT 0 SOURCE battery\n"
    expect others.all(socket => hear(socket) == "OK\nEVENT 0 SOURCE battery\n")
  })
}

test "watchers that an event has shown to be gone don't displace one that listens" with scenarios {
  with_server(() => {
    watcher = send_only("WATCH\n")
    for request in ["OUTAGE", "MAINS 230"] {
      wait(2s)
      for _ in 0..600 { _ = send_only("WATCH\n") }
      wait(100ms)
      given([request])
    }

    expect hear(watcher) == "OK\nEVENT 0 SOURCE battery\nEVENT 0 SOURCE mains\n"
  })
}

test "a half-closed watcher that stops reading is told that it lost events" with scenarios {
  with_server(() => {
    slow = send_only("WATCH\n")
    wait(100ms)
    for _ in 0..6 {
      expect send("a", "SAG\nMAINS 230\n".repeat(1000).trim_end()).count("OK") == 2000
    }

    expect hear(slow).ends_with("\nERR fell_behind events were lost, so connect again\nclosed")
  })
}

test "stopping the server doesn't wait for a watcher that only listens, or has gone"
    with scenarios {
  with_server(() => {
    watcher = send_only("WATCH\n")
    expect hear(watcher).starts_with("OK\n") and send("gone", "WATCH") == "OK"
    scenarios.close("gone")
    wait(100ms)

    since = checkpoint()
    send_sigterm()
    expect since.exit_codes() == [0]
    expect checkpoint().at - since.at < 100
  })
}
