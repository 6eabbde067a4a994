// These tests run the real main on a simulated network and clock.
import tasks
import server/scenarios { checkpoint, send_sigterm, wait, write_bytes }

fn with_server(scenario: fn()) {
  scenarios.run(main, settings: ["--port", "8090", "--speed", "0"], scenario)
}

// Sends a line on the named connection, which stays open, and returns the lines that come back.
fn send(connection: Str, line: Str) -> Text {
  write_bytes(connection, "{line}\n", 1s).bytes().utf8_lossy().trim_end()
}

fn receive(connection: Str) -> Text {
  write_bytes(connection, "", 1s).bytes().utf8_lossy().trim_end()
}

// Sends requests that have to succeed.
fn given(lines: [Str]) {
  for line in lines { expect send("operator", line).starts_with("OK") }
}

// Returns one field of the unit's status.
fn status(key: Str) -> Text {
  reply = send("operator", "STATUS")
  reply.words().filter_map(word => word.strip_prefix("{key}=")).join(" ")
}

// ## Mains and bypass

test "the unit runs on its battery while the mains is out of tolerance" with scenarios {
  with_server(() => {
    for fault in ["OUTAGE", "SAG", "MAINS 206", "MAINS 254"] {
      given([fault])
      expect status("source") == "battery"
      expect send("a", "BYPASS ON") == "ERR out_of_tolerance the mains is out of tolerance"
      given(["MAINS 230"])
      expect status("source") == "mains"
    }
  })
}

test "bypass is allowed up to the edges of tolerance" with scenarios {
  with_server(() => {
    for edge in ["MAINS 207", "MAINS 253"] {
      given([edge, "bypass on"])
      expect status("source") == "bypass"
      given(["BYPASS OFF"])
      expect status("source") == "mains"
    }
  })
}

test "a sag ends a bypass for good" with scenarios {
  with_server(() => {
    given(["BYPASS ON", "SAG"])
    expect status("source") == "battery"
    given(["MAINS 230"])
    expect status("source") == "mains"
  })
}

// ## The clock

test "a timed fault ends by itself, unless another has replaced it" with scenarios {
  with_server(() => {
    given(["SAG 5", "ADVANCE 4"])
    expect status("volts") == "180"
    expect send("a", "ADVANCE 1") == "OK time=5"
    expect status("volts") == "230"

    given(["MAINS 300 5", "OUTAGE", "ADVANCE 10"])
    expect status("volts") == "0"
  })
}

test "the clock follows real time at the speed that's set" with scenarios {
  with_server(() => {
    wait(5s)
    expect status("time") == "0"

    given(["SPEED 2"])
    wait(10s)
    given(["SPEED 0"])
    wait(5s)
    expect status("time") == "20"
  })
}

test "the second after an ADVANCE is a whole one" with scenarios {
  with_server(() => {
    given(["SPEED 1"])
    wait(600ms)
    given(["ADVANCE 10"])
    wait(600ms)
    expect status("time") == "10"
    wait(400ms)
    expect status("time") == "11"
  })
}

test "callers that advance the clock at once each move it" with scenarios {
  with_server(() => {
    replies = simulate(only: [], () => tasks.map_index(3, i => send("client-{i}", "ADVANCE 2")))
    expect replies.sorted() == ["OK time=2", "OK time=4", "OK time=6"]
  })
}

// ## Watching

test "watchers hear of each transfer, ahead of the reply that caused it" with scenarios {
  with_server(() => {
    given(["BYPASS ON"])
    expect send("a", "WATCH") == "OK"
    expect send("b", "WATCH") == "OK"

    expect send("a", "OUTAGE 3") == "EVENT 0 SOURCE battery\nOK"
    given(["ADVANCE 10"])
    expect receive("a") == "EVENT 3 SOURCE mains"
    expect receive("b") == "EVENT 0 SOURCE battery\nEVENT 3 SOURCE mains"
    expect receive("operator") == ""
  })
}

test "a silent watcher stays connected" with scenarios {
  with_server(() => {
    expect send("a", "WATCH") == "OK"
    wait(3h)
    given(["OUTAGE"])
    expect receive("a") == "EVENT 0 SOURCE battery"
  })
}

// ## Connections

test "bad arguments leave a connection open" with scenarios {
  with_server(() => {
    expect send("a", "MAINS 401\nMAINS 400")
      == "ERR bad_arguments an argument is missing, extra or out of range\nOK"
  })
}

test "nothing is read after QUIT, an unknown command or a long line" with scenarios {
  with_server(() => {
    endings: List<(Text, Text)> = [
      ("QUIT", "OK\n"),
      ("HELO there", "ERR unknown_command that isn't a command\n"),
      ("x".repeat(300), "ERR too_long the line is too long\n"),
    ]
    for index, (line, goodbye) in endings {
      reply = write_bytes("client-{index}", "{line}\nOUTAGE\n", 1s)
      expect reply.bytes().utf8_lossy() == goodbye
      expect reply.is_closed()
    }

    expect status("source") == "mains"
  })
}

test "stopping the server doesn't wait for an idle client" with scenarios {
  with_server(() => {
    given(["STATUS"])
    since = checkpoint()
    send_sigterm()
    expect since.exit_codes() == [0]
    expect checkpoint().at - since.at < 1000
  })
}
