// Lines, refusals, and how a connection ends.
import net
import server/scenarios { checkpoint, send_sigterm, wait, write_bytes }
import ../main { given, hear, pair, refusal, send, send_only, status, with_server }

test "bad arguments leave a connection open" with scenarios {
  with_server(() => {
    expect send("a", "MAINS 401\nMAINS 400")
      == "ERR bad_arguments an argument is missing, extra or out of range\nOK"
  })
}

test "a refusal gives a word, which several may share, and its own explanation" with scenarios {
  with_server(() => {
    given(pair + ["DRILL", "ADVANCE 1", "OVERLOAD 2000"])
    expect send("a", "DONE db\nDONE web 2\nBYPASS OFF") == """
      ERR not_warned that group hasn't been warned in the latest report
      ERR not_warned the latest report warned that group at another time
      ERR overloaded the load is more than the unit's rating
      """
  })
}

test "a request may be loosely written, but not with capitals in a name or a sign on a number"
    with scenarios {
  with_server(() => {
    expect send("a", "  register\tweb  0900 030 01 \r") == "OK"
    expect send("a", "GROUP web") == "OK name=web watts=900 shutdown=30 stage=1 state=on"
    expect refusal("GROUP WEB") == "bad_arguments" and refusal("ADVANCE +1") == "bad_arguments"
  })
}

test "a line may have 256 bytes before its ending, and no more" with scenarios {
  ending = each("\n", "\r\n")
  with_server(() => {
    longest = write_bytes("a", "GROUPS".pad_end(256) + ending, 1s)
    expect longest.bytes() == "OK groups=0\n" and not longest.is_closed()
    too_long = write_bytes("a", "GROUPS".pad_end(257) + ending, 1s)
    expect too_long.bytes() == "ERR too_long the line is too long\n" and too_long.is_closed()
  })
}

test "a request with no newline isn't carried out, and gets no reply" with scenarios {
  with_server(() => {
    expect hear(send_only("OUTAGE")) == "closed"
    expect status("source") == "mains"
  })
}

test "half a line closes even a watcher's connection after a minute, with no ERR" with scenarios {
  with_server(() => {
    watcher = net.connect("127.0.0.1", scenarios.port)
    watcher.add("WATCH\nDO")
    expect hear(watcher) == "OK\n"  // Each `hear` of an open connection takes a second.
    wait(57.5s)
    expect hear(watcher) == ""
    expect hear(watcher) == "closed"
  })
}

test "nothing is read after QUIT, an unknown command or a long line" with scenarios {
  with_server(() => {
    endings: List<(Text, Text)> = [
      ("QUIT", "OK\n"),
      ("HELO there", "ERR unknown_command that isn't a command\n"),
      ("", "ERR unknown_command that isn't a command\n"),
      ("x".repeat(300), "ERR too_long the line is too long\n"),
    ]
    for index, (line, goodbye) in endings {
      reply = write_bytes("client-{index}", "{line}\nOUTAGE\n", 1s)
      expect reply.bytes().utf8_lossy() == goodbye
      expect reply.is_closed()
    }

    expect status("source") == "mains"
  })
}

test "stopping the server doesn't wait for an idle client" with scenarios {
  with_server(() => {
    given(["STATUS"])
    since = checkpoint()
    send_sigterm()
    expect since.exit_codes() == [0]
    expect checkpoint().at - since.at < 1000
  })
}
