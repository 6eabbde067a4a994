// Shutdowns, whether a fault or a drill begins them. Their reports are in reports.tests.
import tasks
import server/scenarios { checkpoint, wait }
import ../main { given, pair, receive, refusal, send, with_server }

test "an owner gets its whole shutdown time by the real clock, and its power back" with scenarios {
  with_server(() => {
    given(["REGISTER web 3000 30 1", "OUTAGE", "ADVANCE 540"])
    expect send("owner", "WATCH web").ends_with("state=warned warned_at=540 cut_at=570")
    expect send("a", "STATUS")
      == "OK time=540 source=battery volts=0 load=3000 overload=0 rated=3000 "
        + "charge=10 capacity_wh=500 runtime=60 battery=ok committed=true"

    given(["MAINS 230", "SPEED 1"])
    wait(29.5s)
    expect receive("owner") == "EVENT 540 SOURCE mains"
    wait(1s)
    expect receive("owner") == "EVENT 570 CUT web"
    wait(10s)
    expect receive("owner") == "EVENT 580 ON web"
  })
}

test "a drill needs a group with power, and can't be repeated or left" with scenarios {
  with_server(() => {
    expect refusal("DRILL") == "no_power"
    given(["OUTAGE"] + pair)
    expect refusal("DRILL") == "no_power"
    given(["MAINS 230"])
    expect refusal("DRILL web") == "bad_arguments"

    given(["DRILL"])
    expect send("a", "DRILL") == "ERR committed a shutdown is already under way"
    expect send("a", "REMOVE web") == "ERR committed that group has to finish its shutdown"
  })
}

test "a drill partway through a real second still gives the whole notice" with scenarios {
  with_server(() => {
    given(pair)
    _ = send("owner", "WATCH web\nSPEED 1")
    wait(700ms)
    expect send("owner", "DRILL") == "EVENT 0 COMMITTED ends_at=151\nOK report=1"
    expect receive("owner") == "EVENT 1 WARN web cut_at=31"
    warned = checkpoint()
    wait(29.5s)
    expect receive("owner") == "EVENT 31 CUT web"
    expect checkpoint().at - warned.at >= 30_000
  })
}

test "of several drills at once, just one is run" with scenarios {
  with_server(() => {
    given(pair)
    replies = simulate(only: [], () => tasks.map_index(3, i => send("client-{i}", "DRILL")))
    expect replies.filter(reply => not reply.starts_with("ERR committed ")) == ["OK report=1"]
    expect refusal("REPORT 2") == "no_such_report"
  })
}
