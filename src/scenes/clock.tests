// The simulated clock, and how it follows the real one.
import tasks
import server/scenarios { wait }
import ../main { given, pair, send, status, with_server }

test "a timed fault ends by itself, unless another has replaced it" with scenarios {
  with_server(() => {
    given(["SAG 5", "ADVANCE 4"])
    expect status("volts") == "180"
    expect send("a", "ADVANCE 1") == "OK time=5"
    expect status("volts") == "230"

    given(["MAINS 300 5", "OUTAGE", "ADVANCE 10"])
    expect status("volts") == "0"
  })
}

test "the clock follows real time at the speed that's set" with scenarios {
  with_server(() => {
    wait(5s)
    expect status("time") == "0"

    given(["SPEED 2"])
    wait(10s)
    given(["SPEED 0"])
    wait(5s)
    expect status("time") == "20"
  })
}

test "the second after an ADVANCE is a whole one" with scenarios {
  with_server(() => {
    given(["SPEED 1"])
    wait(600ms)
    given(["ADVANCE 10"])
    wait(600ms)
    expect status("time") == "10"
    wait(400ms)
    expect status("time") == "11"
  })
}

test "callers that advance the clock at once each move it" with scenarios {
  with_server(() => {
    replies = simulate(only: [], () => tasks.map_index(3, i => send("client-{i}", "ADVANCE 2")))
    expect replies.sorted() == ["OK time=2", "OK time=4", "OK time=6"]
  })
}

test "DONE doesn't hold up the real clock" with scenarios {
  with_server(() => {
    given(pair + ["DRILL", "ADVANCE 1", "SPEED 1"])
    wait(600ms)
    given(["DONE web"])
    wait(400ms)
    expect status("time") == "2"
  })
}
