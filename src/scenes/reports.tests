// Reports, and the DONEs that they record.
import tasks
import server/scenarios
import ../main {
  events_of, given, pair, receive, refusal, report_line, send, status, with_server, with_watcher,
}

// ## When a report begins, and how long it lasts

test "a report is there only once it has begun" with scenarios {
  with_server(() => {
    expect refusal("REPORT") == "no_such_report"
    given(pair + ["DRILL"])
    for number in [0, 2, Int.max_value()] { expect refusal("REPORT {number}") == "no_such_report" }
    for wrong in ["web", "-1", "1 1"] { expect refusal("REPORT {wrong}") == "bad_arguments" }
    expect send("a", "REPORT 1") == """
      OK report=1 cause=drill began=0 result=pending groups=2
      RESULT name=web shutdown=30 warned_at=none off_at=none took=none verdict=pending
      RESULT name=db shutdown=120 warned_at=none off_at=none took=none verdict=pending
      """
  })
}

test "a drill that an overload hurries and then trips stays one report" with scenarios {
  with_server(() => {
    given(pair + ["DRILL", "ADVANCE 5", "OUTAGE", "OVERLOAD 2500"])
    expect send("a", "WATCH\nADVANCE 100") == """
      OK
      EVENT 6 HURRIED ends_at=126
      EVENT 6 WARN db cut_at=126
      EVENT 31 CUT web
      EVENT 66 DROPPED db reason=overload
      OK time=105
      """
    expect send("a", "REPORT") == """
      OK report=1 cause=drill began=0 result=fail groups=2
      RESULT name=web shutdown=30 warned_at=1 off_at=31 took=none verdict=silent
      RESULT name=db shutdown=120 warned_at=6 off_at=66 took=none verdict=dropped
      """
  })
}

test "a drop with no shutdown committed begins a report of the groups that had power"
    with scenarios {
  fault = each("OUTAGE", "OUTAGE 21")  // With the second, the newcomer comes on as web is dropped.
  with_server(() => {
    given(["REGISTER web 900 30 1", fault, "REGISTER new 0 1 2"])
    given(["ADVANCE 20", "HEALTH 1", "ADVANCE 1"])
    expect refusal("DONE web") == "not_warned"
    expect send("a", "REPORT") == """
      OK report=1 cause=fault began=21 result=fail groups=1
      RESULT name=web shutdown=30 warned_at=none off_at=21 took=none verdict=dropped
      """
  })
}

test "a report outlives its groups, until a hundred more have begun" with scenarios {
  with_server(() => {
    given(pair + ["DRILL", "ADVANCE 40", "REMOVE web", "REGISTER web 900 45 1"])
    expect refusal("DONE web") == "not_warned"
    given(["ADVANCE 200"])
    expect send("a", "WATCH\nDRILL") == "OK\nEVENT 240 COMMITTED ends_at=406\nOK report=2"
    expect refusal("DONE db") == "not_warned"
    given(["ADVANCE 200\nDRILL\n".repeat(98).trim_end()])
    expect send("b", "REPORT 1") == """
      OK report=1 cause=drill began=0 result=fail groups=2
      RESULT name=web shutdown=30 warned_at=1 off_at=31 took=none verdict=silent
      RESULT name=db shutdown=120 warned_at=31 off_at=151 took=none verdict=silent
      """

    given(["ADVANCE 200", "DRILL"])
    expect refusal("REPORT 1") == "no_such_report"
    expect send("b", "REPORT 2").starts_with("OK report=2 cause=drill began=240 result=fail ")
    expect send("b", "REPORT").starts_with("OK report=101 cause=drill began=20040 result=pending ")
  })
}

// ## Whom it covers

// Db is back after the outage, and web is still waiting for charge.
const web_waiting: List<Str> = ["OUTAGE 1300", "ADVANCE 1460"]

test "a drill fails if it has to skip a group" with scenarios {
  with_watcher(pair + web_waiting, () => {
    expect send("watcher", "DRILL") == "EVENT 1460 COMMITTED ends_at=1581\nOK report=2"
    given(["ADVANCE 2", "DONE db"])
    expect refusal("DONE web") == "not_warned"
    expect report_line(0).contains(" result=pending ")

    given(["ADVANCE 200"])
    expect status("load") == "1500"
    expect send("a", "REPORT") == """
      OK report=2 cause=drill began=1460 result=fail groups=2
      RESULT name=web shutdown=30 warned_at=none off_at=none took=none verdict=skipped
      RESULT name=db shutdown=120 warned_at=1461 off_at=1581 took=1 verdict=clean
      """
  })
}

test "a skipped group's row never changes" with scenarios {
  with_server(() => {
    given(pair + web_waiting + ["DRILL"])
    for line in ["NOTICE web 20", "ADVANCE 200", "REMOVE web", "REGISTER web 1 5 1", "DRILL"] {
      given([line])
      expect send("a", "REPORT 2").lines()[1]
        == "RESULT name=web shutdown=30 warned_at=none off_at=none took=none verdict=skipped"
    }
  })
}

test "a group that a drill skipped is covered by the next fault's report" with scenarios {
  with_server(() => {
    given(["REGISTER web 900 30 1", "OUTAGE 5", "REGISTER db 600 120 2", "DRILL", "ADVANCE 2"])
    given(["DONE web 1", "ADVANCE 58", "OUTAGE", "ADVANCE 24", "HEALTH 2", "ADVANCE 1"])
    expect send("a", "REPORT 1\nREPORT 2") == """
      OK report=1 cause=drill began=0 result=fail groups=2
      RESULT name=web shutdown=30 warned_at=1 off_at=31 took=1 verdict=clean
      RESULT name=db shutdown=120 warned_at=none off_at=none took=none verdict=skipped
      OK report=2 cause=fault began=85 result=fail groups=2
      RESULT name=web shutdown=30 warned_at=none off_at=85 took=none verdict=dropped
      RESULT name=db shutdown=120 warned_at=none off_at=85 took=none verdict=dropped
      """
  })
}

test "a fault's report leaves out a group that has no power" with scenarios {
  with_server(() => {
    given(pair + ["HEALTH 5", "OUTAGE 100", "ADVANCE 4000"])
    given(["OUTAGE", "ADVANCE 30", "DONE db", "ADVANCE 200"])
    expect report_line(0) == "OK report=2 cause=fault began=4022 result=pass groups=1"
  })
}

// ## Verdicts

test "a drill passes once every group has finished in time and been cut" with scenarios {
  with_watcher(pair, () => {
    expect send("watcher", "DRILL") == "EVENT 0 COMMITTED ends_at=151\nOK report=1"
    expect events_of("ADVANCE 13") == "EVENT 1 WARN web cut_at=31"
    expect send("watcher", "DONE web") == "EVENT 13 DONE web took=12 verdict=clean\nOK"
    _ = events_of("ADVANCE 118")
    expect send("a", "REPORT") == """
      OK report=1 cause=drill began=0 result=pending groups=2
      RESULT name=web shutdown=30 warned_at=1 off_at=31 took=12 verdict=clean
      RESULT name=db shutdown=120 warned_at=31 off_at=none took=none verdict=pending
      """

    expect events_of("DONE db") == "EVENT 131 DONE db took=100 verdict=clean"
    expect report_line(0).contains(" result=pending ")
    expect events_of("ADVANCE 100") == "EVENT 151 CUT db\nEVENT 161 ON db\nEVENT 161 ON web"
    expect report_line(0).contains(" result=pass ")
    expect status("source") == "mains" and status("charge") == "100"
  })
}

test "a script that finishes at its cut is late, as is one that finishes with power back"
    with scenarios {
  with_watcher(pair + ["DRILL", "ADVANCE 31"], () => {
    expect events_of("DONE web") == "EVENT 31 DONE web took=30 verdict=late"
    expect events_of("ADVANCE 140").ends_with("EVENT 161 ON db\nEVENT 161 ON web")
    expect report_line(0).contains(" result=fail ")
    expect report_line(2).ends_with(" warned_at=31 off_at=151 took=none verdict=silent")

    _ = send("web", "WATCH web")
    _ = send("db", "WATCH db")
    expect events_of("DONE db") == "EVENT 171 DONE db took=140 verdict=late"
    expect receive("db") == "EVENT 171 DONE db took=140 verdict=late" and receive("web") == ""
    expect send("watcher", "DONE db") == "OK"
  })
}

test "a hurried shutdown that leaves a group power for longer gives its script no more time"
    with scenarios {
  groups: List<Str> = ["REGISTER web 400 20 1", "REGISTER api 400 10 2", "REGISTER db 600 40 3"]
  with_watcher(groups + ["OUTAGE", "OVERLOAD 3000"], () => {
    expect events_of("ADVANCE 16").lines().filter(line => line.contains("WARN"))
      == ["EVENT 1 WARN web cut_at=21", "EVENT 1 WARN api cut_at=21", "EVENT 1 WARN db cut_at=41"]
    expect events_of("DONE web") == "EVENT 16 DONE web took=15 verdict=clean"
    expect events_of("DONE api") == "EVENT 16 DONE api took=15 verdict=late"
    expect events_of("DONE db") == "EVENT 16 DONE db took=15 verdict=clean"
    given(["ADVANCE 30"])
    expect report_line(0) == "OK report=1 cause=fault began=1 result=fail groups=3"
  })
}

const tired_outage: List<Str> = ["HEALTH 21", "OUTAGE 900", "ADVANCE 200"]

test "a group that's dropped before its script finishes fails, however quick it was"
    with scenarios {
  with_watcher(pair + tired_outage, () => {
    expect events_of("DONE web") == "EVENT 200 DONE web took=11 verdict=clean"
    _ = events_of("ADVANCE 105")
    expect events_of("DONE db") == "EVENT 305 DONE db took=116 verdict=dropped"
    expect report_line(2).ends_with(" warned_at=189 off_at=302 took=116 verdict=dropped")
    expect report_line(0).contains(" result=fail ")
  })
}

test "a group that's dropped after its script has finished is still clean" with scenarios {
  with_server(() => {
    given(pair + tired_outage + ["DONE web", "ADVANCE 100", "DONE db", "ADVANCE 5"])
    expect report_line(2).ends_with(" off_at=302 took=111 verdict=clean")
    expect report_line(0).contains(" result=pass ")
  })
}

test "DONEs that race with each other and the cut give one verdict, by which came first"
    with scenarios {
  with_watcher(pair + ["DRILL", "ADVANCE 30"], () => {
    lines = ["DONE web", "DONE web", "ADVANCE 1"]
    _ = simulate(only: [], () => tasks.map_index(3, i => send("client-{i}", lines[i])))

    heard = receive("watcher").lines().filter(line => line.contains(" web"))
    if report_line(1).ends_with(" took=29 verdict=clean") {
      expect heard == ["EVENT 30 DONE web took=29 verdict=clean", "EVENT 31 CUT web"]
    } else {
      expect report_line(1).ends_with(" took=30 verdict=late")
      expect heard == ["EVENT 31 CUT web", "EVENT 31 DONE web took=30 verdict=late"]
    }
  })
}

test "the report that's under way judges a group by the time that it had when it was warned"
    with scenarios {
  with_watcher(pair + ["REGISTER cache 100 20 2", "DRILL", "ADVANCE 5"], () => {
    given(["NOTICE web 10", "NOTICE db 100", "NOTICE cache 110", "ADVANCE 16", "DONE web"])
    expect events_of("ADVANCE 120")
      .ends_with("EVENT 41 WARN cache cut_at=151\nEVENT 51 WARN db cut_at=151")
    given(["DONE db", "DONE cache", "ADVANCE 30", "NOTICE db 1"])
    expect send("a", "REPORT") == """
      OK report=1 cause=drill began=0 result=pass groups=3
      RESULT name=web shutdown=30 warned_at=1 off_at=31 took=20 verdict=clean
      RESULT name=db shutdown=100 warned_at=51 off_at=151 took=90 verdict=clean
      RESULT name=cache shutdown=110 warned_at=41 off_at=151 took=100 verdict=clean
      """
  })
}

// ## Which warning a DONE counts for

test "DONE needs a group that has been warned, and hasn't been removed since" with scenarios {
  with_server(() => {
    given(pair)
    expect refusal("DONE nobody") == "no_such_group" and refusal("DONE") == "bad_arguments"
    expect refusal("DONE web") == "not_warned"
    given(["DRILL"])
    expect refusal("DONE web") == "not_warned"
    given(["ADVANCE 1"])
    expect refusal("DONE db") == "not_warned"

    given(["DONE web", "ADVANCE 30", "REMOVE web"])
    expect refusal("DONE web") == "no_such_group"
    given(["REGISTER web 900 30 1"])
    expect refusal("DONE web") == "not_warned"
    expect report_line(1).ends_with(" took=0 verdict=clean")
  })
}

// Web is warned at 1, and again at 42.
const retry: List<Str> = ["REGISTER web 900 30 1", "DRILL", "ADVANCE 41", "DRILL", "ADVANCE 5"]

test "a slow script's DONE doesn't count for the drill that's retried" with scenarios {
  with_server(() => {
    given(retry)
    expect refusal("DONE web 1") == "not_warned"
    given(["ADVANCE 40"])
    expect send("a", "REPORT 2") == """
      OK report=2 cause=drill began=41 result=fail groups=1
      RESULT name=web shutdown=30 warned_at=42 off_at=72 took=none verdict=silent
      """
    expect send("a", "REPORT 1").ends_with(" warned_at=1 off_at=31 took=none verdict=silent")
  })
}

test "a DONE that names the latest warning acts as one that names none" with scenarios {
  with_watcher(retry, () => {
    expect events_of("DONE web 42") == "EVENT 46 DONE web took=4 verdict=clean"
    expect events_of("DONE web 42") == "" and events_of("DONE web") == ""
    for time in ["1", "0", "41", "43", "9".repeat(40)] {
      expect refusal("DONE web {time}") == "not_warned"
      expect refusal("DONE nobody {time}") == "no_such_group"
    }

    for wrong in ["x", "42 1", "-1"] { expect refusal("DONE web {wrong}") == "bad_arguments" }
    expect refusal("DONE nobody 42") == "no_such_group"
  })
}

type ScriptSeconds = Int where 0 <= it <= 40
type Lull = Int where 0 <= it <= 2

// Each warning starts a run of the script, which may outlast several drills.
test "however drills are retried, each report times the run that its own warning started" (
  runs: [(ScriptSeconds, Lull); 3],
) with scenarios {
  // Web is warned a second into each drill, and is back 15 seconds after that.
  var warnings = List<Int>(), script = List<(Int, Text)>(), time = 0
  for (seconds, lull) in runs {
    time += lull
    warnings.push(time + 1)
    script += [(time, "DRILL"), (time + 1 + seconds, "DONE web {time + 1}")]
    time += 16
  }

  with_server(() => {
    given(["REGISTER web 900 5 1"])
    var now = 0
    for (at, line) in script.sorted_by(((at, _)) => at) + [(100, "STATUS")] {
      if at > now { given(["ADVANCE {at - now}"]) }
      now = at
      _ = send("owner", line)
    }

    for index, (seconds, _) in runs {
      report = send("a", "REPORT {index + 1}")
      is_heard = warnings.get(index + 1) is not some(next) or warnings[index] + seconds < next
      expect report.contains(" result=pass ") == (seconds < 5)
      expect report.contains(if is_heard { " took={seconds} " } else { " took=none " })
    }
  })
}
