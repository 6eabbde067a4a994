// Changing a group's shutdown time with NOTICE.
import tasks
import server/scenarios
import ../main {
  events_of, given, pair, refusal, report_line, send, status, with_server, with_watcher,
}

test "the next drill gives a group its new time, and judges it by that" with scenarios {
  with_watcher(pair, () => {
    expect send("watcher", "NOTICE web 45") == "OK"
    expect send("a", "GROUP web") == "OK name=web watts=900 shutdown=45 stage=1 state=on"
    expect events_of("DRILL") == "EVENT 0 COMMITTED ends_at=166"
    expect events_of("ADVANCE 41") == "EVENT 1 WARN web cut_at=46"
    given(["DONE web", "ADVANCE 10", "DONE db", "ADVANCE 130"])
    expect report_line(0).contains(" result=pass ")
    expect report_line(1)
      == "RESULT name=web shutdown=45 warned_at=1 off_at=46 took=40 verdict=clean"
  })
}

test "a group with a new time keeps its place, and registers again with that time" with scenarios {
  with_watcher(pair + ["REGISTER api 100 10 1", "NOTICE web 45"], () => {
    expect send("a", "GROUPS") == """
      OK groups=3
      GROUP name=web watts=900 shutdown=45 stage=1 state=on
      GROUP name=api watts=100 shutdown=10 stage=1 state=on
      GROUP name=db watts=600 shutdown=120 stage=2 state=on
      """
    expect send("watcher", "NOTICE web 45\nREGISTER web 900 45 1") == "OK\nOK"
    expect refusal("REGISTER web 900 30 1") == "name_taken"
  })
}

test "a refused NOTICE changes nothing" with scenarios {
  with_server(() => {
    given(pair)
    expect refusal("NOTICE nobody 10") == "no_such_group"
    for wrong in ["web 0", "web 3601", "web", "web 1 1"] {
      expect refusal("NOTICE {wrong}") == "bad_arguments"
    }

    expect refusal("NOTICE web 1092") == "over_capacity"
    expect send("a", "GROUP web").contains(" shutdown=30 ")
    expect send("a", "NOTICE web 1091") == "OK"

    given(["NOTICE web 30", "OUTAGE", "ADVANCE 1000"])
    before = send("a", "GROUPS\nSTATUS")
    expect refusal("NOTICE db 1000") == "low_charge"
    expect send("a", "GROUPS\nSTATUS") == before
  })
}

test "a new time in an outage moves the last prudent moment" with scenarios {
  (seconds, start) = each(
    (
      200,
      "EVENT 1030 COMMITTED ends_at=1260\nEVENT 1030 WARN web cut_at=1060\n"
        + "EVENT 1060 CUT web\nEVENT 1060 WARN db cut_at=1260",
    ),
    (60, "EVENT 1086 COMMITTED ends_at=1176"),
    (120, "EVENT 1062 COMMITTED ends_at=1212"),
  )
  with_watcher(pair + ["OUTAGE", "ADVANCE 100"], () => {
    expect send("watcher", "NOTICE db {seconds}") == "OK"
    expect events_of("ADVANCE 1000").starts_with(start)
  })
}

test "a shorter time can make a weak battery ok, and let a group come on" with scenarios {
  with_watcher(pair + ["HEALTH 5", "OUTAGE 100", "ADVANCE 4000"], () => {
    expect status("battery") == "weak" and status("load") == "600"
    expect send("watcher", "NOTICE db 20") == "EVENT 4000 BATTERY ok\nEVENT 4000 ON web\nOK"
  })
}

test "a newcomer passes a group that a weak battery can't cover, until shorter times let it on"
    with scenarios {
  groups: List<Str> = ["REGISTER a 500 60 1", "REGISTER b 500 60 1", "REGISTER c 100 10 1"]
  with_watcher(groups + ["HEALTH 3", "OUTAGE 100"], () => {
    expect events_of("ADVANCE 100").count(" DROPPED ") == 3 and status("battery") == "weak"
    expect events_of("REGISTER new 10 5 1") == ""
    expect events_of("ADVANCE 4000") == "EVENT 108 ON c\nEVENT 179 ON b\nEVENT 180 ON new"
    expect send("watcher", "NOTICE a 10") == "OK"
    expect send("watcher", "NOTICE b 10") == "EVENT 4100 BATTERY ok\nEVENT 4100 ON a\nOK"
  })
}

test "a group that's off can have a new time" with scenarios {
  with_watcher(["OUTAGE", "REGISTER web 900 30 1"], () => {
    expect send("watcher", "NOTICE web 60") == "OK"
    expect send("a", "GROUP web") == "OK name=web watts=900 shutdown=60 stage=1 state=off"
    expect events_of("MAINS 230") == "EVENT 0 SOURCE mains\nEVENT 0 ON web"
  })
}

test "a time is refused if it would have a group warned before a lower stage is cut"
    with scenarios {
  with_watcher(pair + ["REGISTER cache 100 20 2", "DRILL"], () => {
    for terms in ["db 150", "db 121", "cache 121"] {
      expect refusal("NOTICE {terms}") == "committed"
    }

    given(["NOTICE cache 120", "NOTICE web 5"])
    expect events_of("ADVANCE 200").starts_with("""
      EVENT 26 WARN web cut_at=31
      EVENT 31 CUT web
      EVENT 31 WARN db cut_at=151
      EVENT 31 WARN cache cut_at=151
      """)
  })
}

// The unit would trip at 61, and plans to shed web a second before that.
const strain: List<Str> = [
  "REGISTER web 900 30 1",
  "REGISTER db 600 20 2",
  "OUTAGE",
  "OVERLOAD 2000",
  "ADVANCE 20",
]

test "a longer time is refused while an overload is nearing a trip" with scenarios {
  with_watcher(strain, () => {
    expect refusal("NOTICE web 50") == "overloaded" and refusal("NOTICE web 31") == "overloaded"
    expect send("watcher", "NOTICE web 30") == "OK"
    expect events_of("ADVANCE 100") == """
      EVENT 30 COMMITTED ends_at=80
      EVENT 30 WARN web cut_at=60
      EVENT 60 CUT web
      EVENT 60 WARN db cut_at=80
      EVENT 80 CUT db
      """
  })
}

test "in an overload, the other refusals come first, and a shorter time is accepted"
    with scenarios {
  with_watcher(strain, () => {
    expect refusal("NOTICE web 3600") == "over_capacity"
    expect refusal("NOTICE web 600") == "low_charge"
    expect send("watcher", "NOTICE web 25") == "OK"
    expect events_of("ADVANCE 20") == "EVENT 35 COMMITTED ends_at=80\nEVENT 35 WARN web cut_at=60"
    expect refusal("NOTICE web 26") == "committed"
  })
}

test "an overload doesn't stop a longer time with good mains, or for a group that's off"
    with scenarios {
  with_server(() => {
    given(strain + ["REGISTER new 1 1 1", "NOTICE new 50", "MAINS 230", "NOTICE web 50"])
  })
}

test "a NOTICE that races with a drill is either honored or refused" with scenarios {
  with_watcher(pair, () => {
    (reply, _) = simulate(
      only: [],
      () => tasks.all(() => send("owner", "NOTICE web 45"), () => send("a", "DRILL")),
    )
    if reply == "OK" {
      expect events_of("ADVANCE 1").ends_with("EVENT 1 WARN web cut_at=46")
    } else {
      expect reply == "ERR committed the committed shutdown leaves that group less notice than that"
      expect events_of("ADVANCE 1").ends_with("EVENT 1 WARN web cut_at=31")
    }
  })
}
