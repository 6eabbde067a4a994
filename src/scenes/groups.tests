// Registering, changing and listing groups.
import tasks
import server/scenarios
import ../main { given, receive, refusal, send, status, with_server }

test "groups are listed by stage, and add up to the load" with scenarios {
  with_server(() => {
    given(["REGISTER db 400 120 2", "REGISTER web 600 30 1", "REGISTER ci 50 5 1"])
    given(["LOAD web 700", "REMOVE ci"])
    expect send("a", "GROUPS") == """
      OK groups=2
      GROUP name=web watts=700 shutdown=30 stage=1 state=on
      GROUP name=db watts=400 shutdown=120 stage=2 state=on
      """
    expect status("load") == "1100"
  })
}

test "a refused registration changes nothing" with scenarios {
  with_server(() => {
    given(["REGISTER web 600 30 1", "REGISTER web 600 30 1"])
    before = send("a", "GROUPS")
    expect refusal("REGISTER web 600 31 1") == "name_taken"
    expect refusal("REGISTER db 2401 30 1") == "over_rating"
    expect refusal("LOAD web 3001") == "over_rating"
    for line in ["LOAD db 1", "REMOVE db", "GROUP db", "WATCH db"] {
      expect refusal(line) == "no_such_group"
    }

    for terms in ["a=b 1 1 1", "db -1 1 1", "db 1 0 1", "db 1 3601 1", "db 1 1 10", "db 1 1"] {
      expect refusal("REGISTER {terms}") == "bad_arguments"
    }

    expect send("a", "GROUPS") == before
  })
}

test "owners who register at once can't exceed the rating between them" with scenarios {
  with_server(() => {
    replies = simulate(
      only: [],
      () => tasks.map_index(3, i => send("owner-{i}", "REGISTER rack-{i} 1500 10 1")),
    )
    expect replies.count(reply => reply == "OK") == 2
    expect status("load") == "3000"
  })
}

test "a group that's registered in an outage waits for the mains, and can be watched alone"
    with scenarios {
  with_server(() => {
    given(["OUTAGE 5", "REGISTER web 600 30 1", "REGISTER db 400 120 2"])
    expect send("a", "WATCH web") == "OK name=web watts=600 shutdown=30 stage=1 state=off"
    given(["ADVANCE 5"])
    expect receive("a") == "EVENT 5 SOURCE mains\nEVENT 5 ON web"
  })
}

test "the status shows an overload that is keeping a group off" with scenarios {
  with_server(() => {
    given(["OVERLOAD 1000000", "REGISTER web 600 30 1"])
    expect status("load") == "0" and status("overload") == "1000000"
    given(["OVERLOAD 0"])
    expect status("load") == "600"
  })
}
