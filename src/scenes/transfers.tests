// Moving among mains, battery and bypass.
import server/scenarios
import ../main { given, send, status, with_server }

test "the unit runs on its battery while the mains is out of tolerance" with scenarios {
  with_server(() => {
    for fault in ["OUTAGE", "SAG", "MAINS 206", "MAINS 254"] {
      given([fault])
      expect status("source") == "battery"
      expect send("a", "BYPASS ON") == "ERR out_of_tolerance the mains is out of tolerance"
      given(["MAINS 230"])
      expect status("source") == "mains"
    }
  })
}

test "bypass is allowed up to the edges of tolerance" with scenarios {
  with_server(() => {
    for edge in ["MAINS 207", "MAINS 253"] {
      given([edge, "bypass on"])
      expect status("source") == "bypass"
      given(["BYPASS OFF"])
      expect status("source") == "mains"
    }
  })
}

test "a sag ends a bypass for good" with scenarios {
  with_server(() => {
    given(["BYPASS ON", "SAG"])
    expect status("source") == "battery"
    given(["MAINS 230"])
    expect status("source") == "mains"
  })
}
