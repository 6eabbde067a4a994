// These tests put events between a session's requests, which on a connection takes a race.
import ./unit { Unit }

with Shared = state.new(Unit(3000, 500), 0)

fn given(lines: [Str]) {
  var operator = Session {}
  for line in lines { expect operator.answer(line).starts_with("OK") }
}

// Returns what a connection would be sent for that request.
fn Session.ask(edit self, line: Str) -> Text {
  reply = @answer(line)
  @take_news() + reply
}

test "a second WATCH comes after all the events that the first is owed" {
  var owner = Session {}
  given(["REGISTER web 3000 30 1", "REGISTER db 0 30 1", "OUTAGE"])
  expect owner.ask("WATCH web").ends_with("state=on")
  given(["ADVANCE 540"])

  heard = owner.ask(each("WATCH web", "WATCH", "WATCH db", "WATCH nobody"))
  expect heard.cut_last('\n').0 == "EVENT 540 COMMITTED ends_at=570\nEVENT 540 WARN web cut_at=570"
  expect not owner.has_news()
}

test "a second WATCH doesn't hide that events were lost" {
  var owner = Session {}
  expect owner.ask("WATCH") == "OK"
  for _ in 0..=2048 { given(["SAG", "MAINS 230"]) }
  expect owner.ask("WATCH") fails :fell_behind
}
