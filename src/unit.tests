// Stories about the unit, told by the lines that a watcher would see.
import ./journal { Entry }
import ./replies
import ./requests

// A 1,000 W unit with a 100 Wh battery, which holds 360,000 J and charges at 100 W.
fn unit_with(lines: [Str]) -> Unit {
  var ups = Unit(1000, 100)
  _ = ups.play(lines)
  ups
}

// Carries out the requests, and returns their events.
fn Unit.play(edit self, lines: [Str]) -> Text {
  var entries = List<Entry>()
  for line in lines {
    match requests.parse(line) {
      :act(action) => for event in @apply(action) { entries.push(Entry { time: @now(), event }) }
      :advance(seconds) => for _ in 0..seconds {
        for event in @tick() { entries.push(Entry { time: @now(), event }) }
      }
      else => panic("that request doesn't change the unit")
    }
  }

  entries.map(entry => "{replies.event_line(entry).trim_prefix("EVENT ")}").join("\n")
}

// ## The battery

test "the runtime follows the load and the charge" {
  var ups = unit_with([])
  expect ups.runtime() is none
  _ = ups.play(["REGISTER web 500 10 1"])
  expect ups.runtime() == 720
  _ = ups.play(["OUTAGE 100", "ADVANCE 100"])
  expect ups.runtime() == 620
  _ = ups.play(["LOAD web 1000"])
  expect ups.runtime() == 310
  _ = ups.play(["ADVANCE 499"])
  expect ups.runtime() == 359
  _ = ups.play(["ADVANCE 100"])
  expect ups.runtime() == 360
}

test "each shallow discharge brings the promise closer to the truth" {
  var ups = unit_with(["REGISTER web 500 10 1", "HEALTH 60"])
  for promise in [720, 648, 594, 553] {
    expect ups.runtime() == promise
    _ = ups.play(["OUTAGE 110", "ADVANCE 700"])
  }

  expect ups.play(["REPLACE"]) == "2800 REVISED capacity_wh=100 runtime=720"
}

test "a deep discharge shows how tired the battery is, or how well" {
  var ups = unit_with(["REGISTER web 500 10 1", "HEALTH 60"])
  expect ups.play(["OUTAGE 330", "ADVANCE 2000"]) == """
    0 SOURCE battery
    108 REVISED capacity_wh=90 runtime=540
    216 REVISED capacity_wh=75 runtime=324
    324 REVISED capacity_wh=60 runtime=108
    330 SOURCE mains
    """
  expect ups.runtime() == 432

  _ = ups.play(["HEALTH 70", "OUTAGE 380", "ADVANCE 3000"])
  expect ups.runtime() == 504
}

test "a battery can't be made to hold less than it has already given" {
  var ups = unit_with(["REGISTER web 600 10 1", "OUTAGE", "ADVANCE 60"])
  expect ups.play(["HEALTH 9"]) fails :already_drawn
  expect ups.play(["HEALTH 10", "ADVANCE 100"]) == """
    61 DROPPED web reason=flat_battery
    61 REVISED capacity_wh=10 runtime=none
    """
}

// ## Shutting down

// Shutting these down takes 90 s and 600 × 30 + 400 × 90 = 54,000 J. The reserve is 18,000 J.
fn three_groups() -> Unit {
  unit_with(["REGISTER db 400 60 2", "REGISTER web 500 30 1", "REGISTER ci 100 10 1"])
}

// As `play`, without the revisions of the promise.
fn Unit.story(edit self, lines: [Str]) -> Text {
  @play(lines).lines().filter(line => not line.contains("REVISED")).join("\n")
}

test "each group is warned at the last prudent moment, and cut in order" {
  var ups = three_groups()
  expect ups.story(["OUTAGE", "ADVANCE 1000"]) == """
    0 SOURCE battery
    288 COMMITTED ends_at=378
    288 WARN web cut_at=318
    308 WARN ci cut_at=318
    318 CUT web
    318 CUT ci
    318 WARN db cut_at=378
    378 CUT db
    """
  expect ups.estimated_charge() == 18_000
}

test "nobody is warned of an outage that ends just in time" {
  var ups = three_groups()
  expect ups.story(["OUTAGE 288", "ADVANCE 1000"]) == "0 SOURCE battery\n288 SOURCE mains"
}

test "a run of one-second sags ends in a warning, and not a flat battery" {
  var ups = Unit(3000, 20), lines: List<Str> = ["REGISTER web 900 30 1"]
  for _ in 0..82 { lines.extend(["SAG 1", "ADVANCE 2"]) }
  expect ups.play(lines).lines().filter(line => line.contains("web"))
    == ["0 ON web", "95 WARN web cut_at=125", "125 CUT web"]
}

test "an outage that ends just in time borrows only one second from the reserve" {
  var ups = three_groups()
  _ = ups.play(["OUTAGE 288", "ADVANCE 288"])
  expect ups.story([each("OUTAGE", "OUTAGE 1"), "ADVANCE 1"]).ends_with("289 WARN web cut_at=319")
  expect ups.story(["OUTAGE", "ADVANCE 100"]).ends_with("379 CUT db")
  expect ups.estimated_charge() == 17_000
}

test "the mains coming back doesn't put off a warning if the reserve can't lend a second" {
  var ups = Unit(1000, 1)  // It holds four seconds of this load, and the reserve is a fifth of one.
  _ = ups.play(["REGISTER web 900 2 1", "OUTAGE 1", "ADVANCE 1"])
  expect ups.outlets.committed is none
  expect ups.story(["OUTAGE 1", "ADVANCE 1"]).ends_with("2 WARN web cut_at=4")

  ups = Unit(1000, 1)
  _ = ups.play(["REGISTER web 901 2 1"])
  expect ups.story(["OUTAGE 1", "ADVANCE 1"]).ends_with("1 WARN web cut_at=3")
  expect ups.story(["OUTAGE", "ADVANCE 10"]).ends_with("3 CUT web")
}

test "a group can't leave a committed shutdown until it has been cut" {
  var ups = three_groups()
  _ = ups.play(["OUTAGE", "ADVANCE 300"])
  expect ups.play([each("REMOVE web", "REMOVE db")]) fails :awaiting_cut
  expect ups.play(["ADVANCE 18", "REMOVE web"]).ends_with("318 REMOVED web")
}

// ## Restoring power

test "a committed shutdown finishes its cycle though the mains returns" {
  var ups = three_groups()
  _ = ups.play(["OUTAGE 289", "ADVANCE 288"])
  expect ups.story(["ADVANCE 1000"]) == """
    289 SOURCE mains
    308 WARN ci cut_at=318
    318 CUT web
    318 CUT ci
    318 WARN db cut_at=378
    378 CUT db
    388 ON db
    388 ON ci
    388 ON web
    """
}

test "each group waits for the charge that its next shutdown would take" {
  var ups = three_groups()
  _ = ups.play(["OUTAGE 1000", "ADVANCE 1000"])

  // Above the reserve, db needs 400 × 61 J. With ci that's 29,500 J, and with web 55,000 J.
  expect ups.story(["ADVANCE 550"]) == "1244 ON db\n1295 ON ci\n1550 ON web"

  again = ups.story(["OUTAGE", "ADVANCE 1000"])
  expect again.contains("1551 WARN web") and again.ends_with("1641 CUT db")
}

test "a group that's registered during a shutdown waits for it to finish" {
  var ups = unit_with(["REGISTER web 500 30 1", "OUTAGE 655", "ADVANCE 660"])
  expect ups.story(["REGISTER db 400 60 2", "ADVANCE 400"]) == "684 CUT web\n754 ON db\n1029 ON web"
}

test "a battery too weak for every group keeps some off until it's replaced" {
  var ups = three_groups()
  expect ups.story(["HEALTH 10", "OUTAGE 100", "ADVANCE 100"]).contains("BATTERY weak")
  expect ups.story(["ADVANCE 5000"]) == "362 ON db\n413 ON ci"
  expect ups.story(["REPLACE"]) == "5100 BATTERY ok\n5100 ON web"
}

test "a group that can't be covered holds back the lower stages, and not its own" {
  web = "REGISTER web 100 10 2"
  batch = "REGISTER batch 800 200 2"
  var ups = unit_with(each([web, batch], [batch, web]))
  _ = ups.play(["REGISTER ci 10 10 1", "HEALTH 30", "OUTAGE 200", "ADVANCE 200"])

  // The battery is flat, and holds 108,000 J. Web needs 100 × 11 J above a reserve of 5,400 J.
  expect ups.story(["ADVANCE 5000"]) == "265 ON web"
  expect ups.story(["REPLACE"]) == "5200 BATTERY ok\n5200 ON batch\n5200 ON ci"
}

test "a newcomer that can't be covered doesn't keep its stage from finishing the cycle" {
  var ups = unit_with(["REGISTER web 100 10 1", "HEALTH 30", "OUTAGE 1020", "ADVANCE 1020"])
  expect ups.story(["REGISTER batch 800 200 1", "ADVANCE 5000"])
    == "1020 BATTERY weak\n1026 CUT web\n1036 ON web"
}

test "a shutdown that no battery could cover isn't accepted" {
  var ups = unit_with(["REGISTER slow 100 3419 1"])
  expect ups.play([each("LOAD slow 101", "REGISTER first 1 1 1")]) fails :over_capacity
}

// ## Groups that have never had power

// A unit of the default size, which has learned that its battery holds 50 Wh. Web is on.
fn tired() -> Unit {
  var ups = Unit(3000, 500)
  _ = ups.play(["REGISTER web 900 30 1", "HEALTH 10", "OUTAGE 300", "ADVANCE 5000"])
  ups
}

// Returns the events in which a group's power comes or goes.
fn Unit.switches(edit self, lines: [Str]) -> Text {
  @play(lines)
    .lines()
    .filter(line => line.words().get(1) is some("ON" | "CUT" | "DROPPED"))
    .join("\n")
}

test "a newcomer that a weak battery can't cover doesn't keep a lower stage off" {
  var ups = tired()
  expect ups.switches(["REGISTER big 1000 600 9", "OUTAGE 300", "ADVANCE 5000"])
    == "5190 CUT web\n5356 ON web"
  expect ups.switches(["REPLACE"]) == "10000 ON big"
}

test "a newcomer doesn't take the place of a group that has had power" {
  var ups = tired()
  expect ups.switches(["REGISTER new 500 290 2", "OUTAGE 300", "ADVANCE 5000"])
    == "5190 CUT web\n5356 ON web"
}

test "a newcomer that a weak battery can cover follows the groups that have had power" {
  var ups = tired()
  _ = ups.play(["REGISTER big 1000 600 9", "OUTAGE 300"])
  expect ups.switches(["REGISTER tiny 10 5 9", "ADVANCE 5000"])
    == "5190 CUT web\n5356 ON web\n5357 ON tiny"
}

test "a newcomer comes on in its stage's turn while the battery is ok" {
  var ups = Unit(3000, 500)
  _ = ups.play(["REGISTER web 900 30 1", "OUTAGE 2000"])
  expect ups.switches(["REGISTER db 600 120 2", "ADVANCE 5000"])
    == "1900 CUT web\n2146 ON db\n2237 ON web"
}

test "a newcomer doesn't slip in while an overload keeps a group off" {
  var ups = tired()
  _ = ups.play(["LOAD web 2900", "OUTAGE 300", "ADVANCE 300"])

  // A full charge covers new with this overload, or web without it, but never both groups.
  expect ups.switches(["OVERLOAD 2700 1000", "REGISTER new 10 60 1", "ADVANCE 5000"])
    == "6300 ON web"
}

test "a group that has had power holds back the lower stages, until it's registered again" {
  var ups = Unit(3000, 500)
  _ = ups.play(["REGISTER web 900 30 1", "REGISTER big 1000 600 9", "HEALTH 10", "OUTAGE 300"])
  _ = ups.play(["ADVANCE 300"])

  // Since web can't come back, a newcomer has only the higher stages to wait for.
  expect ups.switches(["REGISTER low 1 1 8", "REGISTER tiny 10 5 9", "ADVANCE 5000"])
    == "319 ON tiny"

  // Big is a newcomer by the time that the mains returns.
  expect ups.switches(["OUTAGE", "REMOVE big", "REGISTER big 1000 600 9", "MAINS 230"])
    == "5300 ON web"
}

// ## Overloads

test "an overload moves to bypass while it lasts" {
  var ups = three_groups()
  expect ups.story(["OVERLOAD 1 100"]) == "0 SOURCE bypass"
  expect ups.play(["BYPASS OFF"]) fails :overloaded
  expect ups.story(["ADVANCE 200"]) == "100 SOURCE mains"
}

test "an overload in a sag stays on the battery until the mains is good" {
  var ups = three_groups()
  expect ups.story(["SAG 10", "OVERLOAD 100", "ADVANCE 5"]) == "0 SOURCE battery\n0 BYPASS refused"
  expect ups.runtime() == 55
  expect ups.story(["ADVANCE 100"]) == "10 SOURCE bypass"
}

test "enough stages are cut in time to keep an overload from tripping the unit" {
  var ups = three_groups()
  story = ups.story(["OUTAGE", "OVERLOAD 600", "ADVANCE 200"])
  expect story.contains("30 WARN web cut_at=60") and story.ends_with("120 CUT db")
}

test "an overload that's over the rating by itself is carried for its whole minute" {
  var ups = unit_with(["REGISTER web 100 30 1", "OUTAGE", "OVERLOAD 1001"])
  expect ups.story(["BYPASS OFF", "ADVANCE 100"])
    == "30 COMMITTED ends_at=60\n30 WARN web cut_at=60\n60 CUT web"
}

test "an overload that can't be shed in a minute trips the unit" {
  var ups = unit_with(["REGISTER db 400 100 1", "OUTAGE", "OVERLOAD 601"])
  expect ups.story(["ADVANCE 200"]) == """
    1 COMMITTED ends_at=101
    1 WARN db cut_at=101
    61 DROPPED db reason=overload
    """
  expect ups.story(["OVERLOAD 0", "MAINS 230"]) == "200 SOURCE mains\n200 ON db"
}

test "a group whose cut is due as the unit trips is cut, and the others are dropped" {
  var ups = Unit(3000, 500)
  _ = ups.play(["REGISTER web 400 60 1", "REGISTER db 600 120 2", "OUTAGE", "OVERLOAD 2500"])
  expect ups.story(["ADVANCE 100"]) == """
    1 COMMITTED ends_at=181
    1 WARN web cut_at=61
    1 HURRIED ends_at=121
    1 WARN db cut_at=121
    61 CUT web
    61 DROPPED db reason=overload
    """

  ups = Unit(3000, 500)
  expect ups.switches(["REGISTER web 900 60 1", "OUTAGE", "OVERLOAD 2500", "ADVANCE 100"])
    == "0 ON web\n61 CUT web"
}

// The group's notice is too long for a cut to come first, and 29 s of the minute are used up.
fn halfway_to_a_trip() -> Unit {
  unit_with(["REGISTER db 400 200 1", "OUTAGE", "OVERLOAD 601", "ADVANCE 29"])
}

test "the minute before a trip starts afresh when the overload ends or the mains returns" {
  var ups = halfway_to_a_trip()
  relief = each(
    "ADVANCE 1,OVERLOAD 0,OVERLOAD 601",
    "ADVANCE 1,LOAD db 399,LOAD db 400",
    "ADVANCE 1,MAINS 230,OUTAGE",
    "OVERLOAD 601 1,ADVANCE 1,OVERLOAD 601",
    "OUTAGE 1,ADVANCE 1,OUTAGE",
  )
  _ = ups.play(relief.split(',').list())
  expect ups.runtime() == 60
  expect ups.story(["ADVANCE 100"]) == "91 DROPPED db reason=overload"
}

test "the minute before a trip runs on when one fault replaces another" {
  var ups = halfway_to_a_trip()
  _ = ups.play(["ADVANCE 1", each("SAG", "OVERLOAD 700", "REPLACE")])
  expect ups.runtime() == 30
  expect ups.story(["ADVANCE 100"]) == "61 DROPPED db reason=overload"
}

test "restoring power into an overload is a transfer to bypass" {
  var ups = unit_with(["OVERLOAD 1000"])
  expect ups.story(["REGISTER web 500 30 1"]) == "0 ON web\n0 SOURCE bypass"
}

// ## Bad news

test "a shutdown that would no longer finish is hurried, and nobody's notice is cut short" {
  var ups = three_groups()
  _ = ups.play(["OUTAGE", "ADVANCE 290", "OVERLOAD 400"])
  expect ups.story(["ADVANCE 200"]) == """
    291 HURRIED ends_at=351
    291 WARN ci cut_at=318
    291 WARN db cut_at=351
    318 CUT web
    318 CUT ci
    351 CUT db
    """
}

test "a one-second sag hurries a shutdown as a long one does" {
  var ups = three_groups()
  _ = ups.play(["OUTAGE 290", "ADVANCE 290", "OVERLOAD 400"])
  expect ups.story(["SAG 1", "ADVANCE 1"]).contains("291 HURRIED ends_at=351")
}

test "a small rise in load comes out of the reserve" {
  var ups = three_groups()
  story = ups.story(["OUTAGE", "ADVANCE 290", "OVERLOAD 200", "ADVANCE 200"])
  expect story.ends_with("318 WARN db cut_at=378\n378 CUT db")
}

test "a shutdown is hurried only once the whole reserve is too little" {
  var ups = three_groups()
  _ = ups.play(["OUTAGE", "ADVANCE 288"])
  watts = each(200, 201)  // The reserve is 200 W for the 90 s that are left.
  story = ups.story(["OVERLOAD {watts}", "ADVANCE 200"])
  expect story.contains("HURRIED") == (watts == 201) and story.ends_with("CUT db")
}

test "a shutdown is hurried to beat a trip, even with charge to spare" {
  var ups = Unit(1000, 1000)
  _ = ups.play(["REGISTER db 400 50 2", "REGISTER web 600 30 1", "OUTAGE", "ADVANCE 3370"])
  expect ups.story(["OVERLOAD 601", "ADVANCE 100"]) == """
    3370 BYPASS refused
    3371 HURRIED ends_at=3421
    3371 WARN db cut_at=3421
    3400 CUT web
    3421 CUT db
    """
}

test "a group whose cut is due as the battery runs flat is cut, and a second later is dropped" {
  (shutdown, ending) = each(
    (51, "150 WARN web cut_at=201\n201 CUT web"),
    (52, "150 WARN web cut_at=202\n201 DROPPED web reason=flat_battery"),
  )
  var ups = Unit(3000, 500)
  story = ups.story(["REGISTER web 900 {shutdown} 1", "HEALTH 10", "OUTAGE", "ADVANCE 300"])
  expect story.ends_with(ending)
}

test "a very tired battery takes the unit by surprise only once" {
  var ups = unit_with(["REGISTER db 500 60 1", "HEALTH 20"])
  expect ups.story(["OUTAGE 200", "ADVANCE 1000"]).contains("145 DROPPED db reason=flat_battery")
  expect ups.story(["OUTAGE", "ADVANCE 1000"]).ends_with("1076 WARN db cut_at=1136\n1136 CUT db")
}

// ## Drills

test "a drill starts a second later, and finishes its cycle on good mains or on bypass" {
  var ups = three_groups()
  _ = ups.play([each("BYPASS OFF", "BYPASS ON")])
  expect ups.play(["DRILL", "ADVANCE 200"]) == """
    0 COMMITTED ends_at=91
    1 WARN web cut_at=31
    21 WARN ci cut_at=31
    31 CUT web
    31 CUT ci
    31 WARN db cut_at=91
    91 CUT db
    101 ON db
    101 ON ci
    101 ON web
    """
  expect ups.estimated_charge() == 360_000
}

test "a group that has no power isn't warned by a drill, and comes on once it's over" {
  var ups = unit_with(["REGISTER web 500 30 1", "OUTAGE 5", "REGISTER db 400 60 2"])
  expect ups.play(["DRILL", "ADVANCE 100"]) == """
    0 COMMITTED ends_at=31
    1 WARN web cut_at=31
    5 SOURCE mains
    31 CUT web
    31 ON db
    41 ON web
    """
}

test "a drill is hurried only after a second on the battery" {
  var ups = three_groups()
  expect ups.story(["OUTAGE", "OVERLOAD 500", "DRILL"]).ends_with("0 COMMITTED ends_at=91")
  expect ups.story(["MAINS 230", "OVERLOAD 5000", "ADVANCE 5", "OUTAGE"]) == """
    0 SOURCE bypass
    1 WARN web cut_at=31
    5 SOURCE battery
    5 BYPASS refused
    """
  expect ups.story(["ADVANCE 1"]).starts_with("6 HURRIED ends_at=66")
}

// ## Changing a shutdown time

test "during a shutdown, a time has to fit between the group's warning and its cut" {
  var ups = three_groups()
  _ = ups.play(["DRILL", "ADVANCE 5"])
  expect ups.play([
    each("NOTICE web 31", "NOTICE ci 26", "NOTICE db 61", "NOTICE db 86"),
  ]) fails :notice_wont_fit
  expect ups.play(["NOTICE web 3600"]) fails :over_capacity

  expect ups.play(["NOTICE web 1", "NOTICE web 30", "NOTICE ci 25", "NOTICE db 60"]) == ""
  expect ups.play(["ADVANCE 86"]) == """
    6 WARN ci cut_at=31
    31 CUT web
    31 CUT ci
    31 WARN db cut_at=91
    91 CUT db
    """
}

test "once the lower stages are cut, a warning can come as soon as the next second" {
  var ups = three_groups()
  _ = ups.play(["DRILL", "NOTICE db 20", "ADVANCE 40"])
  expect ups.play(["NOTICE db 51"]) fails :notice_wont_fit
  expect ups.play(["NOTICE db 50", "ADVANCE 1"]) == "41 WARN db cut_at=91"
}

test "a group that a hurry has warned can have any time that its warning gave it" {
  var ups = three_groups()
  _ = ups.play(["OUTAGE", "ADVANCE 290", "OVERLOAD 400", "ADVANCE 1", "OVERLOAD 0"])
  expect ups.play(["NOTICE db 1", "NOTICE db 60"]) == ""
  expect ups.play(["NOTICE db 61"]) fails :notice_wont_fit
}

test "a shorter time puts off a warning, and brings no committed cut forward" {
  var ups = three_groups()
  _ = ups.play(["DRILL", "ADVANCE 5"])
  expect ups.play(["NOTICE web 5", "NOTICE ci 1", "NOTICE db 20", "ADVANCE 86"]) == """
    30 WARN ci cut_at=31
    31 CUT web
    31 CUT ci
    71 WARN db cut_at=91
    91 CUT db
    """
}

test "a warning stands if the group's time is shortened and the shutdown is then hurried" {
  var ups = three_groups()
  _ = ups.play(["OUTAGE", "ADVANCE 290", "NOTICE web 1", "OVERLOAD 400"])
  expect ups.story(["ADVANCE 200"]) == """
    291 HURRIED ends_at=351
    291 WARN ci cut_at=318
    291 WARN db cut_at=351
    318 CUT web
    318 CUT ci
    351 CUT db
    """
}

test "a group that has been cut can have any time that fits, and still counts as having had power" {
  var ups = tired()
  _ = ups.play(["REGISTER db 100 60 2", "DRILL", "ADVANCE 31", "REGISTER big 1000 600 9"])
  expect ups.switches(["NOTICE web 100", "ADVANCE 100"]) == "5091 CUT db\n5101 ON db\n5101 ON web"
}

test "a longer time gets low_charge just when the battery wouldn't last, whatever the source" {
  var ups = three_groups()
  _ = ups.play(["OUTAGE", "ADVANCE 281", each("OUTAGE", "MAINS 230")])

  // Of the 79,000 J that are left, one more second takes 1,000, and web and ci take 18,000.
  expect (copy ups).play(["NOTICE db 151"]) fails :low_charge
  expect ups.play(["NOTICE db 150"]) == ""
  expect ups.switches(["OUTAGE", "ADVANCE 200"]) == "312 CUT web\n312 CUT ci\n432 CUT db"
  expect ups.estimated_charge() == 0
}

test "a longer time can make the battery weak, so long as it would still last" {
  var ups = tired()  // It holds 200 seconds of web's load.
  expect (copy ups).play(["NOTICE web 200"]) fails :low_charge
  expect ups.play(["NOTICE web 199"]) == "5000 BATTERY weak"
  expect ups.switches(["OUTAGE 300", "ADVANCE 5000"]) == "5200 CUT web"

  // A group that's off draws nothing, so its time is limited only by a new battery.
  expect ups.play(["NOTICE web 1000"]) == ""
  expect ups.play(["NOTICE web 30"]) == "10000 BATTERY ok\n10000 ON web"
}

test "a drill that would have to be hurried in an outage is left the charge for that" {
  var ups = three_groups()
  _ = ups.play(["OUTAGE 281", "ADVANCE 281", "NOTICE db 150", "DRILL", "NOTICE db 149"])
  expect (copy ups).play(["NOTICE db 151"]) fails :notice_wont_fit
  expect (copy ups).play(["NOTICE db 150"]) == ""
  expect ups.play(["OVERLOAD 1", "NOTICE db 150"]) fails :low_charge
}

test "when the charge is already too low, only a time that would draw more is refused for that" {
  var ups = three_groups()
  _ = ups.play(["OUTAGE", "ADVANCE 280", "OVERLOAD 5000"])
  expect ups.play(["NOTICE db 60", "NOTICE db 59"]) == ""
  expect (copy ups).play(["NOTICE ci 30"]) fails :overloaded
  expect ups.play(["MAINS 230", "NOTICE ci 30", "OUTAGE"]).ends_with("280 BYPASS refused")
  expect ups.play([each("NOTICE db 60", "NOTICE ci 31")]) fails :low_charge
}
