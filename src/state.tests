// Judges the reports of generated histories against a plain model. The model looks at the groups
// before and after each step, where the logbook reads events.
import ./event { Cause }
import ./group { Demand, Group }
import ./racks { Rack }
import ./refusal { Refusal }
import ./report { Outcome, Verdict }

// The values are small and few, so that a DONE often falls in the second of a cut or a drop.
type FewRacks = Rack where it is not :d
type Brief = Int where 1 <= it <= 4  // In seconds.
type FewStages = Int where 1 <= it <= 4
type FewGroups = Int where 1 <= it <= 4
type Age = Int where 0 <= it <= 2
data Terms { shutdown: Brief, stage: FewStages }

type Step =
  | drill
  | done(FewRacks)
  | done_for(FewRacks, reports_ago: Age)
  | all_done
  | remove(FewRacks)
  | register(FewRacks, Terms)
  | notice(FewRacks, Brief)
  | mains_back
  | outage
  | heavy_outage
  | blackout

// What has happened to one group since a report began.
data Facts {
  name: Name,
  shutdown: Int,
  had_power: Bool,
  warned_at: Int? = none,
  off_at: Int? = none,
  took: Int? = none,
  was_dropped: Bool = false,
  had_power_when_done: Bool = false,
  was_removed: Bool = false,
}

fn Facts.verdict(self) -> Verdict {
  if not @had_power { return :skipped }
  if @was_dropped and not @had_power_when_done { return :dropped }
  if @took is some(took) {
    return if took < @shutdown { :clean } else { :late }
  }

  if @off_at is none { :pending } else { :silent }
}

fn Facts.made_it(self) -> Bool {
  @had_power_when_done and @took is some(took) and took < @shutdown
}

data Episode { cause: Cause, began: Int, registered: List<Name>, groups: List<Facts> }

fn Episode.outcome(self) -> Outcome {
  if @groups.any(facts => facts.had_power and facts.off_at is none) { return :pending }
  if @groups.all(facts => facts.made_it()) { :passed } else { :failed }
}

type Examiner { state: State, episodes: List<Episode> = [] }

fn Examiner.act(edit self, action: Action) {
  var draft = copy @state, tx = Tx.for_test()
  draft.apply(edit tx, action) catch _ { return }
  before = replace(edit @state, draft)
  @observe(before, if action is :drill { :drill } else { :fault })
}

fn Examiner.pass_second(edit self) {
  var draft = copy @state, tx = Tx.for_test()
  _ = draft.advance(edit tx, 1)
  before = replace(edit @state, draft)
  @observe(before, :fault)
}

fn State.power_of(self, name: Str) -> group.Power? {
  @ups.outlets.groups.first_where(group => group.name == name)?.power
}

fn Examiner.observe(edit self, before: State, cause: Cause) {
  now = @state.ups.now()
  had_power = before.ups.outlets.groups.filter(group => group.has_power())
  has_lost_power = had_power.any(group => @state.power_of(group.name) is some(:off(_)))
  if before.ups.outlets.committed is none
      and (@state.ups.outlets.committed is not none or has_lost_power) {
    registered = before.ups.outlets.groups
    groups = (if cause is :drill { registered } else { had_power }).map(group => Facts {
      name: group.name,
      shutdown: group.demand.shutdown,
      had_power: group.has_power(),
    })

    @episodes.push(Episode {
      cause,
      began: now,
      registered: registered.map(group => group.name),
      groups,
    })
  }

  if edit @episodes.last() is some(latest) {
    for edit facts in latest.groups {
      if not facts.had_power { continue }
      match @state.power_of(facts.name) {
        none => facts.was_removed = true
        some(:on) if facts.off_at is none =>
          facts.shutdown = @state.ups.outlets.group(facts.name).demand.shutdown
        some(:warned(at, _)) => facts.warned_at = at
        some(:off(_)) if facts.off_at is none => {
          facts.off_at = now
          facts.was_dropped =
            not (before.power_of(facts.name) is some(:warned(_, cut_at)) and cut_at == now)
        }
        else => {}
      }
    }
  }

  @compare(before)
}

fn Examiner.say_done(edit self, name: Name, named_warning: Int? = none) {
  before = copy @state
  var refusal: Refusal? = none, tx = Tx.for_test()
  @state.note_done(edit tx, name, named_warning) catch reason { refusal = reason }
  heard = @state.journal.entries_from(before.journal.end()).map(entry => entry.event)

  if before.power_of(name) is none {
    expect refusal == :no_such_group and heard.is_empty()
  } else if edit @episodes.last() is some(latest)
      and edit latest.groups.first_where(facts => facts.name == name) is some(facts)
      and facts.warned_at is some(warned_at)
      and not facts.was_removed {
    is_for_another = (named_warning else warned_at) != warned_at
    expect refusal == if is_for_another { :other_warning } else { none }
    if facts.took is none and not is_for_another {
      took = before.ups.now() - warned_at
      facts.took = took
      facts.had_power_when_done = facts.off_at is none
      expect heard == [:group(name, :done(took, facts.verdict()))]
    } else {
      expect heard.is_empty()
    }
  } else {
    expect refusal == :not_warned and heard.is_empty()
  }

  @compare(before)
}

fn Examiner.compare(self, before: State) {
  expect @state.logbook.latest_number == @episodes.size
  for index, episode in @episodes {
    shown = @state.logbook.report(index + 1)
    expect (shown.number, shown.cause, shown.began) == (index + 1, episode.cause, episode.began)
    expect shown.outcome() == episode.outcome() and shown.rows.size == episode.groups.size
    for position, facts in episode.groups {
      row = shown.rows[position]
      expect (row.name, row.shutdown) == (facts.name, facts.shutdown)
      expect (row.warned_at, row.off_at, row.took) == (facts.warned_at, facts.off_at, facts.took)
      expect row.verdict == facts.verdict()
      expect (row.verdict is :clean) == facts.made_it()
    }

    // A drill passes only if the script of every group that was registered as it began made it.
    if shown.cause is :drill and shown.outcome() is :passed {
      expect episode.registered.all(
        name => episode.groups.any(facts => facts.name == name and facts.made_it())
      )
    }

    if shown.cause is :drill { expect shown.rows.map(row => row.name) == episode.registered }

    if index < before.logbook.latest_number {
      earlier = before.logbook.report(index + 1).outcome()
      expect earlier is :pending or earlier == shown.outcome()
    }
  }
}

fn Examiner.take_step(edit self, step: Step) {
  match step {
    :drill => @act(:drill)
    :done(rack) => @say_done(rack.group_name())
    :done_for(rack, reports_ago) => {
      episode = @episodes.get(@episodes.size - 1 - reports_ago)
      facts = episode?.groups.first_where(facts => facts.name == rack.name)
      @say_done(rack.group_name(), facts?.warned_at else @state.ups.now())
    }
    :all_done => for rack in Rack.all.filter_map(rack => FewRacks.of(rack)) {
      @say_done(rack.group_name())
    }
    :remove(rack) => @act(:remove(rack.group_name()))
    :register(rack, Terms { shutdown, stage }) =>
      @act(:register(rack.group_name(), Demand { watts: 100, shutdown, stage }))
    :notice(rack, shutdown) => @act(:set_shutdown(rack.group_name(), shutdown))
    :mains_back => @act(:set_mains(230, none))
    :outage => @act(:set_mains(0, none))
    :heavy_outage => @overload_on_battery(1000, 3)  // This hurries a shutdown.
    :blackout => @overload_on_battery(100_000, 1)   // This drops every group.
  }
}

fn Examiner.overload_on_battery(edit self, watts: group.Watts, seconds: Span) {
  @act(:set_mains(0, seconds))
  @act(:overload(watts, seconds))
}

test "whatever happens, each report says just what became of its groups" (
  racks: [Terms; 3],
  rounds: [(Brief?, [(Step, Brief?); 6]); 8],
) {
  var examiner = Examiner { state: State { ups: Unit(2000, 2), speed: 0 } }
  for index, terms in racks { examiner.take_step(:register(Rack.all[index], terms)) }

  for (head_start, steps) in rounds {
    // Without this, few steps would come after a warning.
    if head_start is some(seconds) {
      examiner.act(:drill)
      for _ in 0..seconds { examiner.pass_second() }
    }

    for (step, pause) in steps {
      examiner.take_step(step)
      for _ in 0..(pause else 0) { examiner.pass_second() }
    }

    // Every group is back for the next round.
    examiner.act(:set_mains(230, none))
    examiner.act(:replace_battery)
    while not examiner.state.ups.outlets.groups.all(group => group.power is :on)
        or examiner.state.ups.outlets.committed is not none {
      examiner.pass_second()
    }
  }
}

test "a drill passes exactly when every script takes less than its shutdown time" (
  racks: [(Terms, Brief); 3],
) {
  var examiner = Examiner { state: State { ups: Unit(2000, 2), speed: 0 } }
  for index, (terms, _) in racks { examiner.take_step(:register(Rack.all[index], terms)) }

  examiner.act(:drill)
  for _ in 0..=3 * 4 {
    examiner.pass_second()
    for index, (_, seconds) in racks {
      name = Rack.all[index].group_name()
      is_finishing = examiner.state.power_of(name) is some(:warned(at, _))
        and examiner.state.ups.now() == at + seconds - 1
      if is_finishing { examiner.say_done(name) }
    }
  }

  are_all_quick = racks.all(((terms, seconds)) => seconds - 1 < terms.shutdown)
  expect examiner.state.logbook.report(none).outcome()
    == if are_all_quick { :passed } else { :failed }
}

// How a group stands as a drill begins.
type Standing = on | unplugged | never_on

test "a drill answers for every group, whichever have power as it begins" (
  racks: [(Terms, Standing); 3],
  returning: FewGroups?,
  steps: [Step?; 4],
) {
  var examiner = Examiner { state: State { ups: Unit(2000, 2), speed: 0 } }
  for index, (terms, standing) in racks {
    if standing is :on { examiner.take_step(:register(Rack.all[index], terms)) }
  }

  // The battery runs flat, and charges only until that many groups are back.
  if returning is some(count) {
    examiner.take_step(:blackout)
    examiner.pass_second()
    wanted = min(count, examiner.state.ups.outlets.groups.size)
    while examiner.state.ups.outlets.groups.count(group => group.has_power()) < wanted {
      examiner.pass_second()
    }
  }

  examiner.act(:set_mains(0, 1))
  for index, (terms, standing) in racks {
    if standing is :never_on { examiner.take_step(:register(Rack.all[index], terms)) }
  }

  // Every script that's warned finishes at once.
  examiner.act(:drill)
  for second in 0..=3 * 4 + 10 {
    examiner.pass_second()
    examiner.take_step(:all_done)
    if second % 6 == 0 and steps[second / 6] is some(step) { examiner.take_step(step) }
  }
}
