// Tries the rules in NOTES.md on generated histories. The referee knows only what was asked for and
// what a watcher is told.
import ./battery { Health }
import ./event { Event }
import ./group { Demand, Name }
import ./unit { Action, Unit }

// The values are small and few, so that faults, warnings and cuts often coincide.
type Rack = a | b | c | d
type SmallLoad = Int where 0 <= it <= 500
type Brief = Int where 1 <= it <= 40
type FewStages = Int where 1 <= it <= 3
data Terms { watts: SmallLoad, shutdown: Brief, stage: FewStages }

// None of these can take the unit by surprise.
type CalmStep = register(Rack, Terms) | remove(Rack) | outage(Brief?) | mains_back | bypass(Bool)

type Step =
  | calm(CalmStep)
  | load(Rack, SmallLoad)
  | overload(SmallLoad, Brief?)
  | age(Health)
  | replace

// How time passes after a step. In a flicker, each second of a sag is followed by a gap.
type Gap = Int where 0 <= it <= 2
type Pause = steady(Brief) | flicker(sags: Brief, gap: Gap)

fn Rack.group_name(self) -> Name { Name.of(@name) else panic("a rack's name is one letter") }

fn Terms.demand(self) -> Demand { Demand { watts: @watts, shutdown: @shutdown, stage: @stage } }

fn Step.action(self) -> Action {
  match self {
    :calm(:register(rack, terms)) => :register(rack.group_name(), terms.demand())
    :calm(:remove(rack)) => :remove(rack.group_name())
    :calm(:outage(some(seconds))) => :set_mains(0, seconds)
    :calm(:outage(none)) => :set_mains(180, none)
    :calm(:mains_back) => :set_mains(230, none)
    :calm(:bypass(is_on)) => if is_on { :enter_bypass } else { :leave_bypass }
    :load(rack, watts) => :set_load(rack.group_name(), watts)
    :overload(watts, some(seconds)) => :overload(watts * 3, seconds)
    :overload(watts, none) => :overload(watts * 3, none)
    :age(health) => :set_health(health)
    :replace => :replace_battery
  }
}

data Warning { at: Int, cut_at: Int }

type Referee {
  ups: Unit,
  demands: Map<Text, Demand> = Map(),
  powered: Set<Text> = Set(),
  owed_a_cut: Set<Text> = Set(),
  warnings: Map<Text, Warning> = Map(),
  off_since: Map<Text, Int> = Map(),
  is_on_bypass: Bool = false,
  drops: Int = 0,
}

fn Referee.act(edit self, action: Action) {
  var draft = copy @ups
  events = draft.apply(action) catch _ { return }
  @ups = draft
  if action is :register(name, demand) { @demands[name] = demand }
  @judge(events)
}

fn Referee.wait(edit self, seconds: Int) {
  for _ in 0..seconds {
    events = @ups.tick()
    @judge(events)
  }
}

fn Referee.pause(edit self, pause: Pause) {
  match pause {
    :steady(seconds) => @wait(seconds)
    :flicker(sags, gap) => for _ in 0..sags {
      @act(:set_mains(180, 1))
      @wait(1 + gap)
    }
  }
}

fn Referee.judge(edit self, events: [Event]) {
  for event in events {
    match event {
      :transferred(source) => @is_on_bypass = source is :bypass
      :committed(_) => @owed_a_cut = @powered
      :group(name, change) => @judge_change(name, change)
      else => {}
    }
  }

  if @is_on_bypass { expect 207 <= @ups.volts() <= 253 }
  expect @is_on_bypass == (@ups.source() is :bypass)
  expect @warnings.all((_, warning) => warning.cut_at > @ups.now())
  expect @ups.outlets.groups.all(group => group.has_power() == @powered.has(group.name))
}

fn Referee.terms_of(self, name: Str) -> Demand {
  @demands.get(name) else panic("it was registered")
}

fn Referee.judge_change(edit self, name: Str, change: event.Change) {
  now = @ups.now()
  match change {
    :powered => {
      expect @owed_a_cut.is_empty() and 207 <= @ups.volts() <= 253
      if @off_since.get(name) is some(since) { expect now - since >= 10 }
      @powered.add(name)
    }
    :warned(cut_at) => {
      expect @owed_a_cut.has(name) and not @warnings.has(name)
      @warnings[name] = Warning { at: now, cut_at }
    }
    :cut => {
      warning = @warnings.get(name) else panic("a cut with no warning")
      expect now == warning.cut_at and now - warning.at >= @terms_of(name).shutdown
      expect @powered.all(other => @terms_of(other).stage >= @terms_of(name).stage)
      @note_off(name)
    }
    :dropped(_) => {
      @drops += 1
      @note_off(name)
    }
    :removed => {
      expect not @owed_a_cut.has(name)
      @powered.swap_remove(name)
      _ = @off_since.swap_remove(name)
    }
  }
}

fn Referee.note_off(edit self, name: Str) {
  @powered.swap_remove(name)
  @owed_a_cut.swap_remove(name)
  _ = @warnings.swap_remove(name)
  @off_since[name] = @ups.now()
}

// A 1,000 W unit with a 20 Wh battery, and as many of these groups as it accepts.
fn referee_for(racks: [Terms; 3]) -> Referee {
  var referee = Referee { ups: Unit(1000, 20) }
  for index, terms in racks {
    referee.act(:register(Rack.all[index].group_name(), terms.demand()))
  }

  referee
}

test "whatever happens, cuts are warned of, in order, and followed by power" (
  racks: [Terms; 3],
  steps: List<(Step, Pause?)>,
) {
  var referee = referee_for(racks)
  referee.act(:set_mains(0, none))
  for (step, pause) in steps {
    referee.act(step.action())
    if pause is some(time) { referee.pause(time) }
  }

  referee.act(:set_mains(230, none))
  referee.act(:overload(0, none))
  referee.act(:replace_battery)
  referee.wait(3 * 40 + 10)
  expect referee.owed_a_cut.is_empty()
  expect referee.ups.outlets.groups.all(group => group.power is :on)
}

test "a battery that the unit has measured never runs out under a group" (
  health: Health,
  racks: [Terms; 3],
  steps: List<(CalmStep, Pause?)>,
) {
  var referee = Referee { ups: Unit(1000, 20) }

  // One second of a huge overload empties the battery, which shows the unit what it holds.
  referee.act(:set_health(health))
  referee.act(:register("probe", Demand { watts: 0, shutdown: 1, stage: 1 }))
  referee.act(:set_mains(0, 1))
  referee.act(:overload(100_000, 1))
  referee.wait(721)
  expect referee.drops == 1 and referee.ups.gauge.capacity == 720 * health

  for index, terms in racks {
    referee.act(:register(Rack.all[index].group_name(), terms.demand()))
  }

  referee.act(:set_mains(0, none))
  for (step, pause) in steps {
    referee.act(Step.calm(step).action())
    if pause is some(time) {
      for _ in 0..3 { referee.pause(time) }
    }
  }

  referee.act(:set_mains(0, none))
  referee.wait(300)
  expect referee.drops == 1
}

// Acts a shutdown out, a second at a time, and adds up what it draws.
fn joules_to_shut_down(demands: [Demand]) -> Int {
  var joules = 0
  for stage in 1..=9 {
    var elapsed = 0
    while demands.any(demand => demand.stage == stage and demand.shutdown > elapsed) {
      for demand in demands {
        if demand.stage >= stage { joules += demand.watts }
      }

      elapsed += 1
    }
  }

  joules
}

test "the unit commits at the last second that leaves a twentieth of the battery" (
  racks: [Terms; 3],
) {
  var referee = referee_for(racks)

  // This one keeps a light load from lasting all day.
  referee.act(:register("base", Demand { watts: 100, shutdown: 1, stage: 9 }))
  demands = referee.demands.values()
  spare = 72_000 - 3600 - joules_to_shut_down(demands)
  last_second = spare / demands.sum(demand => Int(demand.watts))

  referee.act(:set_mains(0, none))
  referee.wait(last_second - 1)
  expect referee.warnings.is_empty()
  referee.wait(1)
  expect not referee.warnings.is_empty()
}
