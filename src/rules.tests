// Tries the rules in NOTES.md on generated histories. The referee knows only what was asked for and
// what a watcher is told.
import ./battery { Health }
import ./event { Event }
import ./group { Demand, Name, ShutdownTime }
import ./model { Model, Running, joules_to_hurry, joules_to_shut_down }
import ./racks { Rack }
import ./refusal { Refusal }
import ./unit { Action, Unit }

// The values are small and few, so that faults, warnings and cuts often coincide.
type SmallLoad = Int where 0 <= it <= 500
type Brief = Int where 1 <= it <= 40
type FewStages = Int where 1 <= it <= 3
data Terms { watts: SmallLoad, shutdown: Brief, stage: FewStages }

// None of these can take the unit by surprise.
type CalmStep =
  | register(Rack, Terms)
  | notice(Rack, Brief)
  | remove(Rack)
  | outage(Brief?)
  | mains_back
  | bypass(Bool)
  | drill

type Step =
  | calm(CalmStep)
  | load(Rack, SmallLoad)
  | overload(SmallLoad, Brief?)
  | age(Health)
  | replace

// How time passes after a step. In a flicker, each second of a sag is followed by a gap.
type Gap = Int where 0 <= it <= 2
type Pause = steady(Brief) | flicker(sags: Brief, gap: Gap)

fn Terms.demand(self) -> Demand { Demand { watts: @watts, shutdown: @shutdown, stage: @stage } }

fn Step.action(self) -> Action {
  match self {
    :calm(:register(rack, terms)) => :register(rack.group_name(), terms.demand())
    :calm(:notice(rack, shutdown)) => :set_shutdown(rack.group_name(), shutdown)
    :calm(:remove(rack)) => :remove(rack.group_name())
    :calm(:outage(some(seconds))) => :set_mains(0, seconds)
    :calm(:outage(none)) => :set_mains(180, none)
    :calm(:mains_back) => :set_mains(230, none)
    :calm(:bypass(is_on)) => if is_on { :enter_bypass } else { :leave_bypass }
    :calm(:drill) => :drill
    :load(rack, watts) => :set_load(rack.group_name(), watts)
    :overload(watts, some(seconds)) => :overload(watts * 3, seconds)
    :overload(watts, none) => :overload(watts * 3, none)
    :age(health) => :set_health(health)
    :replace => :replace_battery
  }
}

// ## The referee

data Warning { at: Int, cut_at: Int }

type Referee {
  ups: Unit,
  model: Model = Model {},
  demands: Map<Text, Demand> = Map(),
  powered: Set<Text> = Set(),
  owed_a_cut: Set<Text> = Set(),
  // When each group was due to be cut, as the shutdown was committed.
  cuts: Map<Text, Int> = Map(),
  warnings: Map<Text, Warning> = Map(),
  off_since: Map<Text, Int> = Map(),
  is_hurried: Bool = false,
  is_on_bypass: Bool = false,
  drops: Int = 0,
}

fn Referee.has_mains(self) -> Bool { 207 <= @ups.volts() <= 253 }

fn Referee.load(self) -> Int {
  if @powered.is_empty() { return 0 }
  @powered.map(name => Int(@terms_of(name).watts)).sum() + @ups.extra_watts()
}

fn Referee.is_nearing_trip(self) -> Bool { not @has_mains() and @load() > 1000 }

// The charge to spare for the groups that have power, and any that would join them.
fn Referee.margin(self, joining: [Demand] = []) -> Int {
  @model.margin(@powered.map(name => @terms_of(name)) + joining, @ups.extra_watts())
}

fn Referee.would_full_charge_cover(self, names: [Text]) -> Bool {
  Model { ..@model, drawn: 0 }.margin(names.map(name => @terms_of(name)), 0) >= 0
}

// It's one of these groups, and none of them is off in a higher stage.
fn Referee.is_next_among(self, names: [Text], name: Str) -> Bool {
  names.any(other => other == name)
    and names.all(other => @powered.has(other) or @terms_of(other).stage <= @terms_of(name).stage)
}

fn Referee.is_next_in_line(self, name: Str) -> Bool {
  if @powered.has(name) { return false }
  everyone = @demands.keys()
  if @would_full_charge_cover(everyone) { return @is_next_among(everyone, name) }

  returning = everyone.filter(other => @off_since.has(other) and not @powered.has(other))
  if @off_since.has(name) { return @is_next_among(returning, name) }
  @is_next_among(everyone, name)
    and not returning.any(
      other => @is_next_among(returning, other)
        and @would_full_charge_cover(@powered.keys() + [other])
    )
}

fn Referee.may_come_on(self, name: Str) -> Bool {
  if @off_since.get(name) is some(since) and @ups.now() - since < 10 { return false }
  @has_mains() and @owed_a_cut.is_empty() and @margin([@terms_of(name)]) >= 0
}

// What one more second and then a hurried shutdown would draw, on these terms.
fn Referee.least_joules(self, demands: Map<Text, Demand>) -> Int {
  running = demands.filter_map((name, demand) => {
    if not @powered.has(name) { return none }
    cut_at = @warnings.get(name)?.cut_at else (@ups.now() + 1 + demand.shutdown)
    Running { demand, seconds_left: cut_at - @ups.now() }
  })

  joules_to_hurry(running, @ups.extra_watts())
}

fn Referee.refusal_of_notice(self, name: Name, shutdown: ShutdownTime) -> Refusal? {
  var wanted = copy @demands
  edit demand = wanted.get(name) else return :no_such_group
  demand.shutdown = shutdown
  if (Model {}).margin(wanted.values(), 0) < 0 { return :over_capacity }

  if @owed_a_cut.has(name) {
    planned = @cuts.get(name) else panic("it was committed")
    warning = @warnings.get(name) else Warning { at: @ups.now() + 1, cut_at: planned }
    if warning.cut_at - warning.at < shutdown { return :notice_wont_fit }

    lower = @powered.keys().filter(other => @terms_of(other).stage < @terms_of(name).stage)
    is_too_soon = lower.any(other => @cuts.get(other) is some(cut) and planned - shutdown < cut)
    if is_too_soon and not @warnings.has(name) { return :notice_wont_fit }
  }

  needed = @least_joules(wanted)
  if needed > @model.estimate - @model.drawn and needed > @least_joules(@demands) {
    return :low_charge
  }

  is_longer = shutdown > @terms_of(name).shutdown
  if @is_nearing_trip() and @powered.has(name) and is_longer { :overloaded } else { none }
}

// Each stage takes its turn from that time.
fn Referee.note_commitment(edit self, start: Int) {
  @owed_a_cut = @powered
  @is_hurried = false
  var cut_at = start
  for stage in 1..=9 {
    names = @powered.keys().filter(name => @terms_of(name).stage == stage)
    cut_at += names.map(name => Int(@terms_of(name).shutdown)).max() else 0
    for name in names { @cuts[name] = cut_at }
  }
}

fn Referee.act(edit self, action: Action) {
  var draft = copy @ups
  may_drill = @owed_a_cut.is_empty() and not @powered.is_empty()
  events = draft.apply(action) catch reason {
    expect not (action is :drill and may_drill)
    if action is :set_shutdown(name, shutdown) {
      expect @refusal_of_notice(name, shutdown) == reason
    }

    return
  }

  expect events.any(event => event is :committed(_, _)) == (action is :drill)
  expect action is not :drill or may_drill
  @ups = draft
  match action {
    :register(name, demand) => @demands[name] = demand
    :set_load(name, watts) => @demands[name] = Demand { ..@terms_of(name), watts }
    :set_shutdown(name, shutdown) => {
      expect @refusal_of_notice(name, shutdown) is none
      expect events.all(
        event => event is :battery_weak | :battery_ok | :group(_, :powered) | :transferred(:bypass)
      )
      @demands[name] = Demand { ..@terms_of(name), shutdown }
    }
    :set_health(health) => @model.capacity = 720 * health
    :replace_battery => @model = Model { overloaded_seconds: @model.overloaded_seconds }
    else => {}
  }

  @judge(events)
}

fn Referee.wait(edit self, seconds: Int) {
  for _ in 0..seconds { @pass_second() }
}

fn Referee.pass_second(edit self) {
  had_mains = @has_mains()
  failure = @model.supply(@load(), had_mains)
  due = @warnings.count((_, warning) => warning.cut_at == @ups.now() + 1)
  expected_drops = @drops + if failure is none { 0 } else { @powered.size - due }

  events = @ups.tick()
  @judge(events)
  expect @drops == expected_drops
  for event in events {
    if event is :group(_, :dropped(reason)) { expect failure == reason }
    if event is :hurried(_) { expect not had_mains }
  }

  @judge_timing(had_mains, events.any(event => event is :committed(_, _)))
}

// A shutdown is committed neither early nor late.
fn Referee.judge_timing(self, had_mains: Bool, has_just_committed: Bool) {
  if had_mains or @powered.is_empty() {
    expect not has_just_committed
    return
  }

  loan = if @has_mains() { min(@load(), @model.reserve()) } else { 0 }
  if has_just_committed {
    expect @margin() + loan < 0 or @is_nearing_trip()
  } else if @owed_a_cut.is_empty() {
    expect @margin() + loan >= 0
  }
}

fn Referee.pause(edit self, pause: Pause) {
  match pause {
    :steady(seconds) => @wait(seconds)
    :flicker(sags, gap) => for _ in 0..sags {
      @act(:set_mains(180, 1))
      @wait(1 + gap)
    }
  }
}

fn Referee.judge(edit self, events: [Event]) {
  for event in events {
    match event {
      :transferred(source) => @is_on_bypass = source is :bypass
      :revised(capacity, _) => @model.estimate = capacity
      :committed(cause, _) => @note_commitment(@ups.now() + if cause is :drill { 1 } else { 0 })
      :hurried(_) => @is_hurried = true
      :group(name, change) => @judge_change(name, change)
      else => {}
    }
  }

  if not @is_nearing_trip() { @model.overloaded_seconds = 0 }

  if @is_on_bypass { expect @has_mains() }
  expect @is_on_bypass == (@ups.source() is :bypass)
  expect @warnings.all((_, warning) => warning.cut_at > @ups.now())
  expect @ups.outlets.groups.all(group => group.has_power() == @powered.has(group.name))
  expect @ups.outlets.groups.all(group => group.demand == @terms_of(group.name))

  // Nobody is kept off without a reason.
  waiting = @demands.keys().filter(name => @is_next_in_line(name))
  expect waiting.all(name => not @may_come_on(name))
}

fn Referee.terms_of(self, name: Str) -> Demand {
  @demands.get(name) else panic("it was registered")
}

fn Referee.judge_change(edit self, name: Str, change: event.Change) {
  now = @ups.now()
  match change {
    :powered => {
      expect @is_next_in_line(name) and @may_come_on(name)
      @powered.add(name)
    }
    :warned(cut_at) => {
      expect @owed_a_cut.has(name) and not @warnings.has(name)
      expect @is_hurried or @powered.all(other => @terms_of(other).stage >= @terms_of(name).stage)
      @warnings[name] = Warning { at: now, cut_at }
    }
    :done(_, _) => panic("the unit doesn't know of scripts")
    :cut => {
      warning = @warnings.get(name) else panic("a cut with no warning")
      expect now == warning.cut_at and now - warning.at >= @terms_of(name).shutdown
      expect @powered.all(other => @terms_of(other).stage >= @terms_of(name).stage)
      @note_off(name)
    }
    :dropped(_) => {
      if @warnings.get(name) is some(warning) { expect now < warning.cut_at }
      @drops += 1
      @note_off(name)
    }
    :removed => {
      expect not @owed_a_cut.has(name)
      @powered.swap_remove(name)
      _ = @off_since.swap_remove(name)
      _ = @demands.swap_remove(name)
    }
  }
}

fn Referee.note_off(edit self, name: Str) {
  @powered.swap_remove(name)
  @owed_a_cut.swap_remove(name)
  _ = @warnings.swap_remove(name)
  @off_since[name] = @ups.now()
}

// ## Setting up

fn registrations(racks: [Terms; 3]) -> List<Action> {
  List.filled_by(3, index => :register(Rack.all[index].group_name(), racks[index].demand()))
}

// A 1,000 W unit with a 20 Wh battery, and as many of these groups as it accepts.
fn referee_for(racks: [Terms; 3]) -> Referee {
  var referee = Referee { ups: Unit(1000, 20) }
  for action in registrations(racks) { referee.act(action) }
  referee
}

// The same, for a test that waits for the battery to run down. The racks may draw little or
// nothing, so one more group keeps it from lasting all day.
fn referee_with_base_load(racks: [Terms; 3]) -> Referee {
  var referee = referee_for(racks)
  referee.act(:register("base", Demand { watts: 100, shutdown: 1, stage: 9 }))
  referee
}

// ## Histories

test "whatever happens, cuts are warned of, in order, and followed by power" (
  racks: [Terms; 3],
  steps: List<(Step, Pause?)>,
) {
  var referee = referee_for(racks)
  referee.act(:set_mains(0, none))
  for (step, pause) in steps {
    referee.act(step.action())
    if pause is some(time) { referee.pause(time) }
  }

  referee.act(:set_mains(230, none))
  referee.act(:overload(0, none))
  referee.act(:replace_battery)
  referee.wait(3 * 40 + 10)
  expect referee.owed_a_cut.is_empty()
  expect referee.ups.outlets.groups.all(group => group.power is :on)
}

test "power comes back on the same battery, unless it's too weak" (
  health: Health,
  racks: [Terms; 3],
  delay: Brief,
) {
  var referee = referee_with_base_load(racks)
  referee.act(:set_health(health))
  referee.act(:set_mains(0, none))
  while referee.owed_a_cut.is_empty() and not referee.powered.is_empty() { referee.wait(1) }
  referee.wait(delay)

  referee.act(:set_mains(230, none))
  referee.wait(3 * 40 + 11)
  while referee.model.drawn > 0 and referee.powered.size < referee.demands.size { referee.wait(1) }
  is_weak = Model { ..referee.model, drawn: 0 }.margin(referee.demands.values(), 0) < 0
  expect referee.ups.is_battery_weak() == is_weak
  expect referee.ups.outlets.groups.all(group => group.power is :on) == not is_weak
}

test "groups come back on a tired battery just as they would with no newcomers" (
  racks: [Terms; 3],
  newcomers: [Terms; 3],
  health: Health,
) {
  // One second of a huge overload drops every group, and shows the unit what the battery holds.
  var alone = referee_for(racks)
  alone.act(:set_health(health))
  alone.act(:set_mains(0, none))
  alone.act(:overload(100_000, 1))
  alone.wait(1)

  var crowded = copy alone
  for index, terms in newcomers {
    crowded.act(:register(Name.of("new-{index}") else panic("that's a name"), terms.demand()))
  }

  is_weak = crowded.ups.is_battery_weak()
  alone.act(:set_mains(230, none))
  crowded.act(:set_mains(230, none))
  while crowded.model.drawn > 0 and crowded.powered.size < crowded.demands.size {
    alone.wait(1)
    crowded.wait(1)
    if is_weak { expect crowded.powered.has_all(alone.powered) }
  }

  expect crowded.powered.has_all(alone.powered)
}

test "a battery that the unit has measured never runs out under a group" (
  health: Health,
  racks: [Terms; 3],
  steps: List<(CalmStep, Pause?)>,
) {
  var referee = Referee { ups: Unit(1000, 20) }

  // One second of a huge overload empties the battery, which shows the unit what it holds.
  referee.act(:set_health(health))
  referee.act(:register("probe", Demand { watts: 0, shutdown: 1, stage: 1 }))
  referee.act(:set_mains(0, 1))
  referee.act(:overload(100_000, 1))
  referee.wait(721)
  expect referee.drops == 1 and referee.ups.gauge.capacity == 720 * health

  for action in registrations(racks) { referee.act(action) }
  referee.act(:set_mains(0, none))
  for (step, pause) in steps {
    referee.act(Step.calm(step).action())
    if pause is some(time) {
      for _ in 0..3 { referee.pause(time) }
    }
  }

  referee.act(:set_mains(0, none))
  referee.wait(300)
  expect referee.drops == 1
}

test "the battery lasts however late each owner takes the longest time that's accepted" (
  racks: [Terms; 3],
  rounds: [(Rack, CalmStep?, Pause?); 6],
) {
  var referee = referee_for(racks)
  referee.act(:set_mains(0, none))
  for (rack, step, pause) in rounds {
    if pause is some(time) { referee.pause(time) }
    if step is some(calm) { referee.act(Step.calm(calm).action()) }

    var shutdown = 0
    for jump in [128, 64, 32, 16, 8, 4, 2, 1] {
      referee.act(:set_shutdown(rack.group_name(), shutdown + jump))
      if referee.demands.get(rack.name)?.shutdown == shutdown + jump { shutdown += jump }
    }
  }

  referee.act(:set_mains(0, none))
  referee.wait(300)
  expect referee.drops == 0
}

// A request that's refused changes nothing.
fn after(ups: Unit, action: Action) -> Unit {
  var draft = copy ups
  _ = draft.apply(action) catch _ { return ups }
  draft
}

// Left alone, which groups get their planned cuts, and which does a trip drop?
fn fates(take ups: Unit) -> (Set<Text>, Set<Text>) {
  var cut = Set<Text>(), tripped = Set<Text>()
  for _ in 0..=3 * 40 + 60 {
    for event in ups.tick() {
      if event is :group(name, :cut) { cut.add(name) }
      if event is :group(name, :dropped(:overload)) { tripped.add(name) }
    }
  }

  (cut, tripped)
}

test "no NOTICE that's accepted lets a trip drop a group that would have been cut" (
  racks: [Terms; 3],
  excess: SmallLoad,
  rounds: [(Step?, Rack, Brief); 5],
) {
  // The battery is large, so that a lack of charge doesn't hide a trip.
  var ups = Unit(1500, 500)
  for action in registrations(racks) { _ = ups.apply(action) }
  _ = ups.apply(:set_mains(0, none))
  _ = ups.apply(:overload(1501 - ups.load() + excess, none))

  for (step, rack, drawn) in rounds {
    if step is some(other) { ups = after(ups, other.action()) }
    (cut_without, _) = fates(ups)
    for shutdown in [ShutdownTime(60), drawn] {
      (_, tripped) = fates(after(ups, :set_shutdown(rack.group_name(), shutdown)))
      expect not tripped.has_any(cut_without)
    }

    ups = after(ups, :set_shutdown(rack.group_name(), drawn))
    for _ in 0..12 { _ = ups.tick() }
  }
}

test "a failure in any second of a shutdown drops only the groups whose cuts weren't due" (
  racks: [Terms; 3],
) {
  var referee = referee_with_base_load(racks)
  referee.act(:set_mains(0, none))
  while referee.owed_a_cut.is_empty() { referee.wait(1) }

  while not referee.powered.is_empty() {
    var failing = copy referee
    failing.act(:overload(100_000, 1))
    failing.wait(1)
    expect failing.powered.is_empty()
    referee.wait(1)
  }
}

test "the unit commits at the last second that leaves a twentieth of the battery" (
  racks: [Terms; 3],
) {
  var referee = referee_with_base_load(racks)
  demands = referee.demands.values()
  spare = 72_000 - 3600 - joules_to_shut_down(demands)
  last_second = spare / demands.sum(demand => Int(demand.watts))

  referee.act(:set_mains(0, none))
  referee.wait(last_second - 1)
  expect referee.warnings.is_empty()
  referee.wait(1)
  expect not referee.warnings.is_empty()
}

test "a drill warns and cuts just as an outage does, starting a second after it's asked for" (
  racks: [Terms; 3],
  is_on_battery: Bool,
) {
  var outage = referee_with_base_load(racks)
  var drill = copy outage
  outage.act(:set_mains(0, none))
  if is_on_battery { drill.act(:set_mains(0, none)) }
  while outage.owed_a_cut.is_empty() { outage.wait(1) }

  drill.wait(outage.ups.now() - 1)
  drill.act(:drill)
  expect drill.warnings.is_empty()
  drill.wait(1)
  while not outage.powered.is_empty() {
    expect drill.warnings == outage.warnings and drill.powered == outage.powered
    outage.wait(1)
    drill.wait(1)
  }

  expect drill.off_since == outage.off_since
}
