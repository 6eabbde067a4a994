// Switches groups on, in the order that README.md gives.
part of sequencer

// Switches on each group whose turn it is. `full` is the outlook on a full charge, with no fault.
pub fn Sequencer.restore(edit self, outlook: Outlook, full: Outlook, edit events: List<Event>) {
  spec room = full.charge - full.reserve

  require full.extra_watts == 0 and full.trip is none
  require outlook.charge <= full.charge and outlook.reserve == full.reserve
  claim @now == old @now and keeps_events(old events, events)
  claim adds_no_loss(old events, events)
  claim only_restores(old @groups, @groups, @now)

  // If any group came on, the charge covers a shutdown of all that have power.
  claim @groups == old @groups
    or (@committed is none and outlook.can_wait(live_demands(@groups), @now))
  claim @groups == old @groups or outlook.covers(powered(@groups))
  claim every index, was in old @groups {
    @groups[index] == was or has_turn(@groups, was.demand.stage, was.power is :never_on, room)
  }

  claim have_newcomers_waited(old @groups, @groups, room)
  claim demands_of(@groups) == demands_of(old @groups)
  claim every time: Int {
    if (old self).is_rested_by(time) { @is_rested_by(time) }
  }

  // Only a lack of charge keeps a group from its turn.
  claim every index, group in @groups {
    if @committed is none
        and outlook.trip is none
        and is_rested(group, @now)
        and has_turn(@groups, group.demand.stage, group.power is :never_on, room) {
      not outlook.covers(powered(with_power(@groups, index)))
    }
  }

  if @committed is not none { return }
  has_newcomer = @groups.any(group => group.power is :never_on)
  if not has_newcomer or full.can_wait(@all_demands(), @now) {
    return @switch_on(:everyone, outlook, edit events)
  }

  // The battery is weak, so the groups that have had power go first.
  if @is_anyone_due_back(full) {
    @switch_on(:returning, outlook, edit events)
    if @is_anyone_due_back(full) { return }
  }

  spec returned = @groups
  @switch_on(:newcomers, outlook, edit events)
  prove without_newcomers(old @groups, @groups) == returned
  proof newcomers_bring_nobody_back(returned, @groups, room)
  prove demands_of(@groups) == demands_of(old @groups) and not is_anyone_due_back(@groups, room)
}

// Whether that charge would bring back any of the groups that have had power.
fn Sequencer.is_anyone_due_back(edit self, full: Outlook) -> Bool {
  require full.extra_watts == 0 and full.trip is none
  claim self == old self
  claim result == is_anyone_due_back(@groups, full.charge - full.reserve)

  // It asks about a time by which every group has been off for long enough.
  var walk = Walk { round: :returning, left: @groups.size }
  walk.next_to_come_on(edit @groups, full, @now + min_off_seconds) is not none
}

// Switches groups on for as long as it's the turn of one that the charge covers.
fn Sequencer.switch_on(edit self, round: Round, outlook: Outlook, edit events: List<Event>) {
  require @committed is none
  claim @now == old @now and @committed is none and keeps_events(old events, events)
  claim adds_no_loss(old events, events)
  claim only_restores(old @groups, @groups, @now)
  claim @groups == old @groups or outlook.can_wait(live_demands(@groups), @now)
  claim @groups == old @groups or outlook.covers(powered(@groups))
  claim every index, was in old @groups { @groups[index] == was or round.gives_turn(@groups, was) }
  claim round.is_over(@groups, outlook, @now)

  var walk = Walk { round, left: @groups.size }
  while walk.next_to_come_on(edit @groups, outlook, @now) is some(index) {
    invariant walk.round == round and walk.is_sound(@groups, outlook, @now)
    invariant @groups == old @groups or outlook.can_wait(live_demands(@groups), @now)

    proof the_uncovered_stay_so(@groups, index, outlook)
    spec joined = with_power(@groups, index)
    @groups[index].power = :on
    prove @groups == joined
    events.push(:group(@groups[index].name, :powered))
  }
}

// One pass over the groups, from the last stage down.
type Walk {
  round: Round,
  left: Size,              // How many groups it has yet to look at.
  waiting_stage: Int = 0,  // The stage of any that it has had to leave off.
}

// Goes on to the next group that could come on at that time, with the charge for a shutdown of all
// that would then have power. One that has to wait holds back only the lower stages.
fn Walk.next_to_come_on(edit self, edit groups: List<Group>, outlook: Outlook, time: Int) -> Size? {
  proved require is_in_stage_order(groups) and @is_sound(groups, outlook, time)
  claim @round == old @round and groups == old groups
  claim if result is some(index) {
    index < groups.size
      and @round.gives_turn(groups, groups[index])
      and is_rested(groups[index], time)
      and outlook.can_wait(live_demands(with_power(groups, index)), time)
      and outlook.covers(powered(with_power(groups, index)))
      and @is_sound(with_power(groups, index), outlook, time)
  } else {
    @round.is_over(groups, outlook, time)
  }

  for index in reverse 0..@left {
    invariant Walk { ..self, left: index }.is_sound(groups, outlook, time)

    power = groups[index].power
    if not @round.waits_for(power) { continue }
    stage = groups[index].demand.stage
    if stage < @waiting_stage { return none }

    is_candidate = @round.offers(power) and power.is_ready(time)
    if is_candidate and would_cover(edit groups, index, outlook, time) {
      proof the_uncovered_stay_so(groups, index, outlook)
      @left = index
      return index
    }

    @waiting_stage = stage
  }

  none
}

// Whether the charge would cover a shutdown if that group had power too. It's switched on and back
// to ask, because this runs every second for each group that's waiting, and a loop that lists the
// demands with its own among them was measured to be slower.
fn would_cover(edit groups: List<Group>, index: Size, outlook: Outlook, time: Int) -> Bool {
  require index < groups.size
  claim groups == old groups

  power = groups[index].power
  groups[index].power = :on
  is_covered = outlook.can_wait(live_demands(groups), time)
  groups[index].power = power
  is_covered
}

// Which of the groups without power are offered it. A newcomer has never had any.
type Round = everyone | returning | newcomers

table Round.offers(self, power: Power) -> Bool {
  :everyone or :returning | :off(_)   => true
  :everyone or :newcomers | :never_on => true
  _                       | _         => false
}

// Whether such a group holds back the lower stages.
fn Round.waits_for(self, power: Power) -> Bool { power is :off(_) or @offers(power) }
