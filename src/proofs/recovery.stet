// Why power comes back after a shutdown. This covers a whole stretch of time, where the claims on
// `tick` are about one second. The server never calls it.
part of unit

// Leaves the unit alone for an hour, or until 10 seconds after the committed shutdown ends if
// that's later.
fn Unit.wait_for_full_charge(edit self) {
  proved require @is_mains_in_range() and @extra_watts() == 0
  claim @is_mains_in_range() and @extra_watts() == 0
  claim @battery.drawn == 0 and @outlets.is_rested_by(@now()) and @keeps_nobody_waiting()
  claim if (old self).can_hold_enough() { @can_hold_enough() }
  claim if (old self).has_room_for_returning() { @has_room_for_returning() }

  ends_at = @outlets.committed?.end() else @now()
  charged_at = @now() + 3600
  loop {
    invariant @is_mains_in_range() and @extra_watts() == 0
    invariant @battery.drawn <= max(charged_at - @now(), 0) * @battery.nameplate
    invariant @outlets.is_rested_by(ends_at + 10)
    decreases max(ends_at + 10, charged_at) - @now()

    _ = @tick()
    if @now() >= max(ends_at + 10, charged_at) { break }
  }
}

// From any state, if the mains stays good with no overload and the battery isn't weak, every group
// is on within an hour, or 10 seconds after the committed shutdown ends if that's later.
pub fn power_comes_back(take ups: Unit) -> Bool {
  proved require ups.is_mains_in_range() and ups.extra_watts() == 0 and ups.can_hold_enough()
  claim result

  ups.wait_for_full_charge()
  proof nobody_is_left_off(ups, 0)
  ups.outlets.groups.all(group => group.power is :on)
}

proof fn nobody_is_left_off(ups: Unit, from: Int) {
  spec groups = ups.outlets.groups

  require 0 <= from <= groups.size
  require ups.is_mains_in_range() and ups.extra_watts() == 0 and ups.can_hold_enough()
  require ups.battery.drawn == 0 and ups.outlets.is_rested_by(ups.now())
  require ups.keeps_nobody_waiting()

  claim every index in from..groups.size { groups[index].power is :on }

  decreases groups.size - from

  if from < groups.size {
    nobody_is_left_off(ups, from + 1)
    costs.powered_need_no_more_than_all(with_power(groups, from), 0)
    prove demands_of(with_power(groups, from)) == demands_of(groups)
  }
}

// The same goes for every group that has had power, if a full charge would cover those alone. It
// doesn't matter what else is registered, or how weak that makes the battery.
pub fn newcomers_keep_nobody_off(take ups: Unit) -> Bool {
  proved require ups.is_mains_in_range() and ups.extra_watts() == 0 and ups.has_room_for_returning()
  claim result

  ups.wait_for_full_charge()
  proof if ups.can_hold_enough() {
    nobody_is_left_off(ups, 0)
  } else {
    only_newcomers_are_left_off(ups, 0)
  }

  ups.outlets.groups.all(group => group.power is :on | :never_on)
}

proof fn only_newcomers_are_left_off(ups: Unit, from: Int) {
  spec groups = ups.outlets.groups

  require 0 <= from <= groups.size and not ups.can_hold_enough()
  require ups.is_mains_in_range() and ups.extra_watts() == 0 and ups.has_room_for_returning()
  require ups.battery.drawn == 0 and ups.outlets.is_rested_by(ups.now())
  require ups.keeps_nobody_waiting()

  claim every index in from..groups.size { groups[index].power is :on | :never_on }

  decreases groups.size - from

  if from < groups.size {
    only_newcomers_are_left_off(ups, from + 1)
    if groups[from].power is :off(_) {
      costs.fewer_powered_need_no_more(with_power(groups, from), all_back(groups), 0)
    }
  }
}

// A newcomer comes on only when there's room for everyone, or when all the others are back.
proof fn newcomers_leave_room(before: [Group], after: [Group], now: Int, room: Int) {
  require is_in_stage_order(before) and only_restores(before, after, now)
  require have_newcomers_waited(before, after, room) and has_room_for_returning(before, room)
  require after == before or joules_needed(powered(after), 0) <= room
  claim has_room_for_returning(after, room)

  if joules_needed(demands_of(after), 0) <= room {
    costs.powered_need_no_more_than_all(all_back(after), 0)
    prove demands_of(all_back(after)) == demands_of(after)
  } else if any index, was in before { was.power is :never_on and after[index] != was } {
    prove all_back(without_newcomers(before, after)) == all_back(before)
    all_have_come_back(without_newcomers(before, after), room, 0)
    costs.fewer_powered_need_no_more(all_back(after), after, 0)
  }
}

proof fn all_have_come_back(groups: [Group], room: Int, from: Int) {
  require 0 <= from <= groups.size and is_in_stage_order(groups)
  require has_room_for_returning(groups, room) and not is_anyone_due_back(groups, room)
  claim every index in from..groups.size { groups[index].power is not :off(_) }

  decreases groups.size - from

  if from < groups.size {
    all_have_come_back(groups, room, from + 1)
    if groups[from].power is :off(_) {
      costs.fewer_powered_need_no_more(with_power(groups, from), all_back(groups), 0)
    }
  }
}

proof fn the_same_are_returning(before: [Group], after: [Group], now: Int, events: [Event]) {
  require are_fair_steps(before, after, now, events)
  claim all_back(after) == all_back(before)
}
