// Rule 3 over a whole stretch of time, where the claims on `tick` are about one second. The server
// never calls this.
part of unit

// From any state, if the mains stays good with no overload and the battery isn't weak, every group
// is on within an hour, or 10 seconds after the committed shutdown ends if that's later.
pub fn power_comes_back(take ups: Unit) -> Bool {
  proved require 207 <= ups.volts() <= 253 and ups.extra_watts() == 0 and ups.can_hold_enough()
  claim result

  ends_at = ups.outlets.committed?.end() else ups.now()
  charged_at = ups.now() + 3600
  loop {
    invariant 207 <= ups.volts() <= 253 and ups.extra_watts() == 0 and ups.can_hold_enough()
    invariant ups.battery.drawn <= max(charged_at - ups.now(), 0) * ups.battery.nameplate
    invariant ups.outlets.is_rested_by(ends_at + 10)
    decreases max(ends_at + 10, charged_at) - ups.now()

    _ = ups.tick()
    if ups.now() >= max(ends_at + 10, charged_at) { break }
  }

  proof nobody_is_left_off(ups, 0)
  ups.outlets.groups.all(group => group.power is :on)
}

proof fn nobody_is_left_off(ups: Unit, from: Int) {
  spec groups = ups.outlets.groups

  require 0 <= from <= groups.size
  require 207 <= ups.volts() <= 253 and ups.extra_watts() == 0 and ups.can_hold_enough()
  require ups.battery.drawn == 0 and ups.outlets.is_rested_by(ups.now())
  require ups.keeps_nobody_waiting()

  claim every index in from..groups.size { groups[index].power is :on }

  decreases groups.size - from

  if from < groups.size {
    nobody_is_left_off(ups, from + 1)
    costs.powered_need_no_more_than_all(with_power(groups, from), 0)
    prove demands_of(with_power(groups, from)) == demands_of(groups)
  }
}
