// Keeps the time, and switches the outlet groups. No other module can change a group. This file has
// its state and its readings, and each of its jobs is a part in sequencer/.
part sequencer/registration, sequencer/shutdowns, sequencer/restoring, sequencer/terms
part proofs/restoring, proofs/sequencer

import ./costs {
  demands_of, draw_of, hurried_cut, joules_needed, load_of, powered, seconds_until_cut,
}
import ./event { Event, Failure }
import ./group {
  Demand, Group, Name, Power, ShutdownTime, Stage, Watts, last_stage, min_off_seconds,
}
import ./outlook { Outlook }
import ./plan { Plan }
import ./promises {
  adds_no_loss, announces_each_loss, are_fair_steps, follows_lower_cuts, gives_no_spare_notice,
  has_had_notice, has_turn, have_newcomers_waited, is_anyone_due_back, is_in_stage_order, is_loss,
  is_next_in_line, is_on_schedule, is_real_loss, is_rested, is_warned_in_order, keeps_events,
  only_restores, only_warns, with_power, without_newcomers,
}
import ./refusal { Refusal }

pub type Sequencer {
  pub readonly now: Int = 0,
  pub readonly groups: List<Group> = [],
  pub readonly committed: Plan? = none,  // The shutdown that is under way.
}
  claim is_in_stage_order(@groups)
  claim every group in @groups { is_on_schedule(group, @committed, @now) }
  claim every group in @groups {
    if group.power is :on and @committed is some(timetable) {
      follows_lower_cuts(@groups, timetable, group.demand.stage, group.demand.shutdown)
    }
  }

  claim @committed is none or any group in @groups { group.has_power() }
  claim every group in @groups {
    if group.power is :off(ready_at) { ready_at <= @now + 10 }
  }

  // A committed shutdown is never put off, and ends only when every group is off.
  claim every pub method {
    if old @committed is some(before) {
      if @committed is some(after) { after.end() <= before.end() } else { not @is_live() }
    }
  }

pub fn Sequencer.new() -> Sequencer { Sequencer {} }

// ## Readings

fn Sequencer.index_of(self, name: Str) -> Size {
  @groups.find_where(group => group.name == name) else fail Refusal.no_such_group
}

pub fn Sequencer.group(self, name: Str) -> Group { @groups[@index_of(name)] }

pub fn Sequencer.is_live(self) -> Bool { @groups.any(group => group.has_power()) }

pub fn Sequencer.all_demands(self) -> List<Demand> { @groups.map(group => group.demand) }

fn live_demands(groups: [Group]) -> List<Demand> {
  claim result == powered(groups)

  groups.filter_map(group => if group.has_power() { group.demand } else { none })
}

pub fn Sequencer.load(self) -> Int {
  claim result == load_of(@groups)

  proof costs.powered_draw_the_load(@groups)
  live_demands(@groups).sum(demand => Int(demand.watts))
}

// The charge that would be left after one more second and then a hurried shutdown, which is the
// least that the groups can draw if each is to have its notice.
pub fn Sequencer.spare_charge(self, outlook: Outlook) -> Int {
  claim result == outlook.charge - @joules_to_finish(outlook.extra_watts, 1)

  timetable = plan.hurried(@groups, @now + 1)
  proof energy_over_groups(@groups, timetable, @now)
  proof sum_same(
    @groups,
    group => draw_of(group) * (timetable.cut_at(group.demand.stage) - @now),
    group => @joules_for(group, 1),
  )
  prove timetable.end() - @now == @seconds_to_finish(1)
  outlook.charge_after(timetable, live_demands(@groups), @now)
}
