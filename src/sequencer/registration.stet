// Adds and removes groups, and changes their terms.
part of sequencer

const max_groups = 64

// A new group starts off. Registering again on the same terms does nothing.
pub fn Sequencer.register(edit self, name: Name, demand: Demand) {
  claim @needs_no_more_than(old self)

  if @groups.first_where(group => group.name == name) is some(existing) {
    if existing.demand != demand { fail Refusal.name_taken }
    return
  }

  if @groups.size >= max_groups { fail Refusal.too_many_groups }
  position = @groups.find_where(group => group.demand.stage > demand.stage) else @groups.size
  @groups.insert(position, Group { name, demand, power: :never_on })
  proof a_newcomer_needs_nothing(old self, self, position)
}

pub fn Sequencer.set_load(edit self, name: Name, watts: Watts) {
  claim if load_of(@groups) <= load_of(old @groups) { @needs_no_more_than(old self) }

  index = @index_of(name)
  @groups[index].demand.watts = watts
  prove if load_of(@groups) <= load_of(old @groups) { @needs_no_more_than(old self) } by {
    needs_no_more(old self, self, 1, 1)
  }
}

// A committed cut never moves, so the new time has to fit ahead of it, and behind the cuts of the
// lower stages.
pub fn Sequencer.set_shutdown(edit self, name: Name, shutdown: ShutdownTime) {
  spec own = (old @groups).find_where(group => group.name == name)

  claim @now == old @now and @committed == old @committed
  claim if fails { self == old self }
  claim if succeeds {
    own is some(at) and @groups.size == old @groups.size and every index, was in old @groups {
      @groups[index]
        == if index == at {
          Group { ..was, demand: Demand { ..was.demand, shutdown } }
        } else {
          was
        }
    }
  }

  // It's refused only in a committed shutdown, if the time wouldn't fit between the group's warning
  // and its cut, or would have it warned before a lower stage is cut.
  claim if own is some(at) {
    was = (old @groups)[at]
    fails
      == (@committed is some(timetable) and match was.power {
        :on => @now + 1 + shutdown > timetable.cut_at(was.demand.stage)
          or not follows_lower_cuts(old @groups, timetable, was.demand.stage, shutdown)
        :warned(warned_at, cut_at) => warned_at + shutdown > cut_at
        :never_on | :off(_) => false
      })
  }

  index = @index_of(name)
  group = @groups[index]
  if @committed is some(timetable) {
    stage = group.demand.stage
    most = group.most_notice(@earliest_warning(timetable, stage), timetable.cut_at(stage))
    if most is some(seconds) and shutdown > seconds { fail Refusal.notice_wont_fit }
  }

  @groups[index].demand.shutdown = shutdown
}

// No warning comes before the next second, or while a lower stage has power.
fn Sequencer.earliest_warning(self, timetable: Plan, stage: Stage) -> Int {
  lower = @groups.last_where(group => group.has_power() and group.demand.stage < stage)
    else return @now + 1
  timetable.cut_at(lower.demand.stage)
}

pub fn Sequencer.remove(edit self, name: Name, edit events: List<Event>) {
  claim @needs_no_more_than(old self)

  // No group gets out of a committed shutdown.
  claim if @committed is not none {
    every group in old @groups {
      if group.has_power() { @groups.has(group) }
    }
  }

  index = @index_of(name)
  if @committed is not none and @groups[index].has_power() { fail Refusal.awaiting_cut }
  _ = @groups.remove(index)
  events.push(:group(name, :removed))
}
