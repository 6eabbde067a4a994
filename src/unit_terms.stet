// The terms that the unit's claims use. None of this runs.
part of unit

// It doesn't call `has_good_mains`, so that a slip there can't change the claims too.
spec fn Unit.is_mains_in_range(self) -> Bool { 207 <= @volts() <= 253 }

spec fn Unit.is_nearing_trip(self) -> Bool { not @is_mains_in_range() and @load() > @rated_watts }

// There's no mains, and the battery can't supply another second or an overload has lasted a minute.
spec fn Unit.is_giving_out(self) -> Bool {
  not @is_mains_in_range()
    and (@battery.drawn + @load() > @battery.capacity()
      or (@load() > @rated_watts and @strained_seconds >= 60))
}

spec fn Unit.estimate_error(self) -> Int { (@gauge.capacity - @battery.capacity()).abs() }

// The discharge has just reached three quarters of the real capacity, or all of it.
spec fn Unit.has_gone_deep(self, drawn_before: Int) -> Bool {
  4 * drawn_before < 3 * @battery.capacity() <= 4 * @battery.drawn
    or drawn_before < @battery.capacity() <= @battery.drawn
}

// ## Requests

// The other claims speak of the terms, the mains and the overload that the callers asked for.
spec fn Unit.has_taken_in(self, action: Action) -> Bool {
  groups = @outlets.groups
  match action {
    :register(name, demand) => any group in groups { group.name == name and group.demand == demand }
    :set_load(name, watts) => any group in groups {
      group.name == name and group.demand.watts == watts
    }
    :set_shutdown(name, shutdown) => any group in groups {
      group.name == name and group.demand.shutdown == shutdown
    }
    :set_mains(volts, _) => @volts() == volts
    :overload(watts, _) => @extra_watts() == watts
    else => true
  }
}

// A drill needs only a group with power and no shutdown under way, whatever the source.
spec fn Unit.may_drill(self) -> Bool { @outlets.committed is none and @outlets.is_live() }

spec fn Unit.has_begun_drill(self, before: Unit) -> Bool {
  @outlets.starts_next_second() and @outlets.groups == before.outlets.groups
}

// Unless the action removes a group, it doesn't change its stage, take away its power or its
// warning, or restart its 10 seconds off. A shutdown time changes only as its owner asks.
spec fn Unit.has_kept_groups(self, before: [Group], action: Action) -> Bool {
  every was in before {
    if action != :remove(was.name) {
      any group in @outlets.groups {
        group.name == was.name
          and (group.demand.shutdown == was.demand.shutdown
            or action == :set_shutdown(was.name, group.demand.shutdown))
          and group.demand.stage == was.demand.stage
          and (group.power == was.power or (not was.has_power() and group.power is :on))
      }
    }
  }
}

// ## Shutting down

// By the unit's estimate, the charge covers a shutdown of these groups and leaves a twentieth.
spec fn Unit.can_afford(self, demands: [Demand]) -> Bool {
  max(@gauge.capacity - @battery.drawn, 0)
    >= @gauge.capacity / 20 + joules_needed(demands, @extra_watts())
}

// By itself it commits only after a second without mains, for lack of charge or to beat a trip.
spec fn Unit.has_not_committed_early(self, before: Unit) -> Bool {
  if before.outlets.committed is not none or @outlets.committed is none { return true }
  not before.is_mains_in_range()
    and (not @can_afford(powered(@outlets.groups)) or @is_nearing_trip())
}

// While the mains stays bad, a shutdown isn't put off into the reserve.
spec fn Unit.is_not_late_to_commit(self) -> Bool {
  if @is_mains_in_range() or not @outlets.is_live() { return true }
  @outlets.committed is not none or @can_afford(powered(@outlets.groups))
}

// A group loses power only after its whole notice, unless the unit gives out.
spec fn Unit.has_cut_only_after_notice(self, before: Unit) -> Bool {
  @outlets.groups.size == before.outlets.groups.size and every index, was in before.outlets.groups {
    if was.has_power() and not @outlets.groups[index].has_power() {
      has_had_notice(was, @now()) or before.is_giving_out()
    }
  }
}

// ## Getting power back

// Each group that has power had it before, or else it has come on in its turn, with good mains, no
// shutdown under way and the charge for another.
spec fn Unit.has_restored_safely(self, before: [Group]) -> Bool {
  groups = @outlets.groups
  every group in groups {
    if group.has_power() and not any was in before { was.name == group.name and was.has_power() } {
      is_newcomer = not any was in before { was.name == group.name and was.power is :off(_) }
      @is_mains_in_range()
        and @outlets.committed is none
        and @can_afford(powered(groups))
        and has_turn(groups, group.demand.stage, is_newcomer, @room())
    }
  }
}

// What a full charge could spend on a shutdown.
spec fn Unit.room(self) -> Int { @gauge.capacity - @gauge.capacity / 20 }

// A full charge would cover a shutdown of every group.
spec fn Unit.can_hold_enough(self) -> Bool {
  joules_needed(demands_of(@outlets.groups), 0) <= @room()
}

// Or at least of every group that has ever had power.
spec fn Unit.has_room_for_returning(self) -> Bool {
  has_room_for_returning(@outlets.groups, @room())
}

// With good mains and no shutdown under way, only a lack of charge keeps a group from its turn.
spec fn Unit.keeps_nobody_waiting(self) -> Bool {
  if not @is_mains_in_range() or @outlets.committed is not none { return true }
  groups = @outlets.groups
  every index, group in groups {
    if is_rested(group, @now())
        and has_turn(groups, group.demand.stage, group.power is :never_on, @room()) {
      not @can_afford(powered(with_power(groups, index)))
    }
  }
}

// A second of good mains charges the battery, and puts off nobody's return to power.
spec fn Unit.has_recovered_for_a_second(self, before: Unit) -> Bool {
  @battery.drawn == max(before.battery.drawn - @battery.nameplate, 0)
    and @gauge == before.gauge
    and demands_of(@outlets.groups) == demands_of(before.outlets.groups)
    and (@has_room_for_returning() or not before.has_room_for_returning())
    and every time: Int {
      if before.outlets.is_rested_by(time) { @outlets.is_rested_by(time) }
    }
}

// ## Lasting until the cuts

// The unit doesn't overrate its battery, and the real charge would finish a shutdown that was
// hurried now.
spec fn Unit.could_finish(self) -> Bool { @could_finish_after(0) }

// The same, with the charge for one more second before the unit decides.
spec fn Unit.will_last(self) -> Bool { @could_finish_after(1) }

spec fn Unit.could_finish_after(self, delay: Int) -> Bool {
  @gauge.capacity <= @battery.capacity()
    and (not @outlets.is_live()
      or @battery.drawn + @outlets.joules_to_finish(@extra_watts(), delay) <= @battery.capacity())
}

// The action raises a load, or changes the battery behind the unit's back.
spec fn Unit.is_surprised_by(self, action: Action) -> Bool {
  match action {
    :overload(watts, _) => watts > @extra_watts()
    :set_load(name, watts) => any group in @outlets.groups {
      group.name == name and watts > group.demand.watts
    }
    :set_health(_) => true
    else => false
  }
}
