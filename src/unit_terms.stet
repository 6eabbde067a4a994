// The terms that the unit's claims use. None of this runs.
part of unit

// It doesn't call `has_good_mains`, so that a slip there can't change the claims too.
spec fn Unit.is_mains_in_range(self) -> Bool { 207 <= @volts() <= 253 }

spec fn Unit.has_taken_in(self, action: Action) -> Bool {
  groups = @outlets.groups
  match action {
    :register(name, demand) => any group in groups { group.name == name and group.demand == demand }
    :set_load(name, watts) => any group in groups {
      group.name == name and group.demand.watts == watts
    }
    :set_shutdown(name, shutdown) => any group in groups {
      group.name == name and group.demand.shutdown == shutdown
    }
    :set_mains(volts, _) => @volts() == volts
    :overload(watts, _) => @extra_watts() == watts
    else => true
  }
}

spec fn Unit.is_nearing_trip(self) -> Bool { not @is_mains_in_range() and @load() > @rated_watts }

// There's no mains, and the battery can't supply another second or an overload has lasted a minute.
spec fn Unit.is_giving_out(self) -> Bool {
  not @is_mains_in_range()
    and (@battery.drawn + @load() > @battery.capacity()
      or (@load() > @rated_watts and @strained_seconds >= 60))
}

spec fn Unit.estimate_error(self) -> Int { (@gauge.capacity - @battery.capacity()).abs() }

// The discharge has just reached three quarters of the real capacity, or all of it.
spec fn Unit.has_gone_deep(self, drawn_before: Int) -> Bool {
  4 * drawn_before < 3 * @battery.capacity() <= 4 * @battery.drawn
    or drawn_before < @battery.capacity() <= @battery.drawn
}

// ## Affording a shutdown

// By the unit's estimate, the charge covers a shutdown of these groups and leaves a twentieth.
spec fn Unit.can_afford(self, demands: [Demand]) -> Bool {
  max(@gauge.capacity - @battery.drawn, 0)
    >= @gauge.capacity / 20 + joules_needed(demands, @extra_watts())
}

// Each group that has power had it before, or else it has come on in its turn, with good mains, no
// shutdown under way and the charge for another.
spec fn Unit.has_restored_safely(self, before: [Group]) -> Bool {
  groups = @outlets.groups
  every group in groups {
    if group.has_power() and not any was in before { was.name == group.name and was.has_power() } {
      is_newcomer = not any was in before { was.name == group.name and was.power is :off(_) }
      @is_mains_in_range()
        and @outlets.committed is none
        and @can_afford(powered(groups))
        and has_turn(groups, group.demand.stage, is_newcomer, @room())
    }
  }
}

// What a full charge could spend on a shutdown.
spec fn Unit.room(self) -> Int { @gauge.capacity - @gauge.capacity / 20 }

// A full charge would cover a shutdown of every group.
spec fn Unit.can_hold_enough(self) -> Bool {
  joules_needed(demands_of(@outlets.groups), 0) <= @room()
}

// Or at least of every group that has ever had power.
spec fn Unit.has_room_for_returning(self) -> Bool {
  has_room_for_returning(@outlets.groups, @room())
}

// With good mains and no shutdown under way, only a lack of charge keeps a group from its turn.
spec fn Unit.keeps_nobody_waiting(self) -> Bool {
  if not @is_mains_in_range() or @outlets.committed is not none { return true }
  groups = @outlets.groups
  every index, group in groups {
    if is_rested(group, @now())
        and has_turn(groups, group.demand.stage, group.power is :never_on, @room()) {
      not @can_afford(powered(with_power(groups, index)))
    }
  }
}

// ## Lasting until the cuts

// The unit doesn't overrate its battery, and the real charge would finish a shutdown that was
// hurried now.
spec fn Unit.could_finish(self) -> Bool { @could_finish_after(0) }

// The same, with the charge for one more second before the unit decides.
spec fn Unit.will_last(self) -> Bool { @could_finish_after(1) }

spec fn Unit.could_finish_after(self, delay: Int) -> Bool {
  @gauge.capacity <= @battery.capacity()
    and (not @outlets.is_live()
      or @battery.drawn + @outlets.joules_to_finish(@extra_watts(), delay) <= @battery.capacity())
}

// The action raises a load, or changes the battery behind the unit's back.
spec fn Unit.is_surprised_by(self, action: Action) -> Bool {
  match action {
    :overload(watts, _) => watts > @extra_watts()
    :set_load(name, watts) => any group in @outlets.groups {
      group.name == name and watts > group.demand.watts
    }
    :set_health(_) => true
    else => false
  }
}
