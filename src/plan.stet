// The timetable of a shutdown, which says when each stage is cut.
import ./costs { hurried_cut, seconds_until_cut, stage_seconds }
import ./group { Demand, Group, Stage, last_stage }

// `cuts[0]` is when the shutdown starts.
pub type Plan { cuts: [Int; last_stage + 1] }
  // No stage is cut ahead of a lower one.
  claim every stage in 1..=last_stage { @cuts[stage - 1] <= @cuts[stage] }

pub fn Plan.cut_at(self, stage: Stage) -> Int { @cuts[stage] }

pub fn Plan.end(self) -> Int { @cut_at(last_stage) }

// Each stage begins once the one before it is cut, and lasts as long as its slowest group needs.
pub fn in_turn(demands: [Demand], start: Int) -> Plan {
  // The first claim of `Outlook.can_wait` rests on this one, which also uses none of `costs`.
  claim every demand in demands { start + demand.shutdown <= result.cut_at(demand.stage) }

  claim every stage: Stage {
    result.cut_at(stage) == start + seconds_until_cut(demands, stage)
  }

  slowest = slowest_by_stage(demands)
  var cuts = [start; last_stage + 1]
  for stage in 1..=last_stage {
    invariant every done in 0..stage { cuts[done] == start + seconds_until_cut(demands, done) }

    cuts[stage] = cuts[stage - 1] + slowest[stage]
  }

  Plan { cuts }
}

// The earliest cuts that keep the order and every warning, if the other groups are warned now.
pub fn hurried(groups: [Group], now: Int) -> Plan {
  claim every stage: Stage { result.cut_at(stage) == hurried_cut(groups, stage, now) }

  var cuts = [now; last_stage + 1]
  for group in groups {
    due = match group.power {
      :on => now + group.demand.shutdown
      :warned(_, cut_at) => cut_at
      :never_on | :off(_) => continue
    }

    for stage in group.demand.stage..=last_stage { cuts[stage] = max(cuts[stage], due) }
  }

  Plan { cuts }
}

fn slowest_by_stage(demands: [Demand]) -> [Size; last_stage + 1] {
  claim every demand in demands { demand.shutdown <= result[demand.stage] }
  claim every stage in 1..=last_stage { result[stage] == stage_seconds(demands, stage) }

  var slowest: [Size; last_stage + 1] = [0; last_stage + 1]
  for demand in demands {
    slowest[demand.stage] = max(slowest[demand.stage], demand.shutdown)
  }

  slowest
}

// The joules that the groups will draw from now until their cuts.
pub fn Plan.energy(self, demands: [Demand], now: Int) -> Int {
  demands.sum(demand => demand.watts * (@cut_at(demand.stage) - now))
}

// The watts of the groups that still have power after that time.
pub fn Plan.load_after(self, demands: [Demand], time: Int) -> Int {
  demands.sum(demand => if @cut_at(demand.stage) > time { Int(demand.watts) } else { 0 })
}

test "a hurried shutdown keeps a warning that's longer than its group needs" {
  groups = [
    Group {
      name: "web",
      demand: Demand { watts: 1, shutdown: 5, stage: 1 },
      power: :warned(1, 31),
    },
    Group { name: "db", demand: Demand { watts: 1, shutdown: 10, stage: 2 }, power: :on },
    Group { name: "new", demand: Demand { watts: 1, shutdown: 99, stage: 2 }, power: :never_on },
    Group { name: "nas", demand: Demand { watts: 1, shutdown: 40, stage: 3 }, power: :on },
  ]
  timetable = hurried(groups, 3)
  expect (timetable.cut_at(1), timetable.cut_at(2), timetable.end()) == (31, 31, 43)
}
