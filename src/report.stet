// How each group fared in one shutdown, or in a loss of power with none committed.
import ./event { Cause, Change }
import ./group { Group, Name, ShutdownTime }
import ./refusal { Refusal }

pub type Verdict = skipped | dropped | clean | late | silent | pending

pub table Outcome | word: Str {
  pending         | "pending"
  passed          | "pass"
  failed          | "fail"
}

// One group's line in a report.
pub type Row {
  pub readonly name: Name,
  pub readonly shutdown: ShutdownTime,
  pub readonly warned_at: Int? = none,
  pub readonly off_at: Int? = none,
  pub readonly took: Int? = none,
  pub readonly verdict: Verdict = :pending,
  was_removed: Bool = false,
}
  claim (@verdict is :pending | :skipped) == (@took is none and @off_at is none)
  claim if @verdict is :skipped { @warned_at is none }
  claim if @verdict is :clean { @took is some(seconds) and seconds < @shutdown }

fn Row.new(group: Group, verdict: Verdict) -> Row {
  proved require verdict is :pending | :skipped

  Row { name: group.name, shutdown: group.demand.shutdown, verdict }
}

spec fn Row.is_new_for(self, group: Group, verdict: Verdict) -> Bool {
  (@name, @shutdown, @verdict) == (group.name, group.demand.shutdown, verdict)
    and @warned_at is none
}

// A DONE now would be the group's first: after its warning, in time, and while it has power.
spec fn Row.would_be_in_time(self, now: Int) -> Bool {
  @warned_at is some(warned_at)
    and now - warned_at < @shutdown
    and @off_at is none
    and @took is none
    and not @was_removed
}

fn Row.is_awaiting_cut(self) -> Bool { @verdict is not :skipped and @off_at is none }

fn Row.note(edit self, change: Change, now: Int) {
  if @verdict is :skipped { return }
  if change is :removed { @was_removed = true }

  // Once the group has lost power, this shutdown is over for it.
  if @off_at is not none { return }
  match change {
    :warned(_) => @warned_at = now
    :cut | :dropped(_) => {
      @off_at = now
      if @took is none {
        @verdict = if change is :cut { :silent } else { :dropped }
      }
    }
    :powered | :done(_, _) | :removed => {}
  }
}

// Returns what to announce, or none for a repeat.
fn Row.note_done(edit self, named_warning: Int?, now: Int) -> Change? {
  warned_at = @warned_at else fail Refusal.not_warned
  if @was_removed { fail Refusal.not_warned }  // Its name now belongs to another group.
  if named_warning is some(time) and time != warned_at { fail Refusal.other_warning }
  if @took is not none { return none }

  took = now - warned_at
  @took = took
  @verdict = match @verdict {
    :dropped => :dropped
    :pending if took < @shutdown => :clean
    else => :late  // A group that has been cut has had its whole shutdown time.
  }

  :done(took, @verdict)
}

pub type Report {
  pub readonly number: Int,
  pub readonly cause: Cause,
  pub readonly began: Int,
  pub readonly rows: List<Row>,
}
  // A pass or a fail never changes.
  claim every pub method {
    if (old self).outcome() is not :pending { @outcome() == (old self).outcome() }
  }

  // Nor does the row of a group that was skipped.
  claim every pub method {
    @rows.size == old @rows.size and every index, was in old @rows {
      if was.verdict is :skipped { @rows[index] == was }
    }
  }

// A drill answers for every group that's registered, and skips those whose scripts it can't try.
pub fn Report.of_drill(number: Int, began: Int, registered: [Group]) -> Report {
  claim result.cause is :drill and result.rows.size == registered.size
  claim every index, group in registered {
    has_no_power = group.power is :never_on | :off(_)
    result.rows[index].is_new_for(group, if has_no_power { :skipped } else { :pending })
  }

  rows = registered.map(group => Row(group, if group.has_power() { :pending } else { :skipped }))
  Report { number, cause: :drill, began, rows }
}

// A fault's report covers just the groups whose power it takes.
pub fn Report.of_fault(number: Int, began: Int, affected: [Group]) -> Report {
  claim result.cause is :fault and result.rows.size == affected.size
  claim every index, group in affected { result.rows[index].is_new_for(group, :pending) }

  Report { number, cause: :fault, began, rows: affected.map(group => Row(group, :pending)) }
}

pub fn Report.outcome(self) -> Outcome {
  claim (result is :pending)
    == any row in @rows { row.off_at is none and row.verdict is not :skipped }
  claim (result is :passed)
    == every row in @rows { row.off_at is not none and row.verdict is :clean }

  if @rows.any(row => row.is_awaiting_cut()) { return :pending }
  if @rows.all(row => row.verdict is :clean) { :passed } else { :failed }
}

// Takes in what has just happened to a group, if the report covers it.
pub fn Report.note(edit self, name: Str, change: Change, now: Int) {
  // Nothing that the unit does makes a group clean, or stops it from being so.
  claim @rows.size == old @rows.size and every index, was in old @rows {
    (@rows[index].verdict is :clean) == (was.verdict is :clean)
  }

  edit row = @rows.first_where(row => row.name == name) else return
  row.note(change, now)
}

// A group is judged by the shutdown time that it had when it was warned.
pub fn Report.note_notice(edit self, name: Str, shutdown: ShutdownTime) {
  // No verdict changes, nor anything about a group that has been warned or has lost power.
  claim @rows.size == old @rows.size and every index, was in old @rows {
    @rows[index] == was
      or (was.name == name
        and was.warned_at is none
        and was.off_at is none
        and @rows[index] == Row { ..was, shutdown })
  }

  edit row = @rows.first_where(row => row.name == name) else return
  if row.verdict is :pending and row.warned_at is none { row.shutdown = shutdown }
}

// The group's script has finished, and may give the time of the warning that it answers. Returns
// what to announce, or none for a repeat.
pub fn Report.note_done(edit self, name: Str, named_warning: Int?, now: Int) -> Change? {
  spec own = (old @rows).find_where(row => row.name == name)
  spec is_for_this_report =
    named_warning is none or (own is some(at) and (old @rows)[at].warned_at == named_warning)

  // A DONE that names one warning never counts for another.
  claim if not is_for_this_report { fails and self == old self }

  // A group becomes clean exactly by its own DONE in time, and then stays so.
  claim @rows.size == old @rows.size and every index, was in old @rows {
    (@rows[index].verdict is :clean)
      == (was.verdict is :clean
        or (own == index and is_for_this_report and was.would_be_in_time(now)))
  }

  edit row = @rows.first_where(row => row.name == name) else fail Refusal.not_warned
  row.note_done(named_warning, now)
}
