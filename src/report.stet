// How each group fared in one shutdown, or in a loss of power with none committed.
import ./event { Cause, Change }
import ./group { Group, Name, ShutdownTime }
import ./refusal { Refusal }

pub type Verdict = dropped | clean | late | silent | pending

pub table Outcome | word: Str {
  pending         | "pending"
  passed          | "pass"
  failed          | "fail"
}

// One group's line in a report.
pub type Row {
  pub readonly name: Name,
  pub readonly shutdown: ShutdownTime,
  pub readonly warned_at: Int? = none,
  pub readonly off_at: Int? = none,
  pub readonly took: Int? = none,
  pub readonly verdict: Verdict = :pending,
  was_removed: Bool = false,
}

fn Row.note(edit self, change: Change, now: Int) {
  if change is :removed { @was_removed = true }

  // Once the group has lost power, this shutdown is over for it.
  if @off_at is not none { return }
  match change {
    :warned(_) => @warned_at = now
    :cut => @lose_power(now, :silent)
    :dropped(_) => @lose_power(now, :dropped)
    :powered | :done(_, _) | :removed => {}
  }
}

fn Row.lose_power(edit self, now: Int, verdict: Verdict) {
  @off_at = now
  if @took is none { @verdict = verdict }
}

// Returns what to announce, or none for a repeat.
fn Row.finish(edit self, now: Int) -> Change? {
  warned_at = @warned_at else fail Refusal.not_warned
  if @was_removed { fail Refusal.not_warned }  // Its name now belongs to another group.
  if @took is not none { return none }

  took = now - warned_at
  @took = took
  @verdict = match @verdict {
    :dropped => :dropped
    :pending if took < @shutdown => :clean
    else => :late  // A group that has been cut has had its whole shutdown time.
  }

  :done(took, @verdict)
}

pub type Report {
  pub readonly number: Int,
  pub readonly cause: Cause,
  pub readonly began: Int,
  pub readonly rows: List<Row>,
}

pub fn Report.new(number: Int, cause: Cause, began: Int, groups: [Group]) -> Report {
  rows = groups.map(group => Row { name: group.name, shutdown: group.demand.shutdown })
  Report { number, cause, began, rows }
}

pub fn Report.outcome(self) -> Outcome {
  if @rows.any(row => row.off_at is none) { return :pending }
  if @rows.all(row => row.verdict is :clean) { :passed } else { :failed }
}

// Takes in what has just happened to a group, if the report covers it.
pub fn Report.note(edit self, name: Str, change: Change, now: Int) {
  edit row = @rows.first_where(row => row.name == name) else return
  row.note(change, now)
}

// The group's script has finished. Returns what to announce, or none for a repeat.
pub fn Report.finish(edit self, name: Str, now: Int) -> Change? {
  edit row = @rows.first_where(row => row.name == name) else fail Refusal.not_warned
  row.finish(now)
}
