// How each group fared in one shutdown, or in a loss of power with none committed.
import ./event { Cause, Change }
import ./group { Group, Name, ShutdownTime }

pub type Verdict = dropped | silent | pending

pub table Outcome | word: Str {
  pending         | "pending"
  failed          | "fail"
}

// One group's line in a report.
pub type Row {
  pub readonly name: Name,
  pub readonly shutdown: ShutdownTime,
  pub readonly warned_at: Int? = none,
  pub readonly off_at: Int? = none,
  pub readonly verdict: Verdict = :pending,
}

fn Row.note(edit self, change: Change, now: Int) {
  // What follows a loss of power belongs to another shutdown, or to another group of that name.
  if @off_at is not none { return }

  match change {
    :warned(_) => @warned_at = now
    :cut => @lose_power(now, :silent)
    :dropped(_) => @lose_power(now, :dropped)
    :powered | :removed => {}
  }
}

fn Row.lose_power(edit self, now: Int, verdict: Verdict) {
  @off_at = now
  @verdict = verdict
}

pub type Report {
  pub readonly number: Int,
  pub readonly cause: Cause,
  pub readonly began: Int,
  pub readonly rows: List<Row>,
}

pub fn Report.new(number: Int, cause: Cause, began: Int, groups: [Group]) -> Report {
  rows = groups.map(group => Row { name: group.name, shutdown: group.demand.shutdown })
  Report { number, cause, began, rows }
}

pub fn Report.outcome(self) -> Outcome {
  if @rows.any(row => row.off_at is none) { :pending } else { :failed }
}

// Takes in what has just happened to a group, if the report covers it.
pub fn Report.note(edit self, name: Str, change: Change, now: Int) {
  edit row = @rows.first_where(row => row.name == name) else return
  row.note(change, now)
}
