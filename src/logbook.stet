// The latest reports, which the unit never reads. They're written from three things: the unit's
// events, each NOTICE that it accepts, and each DONE.
import shared_state { Queue, Visitor }
import ./event { Change, Event }
import ./group { Group, ShutdownTime }
import ./refusal { Refusal }
import ./report { Report }
import ./sequencer { Sequencer }

const max_reports = 100

pub type Logbook {
  reports: Queue<Report> = Queue(),
  pub readonly latest_number: Size = 0,  // This is 0 until there's a report.
}

pub fn Logbook.new() -> Logbook { Logbook {} }

pub fn Logbook.visit(edit self, edit visitor: Visitor) { @reports.visit(edit visitor) }

// ## Finding a report

// With no number, this returns the latest.
pub fn Logbook.report(self, number: Int?) -> read Report {
  @find(number else @latest_number) else fail Refusal.no_such_report
}

fn Logbook.find(self, number: Int) -> read Report? { @reports.get(@position_of(number)) }

fn Logbook.latest(edit self) -> edit Report? { @reports.get_to_edit(@position_of(@latest_number)) }

// This is outside the queue if that report isn't kept.
fn Logbook.position_of(self, number: Int) -> Int {
  oldest_number = @latest_number - @reports.size() + 1
  number - oldest_number
}

// ## Writing the latest report

// Takes in all the events of one request or one second, which left the outlets as they are now.
pub fn Logbook.note_events(edit self, events: [Event], outlets: Sequencer) {
  for event in events {
    if @report_begun_by(event, events, outlets) is some(report) { @add(report) }
    if event is :group(name, change) and edit @latest() is some(latest) {
      latest.note(name, change, outlets.now)
    }
  }
}

// A NOTICE has no event of its own, since watchers aren't told of it.
pub fn Logbook.note_notice(edit self, name: Str, shutdown: ShutdownTime) {
  edit latest = @latest() else return
  latest.note_notice(name, shutdown)
}

// A script that has finished counts for the latest report alone.
pub fn Logbook.note_done(edit self, name: Str, named_warning: Int?, now: Int) -> Change? {
  edit latest = @latest() else fail Refusal.not_warned
  latest.note_done(name, named_warning, now)
}

// A report begins when a shutdown is committed, or when groups are dropped with none under way.
fn Logbook.report_begun_by(self, event: Event, events: [Event], outlets: Sequencer) -> Report? {
  number = @latest_number + 1
  match event {
    :committed(:drill, _) => Report.of_drill(number, outlets.now, outlets.groups)
    :committed(:fault, _) =>
      Report.of_fault(number, outlets.now, outlets.groups.filter(group => group.has_power()))
    :group(_, :dropped(_)) if not @is_awaiting_cuts() => Report.of_fault(
      number,
      outlets.now,
      outlets.groups.filter(group => was_dropped(group, events)),
    )
    else => none
  }
}

fn Logbook.is_awaiting_cuts(self) -> Bool {
  @find(@latest_number) is some(latest) and latest.outcome() is :pending
}

fn was_dropped(group: Group, events: [Event]) -> Bool {
  events.any(event => event is :group(name, :dropped(_)) and name == group.name)
}

fn Logbook.add(edit self, take report: Report) {
  @latest_number += 1
  @reports.push_back(report)
  if @reports.size() > max_reports { @reports.pop_front() }
}
