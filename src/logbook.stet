// The latest reports. They're written from the unit's events, and the unit never reads them.
import shared_state { Queue, Visitor }
import ./event { Cause, Change, Event }
import ./group { Group, ShutdownTime }
import ./refusal { Refusal }
import ./report { Report }
import ./sequencer { Sequencer }

const max_reports = 100

pub type Logbook {
  reports: Queue<Report> = Queue(),
  pub readonly latest_number: Size = 0,  // This is 0 until there's a report.
}

pub fn Logbook.new() -> Logbook { Logbook {} }

pub fn Logbook.visit(edit self, edit visitor: Visitor) { @reports.visit(edit visitor) }

// With no number, this returns the latest.
pub fn Logbook.report(self, number: Int?) -> read Report {
  age = @latest_number - (number else @latest_number)
  @reports.get(@reports.size() - 1 - age) else fail Refusal.no_such_report
}

// Takes in all the events of one request or one second, which left the outlets as they are now.
pub fn Logbook.follow(edit self, events: [Event], outlets: Sequencer) {
  for event in events {
    if event is :committed(cause, _) {
      // A drill answers for every script, including those that it can't try.
      covered = outlets.groups.filter(group => cause is :drill or group.has_power())
      @begin(cause, outlets.now, covered)
    } else if event is :group(_, :dropped(_)) and not @is_awaiting_cuts() {
      @begin(:fault, outlets.now, outlets.groups.filter(group => was_dropped(group, events)))
    }

    if event is :group(name, change)
        and edit @reports.get_to_edit(@reports.size() - 1) is some(latest) {
      latest.note(name, change, outlets.now)
    }
  }
}

pub fn Logbook.set_shutdown(edit self, name: Str, shutdown: ShutdownTime) {
  edit latest = @reports.get_to_edit(@reports.size() - 1) else return
  latest.set_shutdown(name, shutdown)
}

// A script that has finished counts for the latest report alone.
pub fn Logbook.note_done(edit self, name: Str, named_warning: Int?, now: Int) -> Change? {
  edit latest = @reports.get_to_edit(@reports.size() - 1) else fail Refusal.not_warned
  latest.note_done(name, named_warning, now)
}

fn Logbook.is_awaiting_cuts(self) -> Bool {
  @reports.get(@reports.size() - 1) is some(latest) and latest.outcome() is :pending
}

fn was_dropped(group: Group, events: [Event]) -> Bool {
  events.any(event => event is :group(name, :dropped(_)) and name == group.name)
}

fn Logbook.begin(edit self, cause: Cause, now: Int, groups: [Group]) {
  @latest_number += 1
  @reports.push_back(Report(@latest_number, cause, now, groups))
  if @reports.size() > max_reports { @reports.pop_front() }
}
