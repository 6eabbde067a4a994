// The lines that the server sends, without their line endings.
import ./battery { Joules }
import ./event { Event }
import ./group { Group }
import ./journal { Entry }
import ./refusal { Refusal }
import ./report { Report, Row }
import ./unit { Unit }

pub fn refused(reason: Refusal) -> Text { "ERR {reason.word} {reason.explanation}" }

pub fn status(ups: Unit) -> Text {
  fields: List<Text> = [
    "time={ups.now()}",
    "source={ups.source().name}",
    "volts={ups.volts()}",
    "load={ups.load()}",
    "overload={ups.extra_watts()}",
    "rated={ups.rated_watts}",
    "charge={ups.estimated_charge() * 100 / ups.gauge.capacity}",
    promise_fields(ups.gauge.capacity, ups.runtime()),
    "battery={if ups.is_battery_weak() { "weak" } else { "ok" }}",
    "committed={ups.outlets.committed is not none}",
  ]
  "OK {fields.join(" ")}"
}

fn promise_fields(capacity: Joules, runtime: Int?) -> Text {
  "capacity_wh={capacity / battery.joules_per_watt_hour} runtime={or_none(runtime)}"
}

fn or_none(seconds: Int?) -> Text {
  if seconds is some(known) { "{known}" } else { "none" }
}

pub fn one_group(group: Group) -> Text { "OK {group_fields(group)}" }

pub fn all_groups(groups: [Group]) -> Text {
  var reply = "OK groups={groups.size}"
  for group in groups { reply.add("\nGROUP {group_fields(group)}") }
  reply
}

fn group_fields(group: Group) -> Text {
  Group { name, demand, power } = group
  state: Text = match power {
    :on => "on"
    :warned(at, cut_at) => "warned warned_at={at} cut_at={cut_at}"
    :never_on | :off(_) => "off"
  }

  "name={name} watts={demand.watts} shutdown={demand.shutdown} stage={demand.stage} state={state}"
}

pub fn whole_report(shown: Report) -> Text {
  var reply = "OK report={shown.number} cause={shown.cause.name} began={shown.began} "
    + "result={shown.outcome().word} groups={shown.rows.size}"
  for row in shown.rows { reply.add("\nRESULT {row_fields(row)}") }
  reply
}

fn row_fields(row: Row) -> Text {
  "name={row.name} shutdown={row.shutdown} warned_at={or_none(row.warned_at)} "
    + "off_at={or_none(row.off_at)} took={or_none(row.took)} verdict={row.verdict.name}"
}

pub fn event_line(entry: Entry) -> Text { "EVENT {entry.time} {describe(entry.event)}" }

fn describe(event: Event) -> Text {
  match event {
    :transferred(source) => "SOURCE {source.name}"
    :bypass_refused => "BYPASS refused"
    :battery_weak => "BATTERY weak"
    :battery_ok => "BATTERY ok"
    :committed(_, ends_at) => "COMMITTED ends_at={ends_at}"
    :hurried(ends_at) => "HURRIED ends_at={ends_at}"
    :revised(capacity, runtime) => "REVISED {promise_fields(capacity, runtime)}"
    :group(name, :powered) => "ON {name}"
    :group(name, :warned(cut_at)) => "WARN {name} cut_at={cut_at}"
    :group(name, :done(took, verdict)) => "DONE {name} took={took} verdict={verdict.name}"
    :group(name, :cut) => "CUT {name}"
    :group(name, :dropped(failure)) => "DROPPED {name} reason={failure.name}"
    :group(name, :removed) => "REMOVED {name}"
  }
}
