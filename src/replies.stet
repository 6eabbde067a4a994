// The lines that the server sends, without their line endings.
import ./event { Event }
import ./group { Group }
import ./journal { Entry }
import ./refusal { Refusal }
import ./unit { Unit }

pub fn refused(reason: Refusal) -> Text { "ERR {reason.name} {reason.explanation}" }

pub fn status(ups: Unit) -> Text {
  fields: List<Text> = [
    "time={ups.now()}",
    "source={ups.source().name}",
    "volts={ups.volts()}",
    "load={ups.outlets.load()}",
    "rated={ups.rated_watts}",
  ]
  "OK {fields.join(" ")}"
}

pub fn one_group(group: Group) -> Text { "OK {group_fields(group)}" }

pub fn all_groups(groups: [Group]) -> Text {
  var reply = "OK groups={groups.size}"
  for group in groups { reply.add("\nGROUP {group_fields(group)}") }
  reply
}

fn group_fields(group: Group) -> Text {
  Group { name, demand, power } = group
  state: Text = match power {
    :on => "on"
    :off(_) => "off"
  }

  "name={name} watts={demand.watts} shutdown={demand.shutdown} stage={demand.stage} state={state}"
}

pub fn event_line(entry: Entry) -> Text { "EVENT {entry.time} {describe(entry.event)}" }

fn describe(event: Event) -> Text {
  match event {
    :transferred(source) => "SOURCE {source.name}"
    :group(name, :powered) => "ON {name}"
    :group(name, :removed) => "REMOVED {name}"
  }
}
