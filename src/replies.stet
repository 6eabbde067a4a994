// The lines that the server sends, without their line endings.
import ./event { Event }
import ./journal { Entry }
import ./refusal { Refusal }
import ./unit { Unit }

pub fn refused(reason: Refusal) -> Text { "ERR {reason.name} {reason.explanation}" }

pub fn status(ups: Unit) -> Text {
  "OK time={ups.now()} source={ups.source().name} volts={ups.volts()}"
}

pub fn event_line(entry: Entry) -> Text { "EVENT {entry.time} {describe(entry.event)}" }

fn describe(event: Event) -> Text {
  match event {
    :transferred(source) => "SOURCE {source.name}"
  }
}
