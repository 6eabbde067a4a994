// The lines that the server sends, without their line endings.
import ./refusal { Refusal }
import ./unit { Unit }

pub fn refused(reason: Refusal) -> Text { "ERR {reason.name} {reason.explanation}" }

pub fn status(ups: Unit) -> Text {
  "OK time={ups.now()} source={ups.source().name} volts={ups.volts()}"
}
