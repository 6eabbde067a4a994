// Parses a line into a request. Every number's range is checked here.
import ./mains { Volts }
import ./refusal { Refusal }
import ./unit { Action }

pub type Request = act(Action) | status | quit

pub fn parse(line: [u8]) -> Request {
  text = line.utf8() else fail Refusal.unknown_command
  words = text.words().list()
  verb = words.first() else fail Refusal.unknown_command
  parse_arguments(verb.upper_ascii(), words[1..]) else fail Refusal.bad_arguments
}

// Returns none if the arguments don't suit the verb.
fn parse_arguments(verb: Str, arguments: [Str]) -> Request? {
  match verb {
    "MAINS" => {
      [volts] = arguments else return none
      :act(:set_mains(try Volts.of(try number(volts))))
    }
    "SAG" => without(arguments, :act(:set_mains(mains.sag_volts)))
    "OUTAGE" => without(arguments, :act(:set_mains(0)))
    "BYPASS" => {
      [position] = arguments else return none
      match position.upper_ascii() {
        "ON" => :act(:enter_bypass)
        "OFF" => :act(:leave_bypass)
        else => none
      }
    }
    "STATUS" => without(arguments, :status)
    "QUIT" => without(arguments, :quit)
    else => fail Refusal.unknown_command
  }
}

fn without(arguments: [Str], take request: Request) -> Request? {
  if arguments.is_empty() { request } else { none }
}

fn number(word: Str) -> Int? { word.parse_digits(10) }
