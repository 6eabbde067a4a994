// Parses a line into a request. Every number's range is checked here.
import ./battery { Health }
import ./fault { Span }
import ./group { Demand, Name, ShutdownTime, Stage, Watts }
import ./mains { Volts }
import ./refusal { Refusal }
import ./state { Speed }
import ./unit { Action }

pub type Request =
  | act(Action)
  | done(Name, warned_at: Int?)
  | advance(Span)
  | set_speed(Speed)
  | watch(Name?)
  | status
  | show_group(Name)
  | list_groups
  | show_report(Int?)
  | quit

pub fn parse(line: [u8]) -> Request {
  text = line.utf8() else fail Refusal.unknown_command
  words = text.words().list()
  verb = words.first() else fail Refusal.unknown_command
  parse_arguments(verb.upper_ascii(), words[1..]) else fail Refusal.bad_arguments
}

// Returns none if the arguments don't suit the verb.
fn parse_arguments(verb: Str, arguments: [Str]) -> Request? {
  match verb {
    "REGISTER" => {
      [name, watts, shutdown, stage] = arguments else return none
      demand = Demand {
        watts: try Watts.of(try number(watts)),
        shutdown: try ShutdownTime.of(try number(shutdown)),
        stage: try Stage.of(try number(stage)),
      }

      :act(:register(try Name.of(name), demand))
    }
    "LOAD" => {
      [name, watts] = arguments else return none
      :act(:set_load(try Name.of(name), try Watts.of(try number(watts))))
    }
    "NOTICE" => {
      [name, shutdown] = arguments else return none
      :act(:set_shutdown(try Name.of(name), try ShutdownTime.of(try number(shutdown))))
    }
    "REMOVE" => :act(:remove(try only_name(arguments)))
    "MAINS" => {
      volts = try Volts.of(try number(try arguments.first()))
      timed(arguments[1..], span => :set_mains(volts, span))
    }
    "SAG" => timed(arguments, span => :set_mains(mains.sag_volts, span))
    "OUTAGE" => timed(arguments, span => :set_mains(0, span))
    "OVERLOAD" => {
      watts = try Watts.of(try number(try arguments.first()))
      timed(arguments[1..], span => :overload(watts, span))
    }
    "BYPASS" => {
      [position] = arguments else return none
      match position.upper_ascii() {
        "ON" => :act(:enter_bypass)
        "OFF" => :act(:leave_bypass)
        else => none
      }
    }
    "HEALTH" => :act(:set_health(try Health.of(try only_number(arguments))))
    "REPLACE" => without(arguments, :act(:replace_battery))
    "DRILL" => without(arguments, :act(:drill))
    "DONE" => match arguments {
      [name] => :done(try Name.of(name), none)
      // A number that's too large to hold is just one more time at which nobody was warned.
      [name, time] => :done(try Name.of(name), try time.bytes.parse_size_clamped())
      else => none
    }
    "ADVANCE" => :advance(try Span.of(try only_number(arguments)))
    "SPEED" => :set_speed(try Speed.of(try only_number(arguments)))
    "WATCH" => if arguments.is_empty() { :watch(none) } else { :watch(try only_name(arguments)) }
    "GROUP" => :show_group(try only_name(arguments))
    "GROUPS" => without(arguments, :list_groups)
    "REPORT" => :show_report(if arguments.is_empty() { none } else { try only_number(arguments) })
    "STATUS" => without(arguments, :status)
    "QUIT" => without(arguments, :quit)
    else => fail Refusal.unknown_command
  }
}

// Reads the seconds that a fault lasts, which may be left out.
fn timed(arguments: [Str], action: fn(Span?) -> Action) -> Request? {
  if arguments.is_empty() { return :act(action(none)) }
  :act(action(try Span.of(try only_number(arguments))))
}

fn without(arguments: [Str], take request: Request) -> Request? {
  if arguments.is_empty() { request } else { none }
}

fn only_name(arguments: [Str]) -> Name? {
  [word] = arguments else return none
  Name.of(word)
}

fn only_number(arguments: [Str]) -> Int? {
  [word] = arguments else return none
  number(word)
}

fn number(word: Str) -> Int? { word.parse_digits(10) }

test "any line is parsed or refused" (verb_index: u8, words: List<Text>, numbers: List<Int>) {
  verbs = [
    "", "REGISTER a", "LOAD a", "NOTICE a", "REMOVE", "MAINS", "SAG", "OVERLOAD", "BYPASS",
    "ADVANCE", "DONE a",
  ]
  arguments = words + numbers.map(value => "{value}")
  _ = parse("{verbs[verb_index % verbs.size]} {arguments.join(" ")}") catch reason {
    expect reason is :unknown_command | :bad_arguments
  }
}

expect parse("ADVANCE 99999999999999999999") fails :bad_arguments
expect parse([0xff]) fails :unknown_command
