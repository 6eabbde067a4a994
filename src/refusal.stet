// Why a request was refused. A refused request changes nothing.

pub table Refusal  | explanation: Str {
  unknown_command  | "that isn't a command"
  bad_arguments    | "an argument is missing, extra or out of range"
  out_of_tolerance | "the mains is out of tolerance"
}
