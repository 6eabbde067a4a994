// Why a request was refused. A refused request changes nothing.

pub table Refusal  | explanation: Str {
  unknown_command  | "that isn't a command"
  bad_arguments    | "an argument is missing, extra or out of range"
  fell_behind      | "events were lost, so connect again"
  displaced        | "too many watchers only listen, so connect again"
  out_of_tolerance | "the mains is out of tolerance"
  overloaded       | "the load is more than the unit's rating"
  no_such_group    | "no group has that name"
  name_taken       | "that group is registered on other terms"
  too_many_groups  | "every outlet group is in use"
  over_rating      | "the groups would draw more than the unit's rating"
  already_drawn    | "the battery has already given more than that"
  committed        | "that group has to finish its shutdown"
  over_capacity    | "even a new battery couldn't cover the groups' shutdown"
  under_way        | "a shutdown is already under way"
  too_late         | "the committed shutdown leaves that group less notice than that"
  low_charge       | "the charge wouldn't last through so long a shutdown"
  no_power         | "no group has power"
  no_such_report   | "no report with that number is kept"
  not_warned       | "that group hasn't been warned in the latest report"
  other_warning    | "the latest report warned that group at another time"
}

// The word that follows `ERR`.
pub fn Refusal.word(self) -> Text {
  match self {
    :under_way | :too_late => "committed"
    :other_warning => "not_warned"
    else => @name
  }
}
