// Every `ERR` line that the server sends. A refused request changes nothing.

// A row is named for what went wrong. `word` is what follows `ERR`, and several rows may share one.
pub table Refusal  | word: Str          | explanation: Str {
  // The line isn't a request.
  unknown_command  | "unknown_command"  | "that isn't a command"
  bad_arguments    | "bad_arguments"    | "an argument is missing, extra or out of range"
  too_long         | "too_long"         | "the line is too long"

  // The server can't keep the connection.
  full             | "full"             | "the server has too many connections"
  fell_behind      | "fell_behind"      | "events were lost, so connect again"
  displaced        | "displaced"        | "too many watchers only listen, so connect again"

  // The groups
  no_such_group    | "no_such_group"    | "no group has that name"
  name_taken       | "name_taken"       | "that group is registered on other terms"
  too_many_groups  | "too_many_groups"  | "every outlet group is in use"
  over_rating      | "over_rating"      | "the groups would draw more than the unit's rating"
  over_capacity    | "over_capacity"    | "even a new battery couldn't cover the groups' shutdown"

  // The mains, the load and the battery
  out_of_tolerance | "out_of_tolerance" | "the mains is out of tolerance"
  overloaded       | "overloaded"       | "the load is more than the unit's rating"
  already_drawn    | "already_drawn"    | "the battery has already given more than that"
  low_charge       | "low_charge"       | "the charge wouldn't last through so long a shutdown"

  // Shutdowns
  no_power         | "no_power"         | "no group has power"
  under_way        | "committed"        | "a shutdown is already under way"
  awaiting_cut     | "committed"        | "that group has to finish its shutdown"
  notice_wont_fit  | "committed"        | "the committed shutdown leaves that group less notice than that"

  // Reports
  no_such_report   | "no_such_report"   | "no report with that number is kept"
  not_warned       | "not_warned"       | "that group hasn't been warned in the latest report"
  other_warning    | "not_warned"       | "the latest report warned that group at another time"
}
