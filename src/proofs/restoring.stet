// Why one pass over the groups finds all that can come on.
part of sequencer

proof fn the_uncovered_stay_so(groups: [Group], joining: Int, outlook: Outlook) {
  require 0 <= joining < groups.size
  claim every index in 0..groups.size {
    outlook.covers(powered(with_power(groups, index)))
      or not outlook.covers(powered(with_power(with_power(groups, joining), index)))
  } by {
    costs.fewer_powered_need_no_more(
      with_power(groups, index),
      with_power(with_power(groups, joining), index),
      outlook.extra_watts,
    )
  }
}
