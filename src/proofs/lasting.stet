// Two steps in the proof that a battery which will last goes on doing so.
part of unit

proof fn next_second_is_covered(ups: Unit) {
  claim if ups.will_last() and ups.outlets.is_live() {
    ups.battery.drawn + load_of(ups.outlets.groups) + ups.extra_watts() <= ups.battery.capacity()
  }
}

proof fn less_overload_lasts(before: Unit, after: Unit) {
  require after == Unit { ..before, mains_fault: after.mains_fault, overload: after.overload }
  require after.extra_watts() <= before.extra_watts()
  claim if before.could_finish() { after.could_finish() }
  claim if before.will_last() { after.will_last() }
}
