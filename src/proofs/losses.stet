// Why the rest of a second changes nothing about the losses of power with which it began.
part of unit

proof fn losses_stand(
  start: Unit,
  ticked: Unit,
  settled: Unit,
  end: Unit,
  announced: [Event],
  events: [Event],
) {
  spec now = end.now()
  spec before = start.outlets.groups
  spec between = ticked.outlets.groups
  spec after = end.outlets.groups

  require are_fair_steps(before, between, now, announced)
  require only_restores(between, settled.outlets.groups, now)
  require only_warns(settled.outlets.groups, after, now, events)
  require announces_each_loss(before, between, now, announced)
  require every event in announced {
    if is_loss(event) { is_real_loss(event, before, between, now) }
  }

  require keeps_events(announced, events) and adds_no_loss(announced, events)

  claim after.size == before.size and every index, was in before {
    if was.has_power() { after[index].has_power() == between[index].has_power() }
  }

  claim announces_each_loss(before, after, now, events)
  claim every event in events {
    if is_loss(event) { is_real_loss(event, before, after, now) }
  }
}
