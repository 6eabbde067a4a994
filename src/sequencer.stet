// Keeps the time, and switches the outlet groups. No other module can change a group.
import ./event { Event, Failure }
import ./group { Demand, Group, Name, Watts }
import ./refusal { Refusal }

const max_groups = 64
const min_off_seconds = 10  // Long enough for a machine to notice, and boot when power returns.

pub type Sequencer {
  pub readonly now: Int = 0,
  pub readonly groups: List<Group> = [],  // In the order of their stages.
}

pub fn Sequencer.new() -> Sequencer { Sequencer {} }

// ## Readings

fn Sequencer.index_of(self, name: Str) -> Size {
  @groups.find_where(group => group.name == name) else fail Refusal.no_such_group
}

pub fn Sequencer.group(self, name: Str) -> Group { @groups[@index_of(name)] }

pub fn Sequencer.load(self) -> Int {
  @groups.sum(group => if group.has_power() { Int(group.demand.watts) } else { 0 })
}

// ## Registration

// A new group starts off. Registering again on the same terms does nothing.
pub fn Sequencer.register(edit self, name: Name, demand: Demand) {
  if @groups.first_where(group => group.name == name) is some(existing) {
    if existing.demand != demand { fail Refusal.name_taken }
    return
  }

  if @groups.size >= max_groups { fail Refusal.too_many_groups }
  position = @groups.find_where(group => group.demand.stage > demand.stage) else @groups.size
  @groups.insert(position, Group { name, demand, power: :off(@now) })
}

pub fn Sequencer.set_load(edit self, name: Name, watts: Watts) {
  index = @index_of(name)
  @groups[index].demand.watts = watts
}

pub fn Sequencer.remove(edit self, name: Name, edit events: List<Event>) {
  index = @index_of(name)
  _ = @groups.remove(index)
  events.push(:group(name, :removed))
}

// ## Time

pub fn Sequencer.tick(edit self) { @now += 1 }

// ## Losing power

pub fn Sequencer.drop_all(edit self, failure: Failure, edit events: List<Event>) {
  for edit group in @groups {
    if not group.has_power() { continue }
    group.power = :off(@now + min_off_seconds)
    events.push(:group(group.name, :dropped(failure)))
  }
}

// ## Restoring power

pub fn Sequencer.restore(edit self, edit events: List<Event>) {
  for index in reverse 0..@groups.size {
    :off(ready_at) = @groups[index].power else continue
    if @now < ready_at { return }
    @groups[index].power = :on
    events.push(:group(@groups[index].name, :powered))
  }
}
