// What the unit tells those who watch it.
import ./group { Name }
import ./unit { Source }

pub type Event = transferred(Source) | group(Name, Change)

// What can happen to a group.
pub type Change = powered | removed
