// What the unit tells those who watch it.
import ./unit { Source }

pub type Event = | transferred(Source)
