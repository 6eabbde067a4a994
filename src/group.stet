// An outlet group, as its owner describes it.

pub const last_stage = 9

pub type Name = Text
  where 1 <= it.size <= 32 and it.bytes.all(byte => byte is 'a'..='z' | '0'..='9' | '-' | '_' | '.')

pub type Watts = Int where 0 <= it <= 1_000_000
pub type ShutdownTime = Int where 1 <= it <= 3600

// Lower stages are cut first, and restored last.
pub type Stage = Int where 1 <= it <= last_stage

pub data Demand { watts: Watts, shutdown: ShutdownTime, stage: Stage }

pub type Power =
  | on
  | off(ready_at: Int)  // It stays off until then at least.

pub data Group { name: Name, demand: Demand, power: Power }

pub fn Group.has_power(self) -> Bool { @power is not :off(_) }
