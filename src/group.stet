// An outlet group, as its owner describes it.
import ./event { Change }

pub const last_stage = 9
pub const min_off_seconds = 10  // Long enough for a machine to notice, and boot when power returns.

pub type Name = Text
  where 1 <= it.size <= 32 and it.bytes.all(byte => byte is 'a'..='z' | '0'..='9' | '-' | '_' | '.')

pub type Watts = Int where 0 <= it <= 1_000_000
pub type ShutdownTime = Int where 1 <= it <= 3600

// Lower stages are cut first, and restored last.
pub type Stage = Int where 1 <= it <= last_stage

pub data Demand { watts: Watts, shutdown: ShutdownTime, stage: Stage }

pub type Power =
  | never_on  // It has had no power since it was registered.
  | on
  | warned(at: Int, cut_at: Int)
  | off(ready_at: Int)  // It stays off until then at least.

// It needn't stay off any longer.
pub fn Power.is_ready(self, now: Int) -> Bool { self is not :off(ready_at) or ready_at <= now }

pub data Group { name: Name, demand: Demand, power: Power }

pub fn Group.has_power(self) -> Bool { @power is :on | :warned(_, _) }

// The most notice that it can have of a cut at that time, or none if it has no power to lose.
pub fn Group.most_notice(self, earliest_warning: Int, cut_at: Int) -> Int? {
  match @power {
    :on => cut_at - earliest_warning
    :warned(at, _) => cut_at - at
    :never_on | :off(_) => none
  }
}

pub fn Group.switch_off(edit self, now: Int) { @power = :off(now + min_off_seconds) }

// Warns the group or cuts it, if the time has come for either.
pub fn Group.approach_cut(edit self, cut_at: Int, now: Int) -> Change? {
  match @power {
    :on if now >= cut_at - @demand.shutdown => {
      @power = :warned(now, cut_at)
      :warned(cut_at)
    }
    :warned(_, _) if now >= cut_at => {
      @switch_off(now)
      :cut
    }
    else => none
  }
}
