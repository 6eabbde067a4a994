// The utility's supply.

pub type Volts = Int where 0 <= it <= 400

pub const nominal_volts = 230
pub const sag_volts = 180
const tolerance_percent = 10

pub fn is_in_tolerance(volts: Volts) -> Bool {
  claim result == (207 <= volts <= 253)

  (volts - nominal_volts).abs() * 100 <= nominal_volts * tolerance_percent
}
