// The names and quantities that the service accepts.

// Names a tank, an ingredient or a solution. It has one spelling, and can go in a URL as it is.
pub type Name = Text where is_name(it), "must be 1 to 40 lower-case letters, digits, - or _"

const name_bytes = ascii_set("abcdefghijklmnopqrstuvwxyz0123456789-_")

pub fn is_name(text: Str) -> Bool {
  1 <= text.size <= 40 and text.bytes.all(byte => name_bytes.has(byte))
}

expect is_name("cu-1") and not is_name("") and not is_name("Cu") and not is_name("a/b")

// Quantities are exact, with three decimal places. So a concentration's `units` are micrograms per
// liter, and those times milliliters are whole nanograms.
pub type Thousandths = Decimal(3)

// In milligrams per liter. No solution holds more than 2 kg of an ingredient in a liter.
pub type Concentration = Thousandths where 0 <= it <= 2_000_000
pub const max_ng_per_ml = 2_000_000 * 1000
pub type Concentrations = Map<Name, Concentration>

pub type Milliliters = Int where it >= 0
pub type Nanograms = Int where it >= 0
pub type Amounts = Map<Name, Nanograms>

// A volume that someone enters. At 100,000 liters, the strongest solution's nanograms fit in an Int
// with room to spare.
pub const max_ml = 100_000_000
pub type Volume = Int where 1 <= it <= max_ml

// The part of a milliliter that has evaporated, but isn't taken from the bath until it's whole. Its
// unit is what a microliter an hour takes in a microsecond, so it's exact.
pub const vapor_per_ml = 1000 * 3_600_000_000
pub type Vapor = Int where 0 <= it < vapor_per_ml

pub type Wafers = Int where 1 <= it <= 10_000
pub type AmpHours = Thousandths where 0 <= it <= 1_000_000

// The most solutions in one top-up.
pub const max_pours = 20
