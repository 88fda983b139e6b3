// The quantities that people enter. Their ranges are far beyond any farm's, and keep the arithmetic
// exact. Grass and feed are weighed as dry matter.

pub type Name = Text where 1 <= it.char_count() <= 100, "must have 1 to 100 characters"

pub type Hectares = Decimal(2)
pub type Area = Hectares where 0.01 <= it <= 100_000

pub type KgPerHectare = Decimal(1)
pub type Cover = KgPerHectare where 0 <= it <= 100_000
pub type Regrowth = KgPerHectare where 0 <= it <= 1_000  // each day

pub type RestDays = Int where 0 <= it <= 3_650
