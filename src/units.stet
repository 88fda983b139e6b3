// The quantities that people enter. Their ranges are far beyond any farm's, and keep the arithmetic
// exact. Grass and feed are weighed as dry matter.

pub type Name = Text where 1 <= it.char_count() <= 100, "must have 1 to 100 characters"

pub type Hectares = Decimal(2)
pub type Area = Hectares where 0.01 <= it <= 100_000

pub type KgPerHectare = Decimal(1)
pub type Cover = KgPerHectare where 0 <= it <= 100_000
pub type Regrowth = KgPerHectare where 0 <= it <= 1_000  // each day

pub type HeadCount = Int where 1 <= it <= 1_000_000
pub type KgPerHead = Decimal(2)
pub type Intake = KgPerHead where 0.01 <= it <= 1_000  // each day

pub type RestDays = Int where 0 <= it <= 3_650
pub type HoldDays = Int where -365 <= it <= 365 and it != 0, "must be -365 to 365, and not 0"

// A paddock's grass is counted in grams, of which every product of the quantities above is a whole
// number. So a projection never rounds, however long it runs.
pub type Grams = Int where 0 <= it <= 100_000_000_000_000
pub type GramsPerDay = Int where 0 <= it <= 1_000_000_000_000

// A hundredth of a hectare with a tenth of a kilogram to the hectare has one gram.
pub fn grams_on(area: Area, cover: Cover) -> Grams { area.units * cover.units }
pub fn grams_grown(area: Area, regrowth: Regrowth) -> GramsPerDay { area.units * regrowth.units }
pub fn grams_eaten(size: HeadCount, intake: Intake) -> GramsPerDay { size * intake.units * 10 }

pub type Kg = Decimal(3)

pub fn in_kg(grams: Int) -> Kg { Kg.units(grams) }

// Rounds down, so as never to show grass that isn't there.
pub fn per_hectare(grass: Grams, area: Area) -> KgPerHectare {
  KgPerHectare.units(grass / area.units)
}

// Rounds up, so that a shortfall is never shown as nothing.
pub fn lacking_per_hectare(grams: Int, area: Area) -> KgPerHectare {
  KgPerHectare.units(grams.ceil_div(area.units))
}

test "a cover is converted to grams exactly" {
  expect grams_on(2.5, 3_000) == 7_500_000 and grams_on(0.01, 0.1) == 1
  expect grams_grown(2.5, 40.5) == 101_250
  expect grams_eaten(50, 12.25) == 612_500
}

expect per_hectare(7_500_249, 2.5) == 3_000 and in_kg(1_500) == 1.5
expect lacking_per_hectare(1, 2.5) == 0.1
