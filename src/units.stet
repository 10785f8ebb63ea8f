// Stresses are whole kilopascals, so that ties and the edges of bins are exact in both counters.

pub const kpa_per_mpa = 1000

// 10,000 MPa is several times what any steel can bear, so a reading past it isn't a stress.
pub const max_stress = 10_000_000

pub type Stress = i32 where -max_stress <= it <= max_stress

// The distance between two stresses.
pub type Range = i32 where 0 <= it <= 2 * max_stress

pub type BinWidth = i32 where 1 <= it <= 2 * max_stress

// A gauge's sample rate.
pub type Millihertz = Int where 1 <= it <= 100_000_000

// MPa or hertz as people write them. Its units are then kilopascals or millihertz.
pub type Thousandths = Decimal(3)

// Writes kilopascals as MPa, so 2500 is "2.5".
pub fn mpa(kpa: Int) -> Text { Thousandths.units(kpa).text().without_trailing_zeros() }
