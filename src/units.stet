// The quantities that a trial is described in. They're exact decimals, so no delay or shortfall
// depends on how a float was rounded. The ranges are far wider than any real network needs, and are
// there to keep the arithmetic from overflowing.

pub type Degrees = Decimal(2)
pub type Celsius = Degrees where -1000 <= it <= 1000
pub type Difference = Degrees where 0 <= it <= 2000

pub type Meters = Decimal(3)
pub type Coordinate = Meters where -100_000_000 <= it <= 100_000_000
pub type PipeLength = Meters where 0 <= it <= 1_000_000

pub type MetersPerSecond = Decimal(3)
pub type FlowSpeed = MetersPerSecond where 0.001 <= it <= 1000

// In minutes. The longest pipe at the slowest flow fits.
pub type Delay = Int where 0 <= it <= 20_000_000
