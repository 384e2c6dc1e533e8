// The pieces of a cut path.

// Positions are exact to the micron, and within 100 m of the origin.
pub type Millimeters = Decimal(3)
pub type Coordinate = Millimeters where -100_000 <= it <= 100_000

pub data Point { x: Coordinate, y: Coordinate }

// A straight cut. It has its own start, so a job can pick up at any segment.
pub data Segment { from: Point, to: Point }

// The length, rounded down.
pub fn Segment.microns(self) -> Int {
  (across, up) = (@to.x.units - @from.x.units, @to.y.units - @from.y.units)
  (across * across + up * up).isqrt()
}

expect Segment { from: Point { x: 1, y: 1 }, to: Point { x: -2, y: 5 } }.microns() == 5000

pub fn Point.describe(self) -> Text {
  "{@x.text().without_trailing_zeros()},{@y.text().without_trailing_zeros()}"
}

pub fn Segment.describe(self) -> Text { "{@from.describe()} -> {@to.describe()}" }

expect Segment { from: Point { x: 0, y: -1.5 }, to: Point { x: 100, y: 0.001 } }.describe()
  == "0,-1.5 -> 100,0.001"
