// Lines, and where they cross.
part of cyclotomic

// A line that runs from one point through another, without end in both directions.
pub type Line { pub readonly from: Cyclotomic, pub readonly through: Cyclotomic }

// Where a point is, for someone who faces along a line.
pub type Side = left | on | right

pub type Meeting = same | parallel | crossing(Cyclotomic)

pub data NoLine {}

NoLine is Shown {
  fn text(self) -> LogLine { "two equal points make no line" }
}

pub fn Line.new(take from: Cyclotomic, take through: Cyclotomic) -> Line fails NoLine {
  if from == through { fail NoLine {} }
  Line { from, through }
}

pub fn Line.side_of(self, point: Cyclotomic) -> Side { side_of(@from, @through, point) }

// Whether the two have the same points, whichever way they run.
pub fn Line.is_same_as(self, other: Line) -> Bool { @paired_with(other).is_in_line() }

// Whether the two never meet, so a line isn't parallel to itself.
pub fn Line.is_parallel_to(self, other: Line) -> Bool {
  pair = @paired_with(other)
  pair.turn.is_zero() and not pair.is_in_line()
}

// Only a crossing can be too fine, and never one that's a rational multiple of the way between
// either line's two points.
pub fn Line.meet(self, other: Line) -> Meeting fails TooFineToDivide {
  pair = @paired_with(other)
  if pair.is_in_line() { return :same }
  if pair.turn.is_zero() { return :parallel }
  :crossing(pair.crossing())
}

fn Line.paired_with(self, other: Line) -> Pair { Pair(@from, @through, other.from, other.through) }

fn side_of(from: Cyclotomic, through: Cyclotomic, point: Cyclotomic) -> Side {
  sign = sign_of(cross(through.sub(from), point.sub(from)))
  if sign > 0 { :left } else if sign < 0 { :right } else { :on }
}

// The way from one point to another, which may be the same point.
type Way { start: Cyclotomic, step: Cyclotomic }

fn Way.at(self, share: Cyclotomic) -> Cyclotomic { @start.add(share.mul(@step)) }

// Two ways, and all that can be known of their crossing without dividing. `turn` is the cross
// product of their steps. Unless it's zero, they cross `along_first / turn` of the way along the
// first, and `along_second / turn` of the way along the second.
type Pair {
  first: Way,
  second: Way,
  turn: Cyclotomic,
  along_first: Cyclotomic,
  along_second: Cyclotomic,
}

// Pairs the way from a to b with the way from c to d.
fn Pair.new(a: Cyclotomic, b: Cyclotomic, c: Cyclotomic, d: Cyclotomic) -> Pair {
  (first_step, second_step, gap) = (b.sub(a), d.sub(c), c.sub(a))
  Pair {
    turn: cross(first_step, second_step),
    along_first: cross(gap, second_step),
    along_second: cross(gap, first_step),
    first: Way { start: a, step: first_step },
    second: Way { start: c, step: second_step },
  }
}

// Whether one line goes through all four points.
fn Pair.is_in_line(self) -> Bool {
  @turn.is_zero() and @along_first.is_zero() and @along_second.is_zero()
}

// The turn mustn't be zero.
fn Pair.crossing(self) -> Cyclotomic fails TooFineToDivide {
  // Either share may be rational when the other isn't, so both are tried before the inverse is.
  if @along_first.rational_quotient(@turn) is some(share) { return @first.at(share) }
  if @along_second.rational_quotient(@turn) is some(share) { return @second.at(share) }
  inverse = @turn.inverse() catch DivisionByZero(_) { panic("lines that cross have a turn") }
  @first.at(@along_first.mul(inverse))
}
