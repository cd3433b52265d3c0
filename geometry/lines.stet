// Lines, and where they cross.
part of cyclotomic

// A line that runs from one point through another, without end in both directions.
pub type Line { pub readonly from: Cyclotomic, pub readonly through: Cyclotomic }

spec fn Line.course(self) -> Course { Course.between(@from.value(), @through.value()) }

// Where a point is, for someone who faces along a line.
pub type Side = left | on | right

spec fn Side.sign(self) -> Int {
  match self {
    :left => 1
    :on => 0
    :right => -1
  }
}

pub type Meeting = same | parallel | crossing(Cyclotomic)

pub data NoLine {}

NoLine is Shown {
  fn text(self) -> LogLine { "two equal points make no line" }
}

pub fn Line.new(take from: Cyclotomic, take through: Cyclotomic) -> Line fails NoLine {
  claim if from.is_canonical() and through.is_canonical() { fails == from.equals(through.value()) }
  claim if succeeds { result.from == from and result.through == through }

  proof if from.is_canonical() and through.is_canonical() { equal_means_identical(from, through) }
  if from == through { fail NoLine {} }
  Line { from, through }
}

pub fn Line.side_of(self, point: Cyclotomic) -> Side {
  claim is_sign_of(result.sign(), @course().offset(point.value()))
  claim (result == :on) == @course().has(point.value())

  side_of(@from, @through, point)
}

// Whether the two have the same points, whichever way they run.
pub fn Line.is_same_as(self, other: Line) -> Bool {
  claim result == @course().is_in_line_with(other.course())

  @paired_with(other).is_in_line()
}

// Whether the two never meet, so a line isn't parallel to itself.
pub fn Line.is_parallel_to(self, other: Line) -> Bool {
  claim result == @course().is_parallel_to(other.course())

  pair = @paired_with(other)
  pair.turn.is_zero() and not pair.is_in_line()
}

// Only a crossing can be too fine, and never one that's a rational multiple of the way between
// either line's two points.
pub fn Line.meet(self, other: Line) -> Meeting fails TooFineToDivide {
  spec first = @course()
  spec second = other.course()
  claim fails == is_too_fine_to_cross(first, second)
  claim if fails TooFineToDivide(refusal) { refusal.describes_turn(first, second) }
  claim if succeeds {
    match result {
      :same => first.is_in_line_with(second)
      :parallel => first.is_parallel_to(second)
      :crossing(point) => point.is_crossing_of(first, second)
    }
  }

  pair = @paired_with(other)
  if pair.is_in_line() { return :same }
  if pair.turn.is_zero() { return :parallel }
  :crossing(pair.crossing())
}

spec fn Cyclotomic.is_crossing_of(self, first: Course, second: Course) -> Bool {
  @is_canonical() and first.crosses(second) and first.has(@value()) and second.has(@value())
}

spec fn is_too_fine_to_cross(first: Course, second: Course) -> Bool {
  first.crosses(second)
    and not first.reaches_rationally(second)
    and not second.reaches_rationally(first)
    and any turn: Cyclotomic {
      turn.is_form_of(first.turn_to(second)) and turn.is_too_fine()
    }
}

spec fn TooFineToDivide.describes_turn(self, first: Course, second: Course) -> Bool {
  any turn: Cyclotomic { turn.is_form_of(first.turn_to(second)) and @describes(turn) }
}

fn Line.paired_with(self, other: Line) -> Pair { Pair(@from, @through, other.from, other.through) }

fn side_of(from: Cyclotomic, through: Cyclotomic, point: Cyclotomic) -> Side {
  spec course = Course.between(from.value(), through.value())
  claim is_sign_of(result.sign(), course.offset(point.value()))

  (step, gap) = (through.sub(from), point.sub(from))
  offset = cross(step, gap)
  sign = sign_of(offset)
  proof plane.cross_respects(
    step.value(),
    course.step,
    gap.value(),
    point.value().minus(course.start),
  )
  proof sign_respects(sign, offset.value(), course.offset(point.value()))
  if sign > 0 { :left } else if sign < 0 { :right } else { :on }
}

// The way from one point to another, which may be the same point.
type Way { start: Cyclotomic, step: Cyclotomic }

fn Way.at(self, share: Cyclotomic) -> Cyclotomic {
  claim result.is_form_of(@start.value().plus(share.value().times(@step.value())))

  stride = share.mul(@step)
  proof exact.plus_respects(
    @start.value(),
    @start.value(),
    stride.value(),
    share.value().times(@step.value()),
  )
  @start.add(stride)
}

// Two ways, and all that can be known of their crossing without dividing. `turn` is the cross
// product of their steps. Unless it's zero, they cross `along_first / turn` of the way along the
// first, and `along_second / turn` of the way along the second.
type Pair {
  first: Way,
  second: Way,
  turn: Cyclotomic,
  along_first: Cyclotomic,
  along_second: Cyclotomic,
}

// Pairs the way from a to b with the way from c to d.
fn Pair.new(a: Cyclotomic, b: Cyclotomic, c: Cyclotomic, d: Cyclotomic) -> Pair {
  spec first = Course.between(a.value(), b.value())
  spec second = Course.between(c.value(), d.value())
  claim result.is_of(first, second)
  claim result.turn.is_zero() == not first.crosses(second)
  claim result.is_in_line() == first.is_in_line_with(second)

  (first_step, second_step, gap) = (b.sub(a), d.sub(c), c.sub(a))
  proof steps_give_cross_products(
    first_step.value(),
    second_step.value(),
    gap.value(),
    first,
    second,
  )
  pair = Pair {
    turn: cross(first_step, second_step),
    along_first: cross(gap, second_step),
    along_second: cross(gap, first_step),
    first: Way { start: a, step: first_step },
    second: Way { start: c, step: second_step },
  }

  proof pair_finds_one_line(pair, first, second)
  pair
}

// Whether one line goes through all four points.
fn Pair.is_in_line(self) -> Bool {
  @turn.is_zero() and @along_first.is_zero() and @along_second.is_zero()
}

// The turn mustn't be zero.
fn Pair.crossing(self) -> Cyclotomic fails TooFineToDivide {
  claim every first: Course, second: Course {
    if @is_of(first, second) and first.crosses(second) {
      fails == is_too_fine_to_cross(first, second)
        and (if fails TooFineToDivide(refusal) { refusal.describes_turn(first, second) })
        and (if succeeds { result.is_crossing_of(first, second) })
    }
  }

  proof pair_finds_refusals(self)

  // Either share may be rational when the other isn't, so both are tried before the inverse is.
  if @along_first.rational_quotient(@turn) is some(share) {
    proof rational_share_gives_crossing(self, share.value())
    return @first.at(share)
  }

  if @along_second.rational_quotient(@turn) is some(share) {
    proof rational_share_gives_crossing(self, share.value())
    return @second.at(share)
  }

  inverse = @turn.inverse() catch DivisionByZero(_) { panic("lines that cross have a turn") }
  share = @along_first.mul(inverse)
  proof inverse_gives_crossing(self, inverse.value(), share.value())
  @first.at(share)
}
