// Segments, and what two of them share.
part of cyclotomic

// Two ends, which may be equal, and the points between them. `first` is the lesser by
// `compare_points`, so a segment is one key in a Map, whichever way it was drawn.
pub type Segment { pub readonly first: Cyclotomic, pub readonly second: Cyclotomic }

Segment is Equal

spec fn Segment.course(self) -> Course { Course.between(@first.value(), @second.value()) }

// A shared segment has different ends.
pub type Shared = nothing | point(Cyclotomic) | segment(Segment)

pub fn Segment.new(take a: Cyclotomic, take b: Cyclotomic) -> Segment {
  claim (result.first == a and result.second == b) or (result.first == b and result.second == a)
  claim result.first == if is_order_of(1, a.value(), b.value()) { b } else { a }

  order = a.compare_points(b)
  proof order_is_unique(order, a.value(), b.value())
  if order <= 0 { Segment { first: a, second: b } } else { Segment { first: b, second: a } }
}

// Whether the two have any point in common. This never divides, so it never fails.
pub fn Segment.touches(self, other: Segment) -> Bool { @contact_with(other) is not :nothing }

// Fails only if the two touch, and their lines' crossing is too fine.
pub fn Segment.shared_with(self, other: Segment) -> Shared fails TooFineToDivide {
  spec first = @course()
  spec second = other.course()
  claim fails == (@touches(other) and is_too_fine_to_cross(first, second))
  claim if fails TooFineToDivide(refusal) { refusal.describes_turn(first, second) }
  claim if succeeds { (result is not :nothing) == @touches(other) }
  claim if succeeds { result.is_on(self, other) }

  match take @contact_with(other) {
    :nothing => :nothing
    :point(point) => :point(point)
    :segment(segment) => :segment(segment)
    :crossing(pair) => :point(pair.crossing())
  }
}

spec fn Shared.is_on(self, a: Segment, b: Segment) -> Bool {
  (first, second) = (a.course(), b.course())
  match self {
    :nothing => true
    :point(point) => first.is_in_line_with(second)
      or (first.crosses(second)
        and first.has(point.value())
        and second.has(point.value())
        and (point.is_canonical() or a.has_end(point)))
    :segment(shared) =>
      first.is_in_line_with(second) and not shared.first.equals(shared.second.value())
  }
}

spec fn Segment.has_end(self, point: Cyclotomic) -> Bool { point == @first or point == @second }

// What two segments share, except that a crossing isn't worked out yet, since that takes a
// division.
type Contact = nothing | point(Cyclotomic) | segment(Segment) | crossing(Pair)

fn Segment.contact_with(self, other: Segment) -> Contact {
  spec first = @course()
  spec second = other.course()
  claim match result {
    :nothing => true
    :point(point) => is_shared_without_dividing(point, self, other)
    :segment(segment) =>
      Shared.segment(segment).is_on(self, other) and not is_too_fine_to_cross(first, second)
    :crossing(pair) => pair.is_of(first, second) and first.crosses(second)
  }

  claim if @second == other.first or @first == other.second {
    result is :point(end) and @has_end(end) and other.has_end(end)
  }

  // A segment's points all lie between its ends, in the order of points. So if one segment ends
  // where the other starts, that's all that they share.
  proof common_ends_are_shared(self, other)
  if @second == other.first { return :point(@second) }
  if @first == other.second { return :point(@first) }

  // The cross products below would give the same answers, but are slow if the ends are long.
  if have_several_long_ends(self, other) {
    if @first == other.first or @second == other.second {
      end = if @first == other.first { @first } else { @second }

      // Segments at an angle share only the end that they have in common.
      prove @has_end(end) and other.has_end(end)
      if @is_surely_at_an_angle_to(other) { return :point(end) }
    } else if @is_surely_apart_from(other) {
      return :nothing
    }
  }

  pair = Pair(@first, @second, other.first, other.second)
  if pair.is_in_line() { return @overlap(other) }
  if pair.crosses_between_ends() { :crossing(pair) } else { :nothing }
}

// Returns what two segments of one line share. Points lie along any line in their own order.
fn Segment.overlap(self, other: Segment) -> Contact {
  first = if @first.compare_points(other.first) < 0 { other.first } else { @first }
  second = if @second.compare_points(other.second) < 0 { @second } else { other.second }
  order = first.compare_points(second)
  if order > 0 { return :nothing }
  if order == 0 { :point(first) } else { :segment(Segment { first, second }) }
}

fn Pair.crosses_between_ends(self) -> Bool {
  not @turn.is_zero() and is_part_of(@along_first, @turn) and is_part_of(@along_second, @turn)
}

// Whether a real number is from 0 to 1 times another, which mustn't be zero.
fn is_part_of(part: Cyclotomic, total: Cyclotomic) -> Bool {
  part.is_zero() or part == total or sign_of(part) == sign_of(total.sub(part))
}
