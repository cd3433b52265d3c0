// Segments, and what two of them share.
part of cyclotomic

// Two ends, which may be equal, and the points between them. `first` is the lesser by
// `compare_points`, so a segment is one key in a Map, whichever way it was drawn.
pub type Segment { pub readonly first: Cyclotomic, pub readonly second: Cyclotomic }

Segment is Equal

spec fn Segment.course(self) -> Course { Course.between(@first.value(), @second.value()) }

// A shared segment has different ends.
pub type Shared = nothing | point(Cyclotomic) | segment(Segment)

pub fn Segment.new(take a: Cyclotomic, take b: Cyclotomic) -> Segment {
  claim (result.first == a and result.second == b) or (result.first == b and result.second == a)
  claim result.first == if is_order_of(1, a.value(), b.value()) { b } else { a }

  order = a.compare_points(b)
  proof order_is_unique(order, a.value(), b.value())
  if order <= 0 { Segment { first: a, second: b } } else { Segment { first: b, second: a } }
}

// Whether the two have any point in common. This never divides, so it never fails.
pub fn Segment.touches(self, other: Segment) -> Bool {
  pair = @paired_with(other)
  if pair.is_in_line() { @overlap(other) is not :nothing } else { pair.crosses_between_ends() }
}

// Fails only if the two touch, and their lines' crossing is too fine.
pub fn Segment.shared_with(self, other: Segment) -> Shared fails TooFineToDivide {
  spec first = @course()
  spec second = other.course()
  claim fails == (@touches(other) and is_too_fine_to_cross(first, second))
  claim if fails TooFineToDivide(refusal) { refusal.describes_turn(first, second) }
  claim if succeeds { (result is not :nothing) == @touches(other) }
  claim if succeeds {
    match result {
      :nothing => true
      :point(point) => point.is_crossing_of(first, second) or first.is_in_line_with(second)
      :segment(shared) =>
        first.is_in_line_with(second) and not shared.first.equals(shared.second.value())
    }
  }

  pair = @paired_with(other)
  if pair.is_in_line() { return @overlap(other) }
  if pair.crosses_between_ends() { :point(pair.crossing()) } else { :nothing }
}

fn Segment.paired_with(self, other: Segment) -> Pair {
  Pair(@first, @second, other.first, other.second)
}

// Returns what two segments of one line share. Points lie along any line in their own order.
fn Segment.overlap(self, other: Segment) -> Shared {
  first = if @first.compare_points(other.first) < 0 { other.first } else { @first }
  second = if @second.compare_points(other.second) < 0 { @second } else { other.second }
  order = first.compare_points(second)
  if order > 0 { return :nothing }
  if order == 0 { :point(first) } else { :segment(Segment { first, second }) }
}

fn Pair.crosses_between_ends(self) -> Bool {
  not @turn.is_zero() and is_part_of(@along_first, @turn) and is_part_of(@along_second, @turn)
}

// Whether a real number is from 0 to 1 times another, which mustn't be zero.
fn is_part_of(part: Cyclotomic, total: Cyclotomic) -> Bool {
  part.is_zero() or part == total or sign_of(part) == sign_of(total.sub(part))
}
