// Ways to avoid multiplying two points that have many terms, as a cut-up drawing's vertices can.
// They only save time, and never change an answer.
part of cyclotomic

// Multiplying takes a product for each pair of terms, while a bearing takes cosines for each term,
// which cost as much as a few hundred products. So the two break even at about this many terms.
const max_short_terms = 256

fn Cyclotomic.is_long(self) -> Bool { @term_count() > max_short_terms }

// Returns a direction with far fewer terms than v and the same cross product with u, if both are
// long and there's one to hand. Adding u to v, or taking it off, leaves that product alone. If both
// start or end at the same long point, one of those cancels its terms.
fn shorter_for_cross(u: Cyclotomic, v: Cyclotomic) -> Cyclotomic? {
  claim if result is some(shorter) {
    plane.cross(u.value(), shorter.value()).equals(plane.cross(u.value(), v.value()))
  }

  if not u.is_long() or not v.is_long() { return none }
  for shorter in [v.sub(u), v.add(u)] {
    if 2 * shorter.term_count() < v.term_count() {
      proof plane.shear_keeps_cross(u.value(), v.value(), shorter.value())
      return shorter
    }
  }

  none
}

// With only one long end, `shorter_for_cross` already keeps the exact products cheap.
fn have_several_long_ends(a: Segment, b: Segment) -> Bool { a.long_ends() + b.long_ends() >= 2 }

fn Segment.long_ends(self) -> Int { Int(@first.is_long()) + Int(@second.is_long()) }

// Each `surely` below goes by bearings, and is false if they're too close to call.

fn Segment.is_surely_at_an_angle_to(self, other: Segment) -> Bool {
  @bearing().veer_to(other.bearing()) != :unsure
}

// Segments that don't touch are one after the other, or one is wholly to a side of the other's
// line.
fn Segment.is_surely_apart_from(self, other: Segment) -> Bool {
  @is_surely_to_one_side_of(other)
    or other.is_surely_to_one_side_of(self)
    or @second.compare_points(other.first) < 0
    or other.second.compare_points(@first) < 0
}

fn Segment.is_surely_to_one_side_of(self, line: Segment) -> Bool {
  ahead = line.bearing()
  side = ahead.veer_to(line.first.bearing_to(@first))
  side != :unsure and side == ahead.veer_to(line.first.bearing_to(@second))
}

fn Segment.bearing(self) -> Bearing { @first.bearing_to(@second) }
