// What two segments share, where that shows without multiplying their ends. It does for the edges
// of a cut-up drawing, whose vertices can be far longer than the points that were drawn.
part of cyclotomic

// Returns none if the exact cross products are needed, or are cheaper.
fn Segment.glance_at(self, other: Segment) -> Shared? {
  claim if result is some(shared) {
    shared is :nothing or (shared is :point(point) and @has_end(point) and other.has_end(point))
  }

  // A segment's points all lie between its ends, in the order of points.
  if @second == other.first { return :point(@second) }
  if @first == other.second { return :point(@first) }
  if @long_ends() + other.long_ends() < 2 { return none }

  if @first == other.first or @second == other.second {
    if clear_turn(@step_bearing(), other.step_bearing()) == 0 { return none }
    return :point(if @first == other.first { @first } else { @second })
  }

  if @is_clear_of(other) { :nothing } else { none }
}

spec fn Segment.has_end(self, point: Cyclotomic) -> Bool { point == @first or point == @second }

fn Segment.long_ends(self) -> Int { Int(@first.is_long()) + Int(@second.is_long()) }

// Segments that don't touch are one after the other, or one is wholly to a side of the other's
// line. This is false if that's too close to call.
fn Segment.is_clear_of(self, other: Segment) -> Bool {
  @is_clear_of_line(other)
    or other.is_clear_of_line(self)
    or @second.compare_points(other.first) < 0
    or other.second.compare_points(@first) < 0
}

fn Segment.is_clear_of_line(self, line: Segment) -> Bool {
  ahead = line.step_bearing()
  side = clear_turn(ahead, bearing(@first.sub(line.first)))
  side != 0 and side == clear_turn(ahead, bearing(@second.sub(line.first)))
}

fn Segment.step_bearing(self) -> Point { bearing(@second.sub(@first)) }

// Returns the sign of the cross product of two bearings, or 0 if rounding could have changed it.
// Rounding changes the product by less than 1e-15.
fn clear_turn(u: Point, v: Point) -> Int {
  turn = u.x * v.y - u.y * v.x
  if turn > 1e-14 { 1 } else if turn < -1e-14 { -1 } else { 0 }
}

// Returns a positive multiple of a direction, whose larger coordinate is 1 or -1 unless both are
// zero. Each coordinate is off by less than 2^-53, however large or small the direction is.
fn bearing(direction: Cyclotomic) -> Point {
  if direction.is_zero() { return Point { x: 0.0, y: 0.0 } }
  across = direction.form.numerator
  up = across.mul(i.neg().form.numerator)
  var bits = first_precision

  // allow(may-not-terminate): The bounds close in on a point that isn't zero.
  loop {
    (x, y) = (bounds.real_part(across, bits), bounds.real_part(up, bits))
    size = if x.low.magnitude.compare(y.low.magnitude) < 0 { y.low.abs() } else { x.low.abs() }
    error = x.high.sub(x.low).add(y.high.sub(y.low))
    if error.shl(56).compare(size) < 0 {
      return Point {
        x: x.low.divide_to_float(size) else panic("no coordinate is above the size"),
        y: y.low.divide_to_float(size) else panic("no coordinate is above the size"),
      }
    }

    bits *= 2
  }
}
