// Puts many points in order at once. Comparing two points takes a sum of series, so a plain sort
// would work those out many times for each point. This usually does it once for each coordinate.
part of cyclotomic

// Where a point's x and y come among those of some other points. Ranks are in the order of their
// points, and each of their two parts is in the order of its coordinate.
data Rank { x: Int, y: Int }

Rank is Ordered

fn ranks_of(points: [Cyclotomic]) -> Map<Cyclotomic, Rank> {
  distinct = Set.of(points).keys()
  xs = places_of(distinct.map(point => point.real_part()))
  ys = places_of(distinct.map(point => point.imaginary_part()))
  var ranks = Map<Cyclotomic, Rank>()
  for at, point in distinct { ranks[point] = Rank { x: xs[at], y: ys[at] } }
  ranks
}

// Returns how many different numbers in the list are below each one. They must all be real.
fn places_of(reals: [Cyclotomic]) -> List<Int> {
  var places = Map<Cyclotomic, Int>(), unplaced = falling_runs(Set.of(reals).keys(), zero)

  // allow(may-not-terminate): Only the origin is no distance from itself, so each run is split.
  while unplaced.pop() is some(run) {
    if run is [real] {
      places[real] = places.size
    } else {
      // If the numbers close in on a limit, the first of them would only tell a few others apart.
      unplaced.append(falling_runs(run, run[run.size / 2]))
    }
  }

  reals.map(real => places.get(real) else panic("every number has a place"))
}

// Sorts real numbers from the highest down, by their rounded distance from an origin. Those that
// round alike stay together, in no order.
fn falling_runs(reals: [Cyclotomic], origin: Cyclotomic) -> List<List<Cyclotomic>> {
  var runs = reals.group_by(real => real.sub(origin).rounded_by(wide_float)).entry_list()
  runs.sort_by(run => -run.key)
  runs.map(run => run.value)
}

// Rounds a fraction to a float whose exponent has no limit, and returns that float's place among
// all of them. So a greater fraction never gets a lesser answer, and only zero gets 0.
fn wide_float(numerator: big.Integer, denominator: big.Integer) -> i128 {
  if numerator.is_zero() { return 0 }
  exponent = numerator.magnitude.bit_length() - denominator.magnitude.bit_length()
  (top, bottom) = (numerator.abs().shl(max(-exponent, 0)), denominator.shl(max(exponent, 0)))
  near_one = top.divide_to_float(bottom) else panic("the two have as many bits as each other")

  // A float's exponent starts at bit 52, and no number in memory has one as low as -2^64.
  place = i128(near_one.bits()) + (i128(exponent) + (1 << 64)) * (1 << 52)
  if numerator.negative { -place } else { place }
}
