// Points that the tests share. This isn't a .tests file, so that the scripts in test/ can use it
// too.
import big
import cyclotomic {
  Cyclotomic, Denominator, TooFineToDivide, cos, fraction, i, integer, one, root, sum, zero,
}

// The point (x, y), divided by `over`.
pub fn at(x: Int, y: Int, over: Denominator = 1) -> Cyclotomic {
  fraction(x, over).add(fraction(y, over).mul(i))
}

pub const golden: Cyclotomic = cos(1, 10).mul(integer(2))

// This is lost when it's added to a float of ordinary size.
pub const speck: Cyclotomic = golden.pow(-200)

// This is tiny too, and has enough terms that geometry tries not to multiply it.
pub const long_speck: Cyclotomic =
  sum(List.filled_by(300, k => root(k, 1009))).mul(fraction(1, 1 << 30))

// This is too large for a float.
pub const huge: Cyclotomic = integer(10).pow(400)

// A turn whose sine is too fine to divide by.
pub const fine: Cyclotomic = root(1, 1_000_000_007)

pub fn too_fine(spacing: Int, limit: Int) -> TooFineToDivide {
  TooFineToDivide { spacing: big.Integer.from_int(spacing), limit }
}

// What the x axis and the way from (0, -1) to `fine.add(i)` give in place of their crossing.
pub const fine_refusal: TooFineToDivide = too_fine(4_000_000_028, 50_000)

pub fn in_order(points: [Cyclotomic]) -> List<Cyclotomic> {
  var sorted = copy points
  sorted.sort_with((a, b) => a.compare_points(b) < 0)
  sorted
}

// Three points that a float can't tell apart, from the lowest to the highest.
pub fn close_points(scale: Cyclotomic) -> List<Cyclotomic> {
  [speck.neg(), zero, speck].map(y => at(1, 1, 2).add(y.mul(i)).mul(scale))
}

// A way to lay a grid on the plane, which keeps straight lines straight and left turns left.
pub data Layout { origin: Cyclotomic = zero, across: Cyclotomic = one, up: Cyclotomic = i }

pub fn Layout.at(self, x: Int, y: Int, over: Denominator = 1) -> Cyclotomic {
  @origin.add(@across.mul(fraction(x, over))).add(@up.mul(fraction(y, over)))
}

// These keep the order of points too.
pub const upright_layouts: List<Layout> = [
  Layout {},
  Layout { origin: huge.mul(root(1, 7)), across: golden },
  Layout { origin: at(1, 1, 2), across: speck, up: speck.mul(i) },
  Layout { across: huge, up: i.div(huge) },
]

pub const layouts: List<Layout> = upright_layouts + [
  Layout { across: root(2, 5), up: root(3, 5) },
  Layout { across: fine, up: fine.mul(i) },
  Layout { origin: root(1, 3), up: one.add(fine) },
]

// A coordinate from a range so small that points often coincide or line up.
pub type Small = Int where -2 <= it <= 2
