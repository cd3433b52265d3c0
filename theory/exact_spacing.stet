// How far apart a number's roots are, as it's written.
part of exact

// Whether the roots' turns all differ by multiples of 1/n.
pub spec fn Exact.is_spaced_by(self, n: Int) -> Bool {
  every a in @roots {
    every b in @roots { divides(@order, (a.steps - b.steps) * n) }
  }
}

pub spec fn Exact.has_spacing_above(self, limit: Int) -> Bool {
  every n in 1..limit + 1 { not @is_spaced_by(n) }
}

pub spec fn Exact.has_spacing(self, n: Int) -> Bool {
  n > 0 and @is_spaced_by(n) and @has_spacing_above(n - 1)
}

// How many steps each root is from the first.
pub spec fn Exact.offsets(self) -> [Int] {
  first = @roots.first() else return []
  @roots.map(root => root.steps - first.steps)
}

pub proof fn spacing_by_gcd(number: Exact) {
  spec stride = divisibility.gcd_of(number.order, number.offsets())
  claim number.has_spacing(over(number.order, stride))

  (roots, offsets, spacing) = (number.roots, number.offsets(), over(number.order, stride))
  divisibility.gcd_of_divides(number.order, offsets)
  prove every j in 0..roots.size {
    every k in 0..roots.size {
      divides(number.order, (roots[j].steps - roots[k].steps) * spacing)
    }
  } by {
    divisibility.divides_sum(stride, offsets[k], offsets[j])
  }

  prove every n in 1..spacing { not number.is_spaced_by(n) } by {
    if number.is_spaced_by(n) {
      prove every k in 0..offsets.size { divides(number.order, offsets[k] * n) } by {
        prove offsets[k] == roots[k].steps - roots[0].steps
      }

      divisibility.divides_scaled_gcd(number.order, offsets, n)

      // But stride * n is below the order, so the order can't divide it.
      divisibility.divisor_is_no_larger(number.order, stride * n)
    }
  }
}
