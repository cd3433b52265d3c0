// Any two bounds on one sum allow the same sign, since there's a scale at which both hold.
part of series

pub spec data Range { low: Int, high: Int, unit: Int }

// Whether a number in one range, times a factor of 1 or -1, could have the sign of one in another.
pub spec fn may_agree(low: Int, high: Int, other_low: Int, other_high: Int, factor: Int) -> Bool {
  (least, most) = if factor > 0 { (low, high) } else { (-high, -low) }
  not (least > 0 and other_high < 0) and not (most < 0 and other_low > 0)
}

proof fn real_part_scales(roots: [Root], order: Int, factor: Int, scale: Int) {
  claim real_part(exact.moved(roots, 1, 0, factor), order, scale)
    == factor * real_part(roots, order, scale)

  if roots.size > 0 {
    (rest, all) = (roots[..roots.size - 1], exact.moved(roots, 1, 0, factor))
    real_part_scales(rest, order, factor, scale)
  }
}

proof fn sign_at_zoom(roots: [Root], order: Int, range: Range, first: Factor, zoom: Factor) {
  require lies_between_from(roots, order, range.low, range.high, range.unit, first.size)

  spec value = real_part(roots, order, range.unit * first.size * zoom.size)
  claim if range.low > 0 { value > 0 }
  claim if range.high < 0 { value < 0 }
}

pub proof fn bounds_agree(roots: [Root], order: Int, factor: Int, a: Range, b: Range) {
  spec scaled = exact.moved(roots, 1, 0, factor)

  require factor.abs() == 1
  require lies_between(roots, order, a.low, a.high, a.unit)
  require lies_between(scaled, order, b.low, b.high, b.unit)

  claim may_agree(a.low, a.high, b.low, b.high, factor)

  prove every j: Factor, k: Factor {
    if lies_between_from(roots, order, a.low, a.high, a.unit, j.size)
        and lies_between_from(scaled, order, b.low, b.high, b.unit, k.size) {
      may_agree(a.low, a.high, b.low, b.high, factor)
    }
  } by {
    sign_at_zoom(roots, order, a, j, Factor { size: b.unit * k.size })
    sign_at_zoom(scaled, order, b, k, Factor { size: a.unit * j.size })
    real_part_scales(roots, order, factor, a.unit * j.size * (b.unit * k.size))
  }
}
