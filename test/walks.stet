// Steps that each point into a different division of the circle, and adding them one at a time.
import cyclotomic { Cyclotomic, root, zero }

pub fn roots_up_to(last: Size) -> List<Cyclotomic> { List.filled_by(last, k => root(1, k + 1)) }

pub fn walk(steps: [Cyclotomic]) -> Cyclotomic {
  var position = zero
  for step in steps { position = position.add(step) }
  position
}
