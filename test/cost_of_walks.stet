// Adds roots of many divisions one by one in the built package, with limits on time and memory.
import cyclotomic { Point, sum }
import ./jobs { check_within }
import ./walks { roots_up_to, walk }

fn main() {
  check_within("a walk through 1,000 divisions", 20, () => {
    end = walk(roots_up_to(1000))
    end.terms().size == 1028
      and end.to_point() == Point { x: 991.3743792343944, y: 34.846578054575794 }
      and end.hash() == 13_906_789_810_280_482_862
      and end == sum(roots_up_to(1000))
  })

  check_within("a walk through 2,000 divisions", 50, () => {
    end = walk(roots_up_to(2000))
    end.terms().size == 2039 and end == sum(roots_up_to(2000))
  })
}
