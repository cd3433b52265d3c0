// Runs jobs that must be cheap through the built package, and stops any that goes over its limits.
// The limits on time leave room for a slow machine.
import cyclotomic {
  Cyclotomic, Line, PenSegment, Point, Polygon, Segment, cut_up, cut_up_with_pens, fraction, i,
  integer, root, sum, zero,
}
import random
import tasks

data Wrong { job: Text }

fn check(
  job: Str,
  megabytes: Size,
  is_right: concurrent fn() -> Bool fails cyclotomic.DivisionByZero | cyclotomic.TooFineToDivide | cyclotomic.NotReal | cyclotomic.TooLargeForFloat | cyclotomic.NoLine,
) {
  Console.print(job)
  limits = tasks.Limits { cpu: :total(60s), memory: megabytes << 20 }
  if not tasks.isolated(limits: limits, is_right) { fail Wrong { job } }
}

fn at(x: Int, y: Int) -> Cyclotomic { integer(x).add(integer(y).mul(i)) }

fn roots_up_to(last: Size) -> List<Cyclotomic> { List.filled_by(last, k => root(1, k + 1)) }

fn walk(steps: [Cyclotomic]) -> Cyclotomic {
  var position = zero
  for step in steps { position = position.add(step) }
  position
}

// Returns a stroke of length 2 that starts at (x, -1) and is some seconds of arc from upright.
fn tilted(x: Int, seconds: Int) -> Segment {
  Segment(at(x, -1), at(x, -1).add(at(0, 2).rotate(seconds, 1_296_000)))
}

// Returns the edges of a few random strokes, with the plane stretched so that every vertex, and
// every step between two of them, has thousands of terms.
fn long_edges(seed: Int) -> List<Segment> {
  var rng = random.new(u64(seed))
  [across, up] = List.filled_by(2, _ => {
    sum(List.filled_by(15_000, _ => root(rng.below(100_003), 100_003)))
  }) else never

  strokes = List.filled_by(5, _ => {
    Segment(at(rng.below(4), rng.below(4)), at(rng.below(4), rng.below(4)))
  })

  cut_up(strokes).edges.map(edge => {
    [from, to] = [edge.first, edge.second].map(end => {
      across.mul(end.real_part()).add(up.mul(end.imaginary_part()))
    }) else never

    Segment(from, to)
  })
}

fn main() {
  check("the area of 30,000 rational corners", 50, () => {
    corners = List.filled_by(30_000, k => at(30_000, k).div(at(30_000, -k)))
    area = Polygon { corners }.area()
    area.is_rational() and area.to_float() == 0.2853814963274396
  })

  check("the sum of 1/k up to 100,000", 50, () => {
    total = sum(List.filled_by(100_000, k => fraction(1, k + 1)))
    total.is_rational() and total.to_float() == 12.090146129863427
  })

  check("the sum of 4,000 divisions", 100, () => {
    total = sum(roots_up_to(4000))
    total.terms().size == 4117
      and total.to_point() == Point { x: 3991.3595840985845, y: 43.55454735360874 }
      and total.hash() == 13_126_602_414_830_276_567
  })

  check("a walk through 1,000 divisions", 20, () => {
    end = walk(roots_up_to(1000))
    end.terms().size == 1028
      and end.to_point() == Point { x: 991.3743792343944, y: 34.846578054575794 }
      and end.hash() == 13_906_789_810_280_482_862
      and end == sum(roots_up_to(1000))
  })

  check("a walk through 2,000 divisions", 50, () => {
    end = walk(roots_up_to(2000))
    end.terms().size == 2039 and end == sum(roots_up_to(2000))
  })

  for seed in 0..2 {
    check("there and back from a random sum of 5,000 divisions, with seed {seed}", 100, () => {
      var rng = random.new(u64(seed))
      turn = root(seed, 1_000_000_007)
      steps = List.filled_by(5000, k => root(rng.below(k + 1), k + 1).mul(turn))
      (start, last) = (sum(steps), steps[4990..])
      walk([start] + last + last.map(step => step.neg())) == start
    })
  }

  flat = Segment(at(-2, 0), at(2, 0))
  check("a tilted cross, cut up twice", 500, () => {
    drawing = cut_up([flat, tilted(0, 1)])
    [_, _, crossing, _, _] = drawing.vertices else return false
    drawing.edges.size == 4
      and crossing.terms().size == 120_960
      and crossing.to_float() == -0.000004848136811133344
      and cut_up(drawing.edges) == drawing
      and drawing.edges.all(a => drawing.edges.all(b => {
        a == b or (a.touches(b) and a.shared_with(b) is :point(point) and point == crossing)
      }))
  })

  check("that cross with pens, cut up twice", 500, () => {
    drawing = cut_up_with_pens([
      PenSegment { segment: flat, pen: 1 },
      PenSegment { segment: tilted(0, 1), pen: 2 },
    ])

    drawing.edges.map(edge => edge.pen) == [1, 2, 2, 1]
      and cut_up_with_pens(drawing.edges) == drawing
  })

  check("that cross's crossing, in lines, a polygon and an overlap", 500, () => {
    drawing = cut_up([flat, tilted(0, 1)])
    [_, top, crossing, _, right] = drawing.vertices else return false
    Line(crossing, right).side_of(top) == :left
      and Line(crossing, right).meet(Line(crossing, top)) == :crossing(crossing)
      and Polygon { corners: [crossing, right, top] }.locate(at(1, -1)) == :outside
      and cut_up(drawing.edges + [flat]) == drawing
  })

  for seed in 0..2 {
    check("the edges of a random drawing with long vertices, with seed {seed}", 500, () => {
      edges = long_edges(seed)
      Set.of(cut_up(edges).edges) == Set.of(edges) and edges[1..].all(edge => {
        edge.touches(edges[0])
          == Set.of([edge.first, edge.second]).has_any(Set.of([edges[0].first, edges[0].second]))
      })
    })
  }
}
