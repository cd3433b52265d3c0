// Cutting up a drawing whose segments each have a pen.
part of cyclotomic

// A segment or an edge, and the pen that it's drawn with.
pub data PenSegment { segment: Segment, pen: Int }

// A `Drawing` whose edges each have a pen.
pub data PenDrawing { vertices: List<Cyclotomic>, edges: List<PenSegment> }

// Gives what `cut_up` does, or fails as it does. Each edge has the pen of the segment that it's a
// piece of, or the lowest of their pens if it's a piece of several.
pub fn cut_up_with_pens(drawn: [PenSegment]) -> PenDrawing fails TooFineToDivide {
  spec segments = drawn.map(item => item.segment)
  claim if cut_up(segments) returns plain {
    succeeds
      and result.vertices == plain.vertices
      and result.edges.map(edge => edge.segment) == plain.edges
  }

  claim if cut_up(segments) fails TooFineToDivide(plain) {
    fails TooFineToDivide(refusal) and refusal == plain
  }

  claim if succeeds and network_of(strokes_of(segments)) returns cuts {
    every at, link in cuts.links() {
      result.edges[at].segment == cuts.edge(link)
        and is_drawn_with(result.edges[at].pen, link, drawn, strokes_of(segments), cuts.paths)
    }
  }

  strokes = strokes_of(drawn.map(item => item.segment))
  network = network_of(strokes)
  pens = link_pens(drawn, strokes, network.paths)
  edges = network.links().map(link => {
    pen = pens.get(link) else panic("every link is on a stroke")
    PenSegment { segment: network.edge(link), pen }
  })

  PenDrawing { vertices: network.vertices, edges }
}

// Whether a link is on the path of some stroke that was drawn with this pen.
spec fn is_drawn_with(
  pen: Int,
  link: Link,
  drawn: [PenSegment],
  strokes: [Stroke],
  paths: [List<Int>],
) -> Bool {
  any at in 0..min(strokes.size, paths.size) {
    is_step_of(link, paths[at]) and was_drawn(strokes[at].segment, pen, drawn)
  }
}

spec fn is_step_of(link: Link, path: [Int]) -> Bool {
  any at in 1..path.size { link.0 == path[at - 1] and link.1 == path[at] }
}

spec fn was_drawn(segment: Segment, pen: Int, drawn: [PenSegment]) -> Bool {
  any item in drawn { item.segment == segment and item.pen == pen }
}

fn link_pens(drawn: [PenSegment], strokes: [Stroke], paths: [List<Int>]) -> Map<Link, Int> {
  claim every link, pen in result { is_drawn_with(pen, link, drawn, strokes, paths) }

  var segment_pens = Map<Segment, Int>(), pens = Map<Link, Int>()
  for item in drawn {
    invariant every segment, pen in segment_pens { was_drawn(segment, pen, drawn) }

    keep_lowest(edit segment_pens, item.segment, item.pen)
  }

  for at, stroke in strokes {
    invariant every link, kept in pens { is_drawn_with(kept, link, drawn, strokes, paths) }

    pen = segment_pens.get(stroke.segment) else panic("every stroke was drawn")
    for link in links_along(paths[at]) {
      invariant every other, kept in pens { is_drawn_with(kept, other, drawn, strokes, paths) }

      keep_lowest(edit pens, link, pen)
    }
  }

  pens
}

fn keep_lowest<K: Key + Copy + Owned>(edit pens: Map<K, Int>, key: K, pen: Int) {
  edit kept = pens.get_or_insert(key, pen)
  kept = min(kept, pen)
}
