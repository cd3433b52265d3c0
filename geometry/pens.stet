// Cutting up a drawing whose segments each have a pen.
part of cyclotomic

// A segment or an edge, and the pen that it's drawn with.
pub data PenSegment { segment: Segment, pen: Int }

// A `Drawing` whose edges each have a pen.
pub data PenDrawing { vertices: List<Cyclotomic>, edges: List<PenSegment> }

// Gives what `cut_up` does, or fails as it does. Each edge has the pen of the segment that it's a
// piece of, or the lowest of their pens if it's a piece of several.
pub fn cut_up_with_pens(drawn: [PenSegment]) -> PenDrawing fails TooFineToDivide {
  spec segments = drawn.map(item => item.segment)
  claim if cut_up(segments) returns plain {
    succeeds
      and result.vertices == plain.vertices
      and result.edges.map(edge => edge.segment) == plain.edges
  }

  claim if cut_up(segments) fails TooFineToDivide(plain) {
    fails TooFineToDivide(refusal) and refusal == plain
  }

  strokes = strokes_of(drawn.map(item => item.segment))
  network = network_of(strokes)

  var segment_pens = Map<Segment, Int>(), link_pens = Map<Link, Int>()
  for item in drawn { keep_lowest(edit segment_pens, item.segment, item.pen) }
  for at, stroke in strokes {
    pen = segment_pens.get(stroke.segment) else panic("every stroke was drawn")
    for link in links_along(network.paths[at]) { keep_lowest(edit link_pens, link, pen) }
  }

  edges = network.links().map(link => {
    pen = link_pens.get(link) else panic("every link is on a stroke")
    PenSegment { segment: network.edge(link), pen }
  })

  PenDrawing { vertices: network.vertices, edges }
}

fn keep_lowest<K: Key + Copy + Owned>(edit pens: Map<K, Int>, key: K, pen: Int) {
  edit kept = pens.get_or_insert(key, pen)
  kept = min(kept, pen)
}
