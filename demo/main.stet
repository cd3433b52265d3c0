// Prints a Penrose tiling as an SVG picture, with a dot wherever five thick rhombuses make a star.
import cyclotomic { Cyclotomic }
import markup
import ./penrose { Half }

fn picture(halves: [Half]) -> Html {
  // Floats are only made here, once for each vertex.
  var places = Map<Cyclotomic, Text>(), dots = List<Html>()
  stars = penrose.stars(halves)
  for vertex, _ in penrose.vertices(halves) {
    point = vertex.to_point()
    (x, y) = ((500.0 * point.x).to_fixed(2), (-500.0 * point.y).to_fixed(2))
    places[vertex] = "{x},{y}"
    if stars.has(vertex) {
      dots.push("<circle cx='{x}' cy='{y}' r='5' fill='#fdf6e3'/>")
    }
  }

  // The line isn't closed, so that two halves look like one rhombus.
  tiles = halves.map(half => {
    corners = [half.left, half.apex, half.right].map(vertex => {
      places.get(vertex) else panic("every corner is a vertex")
    })

    fill = match half.kind {
      :thin => "#e9a23b"
      :thick => "#2a6f97"
    }

    tile: Html = """
      <polygon points='{corners.join(" ")}' fill='{fill}' stroke='{fill}' stroke-width='0.7'/>
      <polyline points='{corners.join(" ")}' fill='none' stroke='#14213d' stroke-width='1.5'/>
      """
    tile
  })

  "<svg xmlns='http://www.w3.org/2000/svg' viewBox='-510 -510 1020 1020'>{tiles}{dots}</svg>"
}

fn main() { Console.print(picture(penrose.decagon(6)).text()) }
