import math { pi }
import ./order { Heart, Numeral, Round }

fn is_convex(ring: [Point]) -> Bool {
  geometry.edges(ring).all(edge => {
    ring.all(corner => (edge.to - edge.from).cross(corner - edge.from) > -geometry.hair)
  })
}

test "a round cake has the area of its circle" {
  [cake] = cakes(:round(Round { diameter: 20 })) else panic("it's one cake")
  expect cake.area().is_near(pi * 100.0 * 100.0, 1e-6)
}

test "every shape is one piece of the size ordered, with convex holes" {
  outline: Outline = match each(0..=10) {
    10 => :heart(Heart { length: 30, width: 21.5 })
    digit => :numeral(Numeral { digits: "{digit}", length: 30, width: 21.5 })
  }

  [cake] = cakes(outline) else panic("it's one cake")
  expect cake.is_connected() and cake.holes.all(hole => is_convex(hole))
  expect (Bounds.of(cake.outer).high - point(107.5, 150.0)).length() < 1e-9
  expect (Bounds.of(cake.outer).low + point(107.5, 150.0)).length() < 1e-9
}

test "digits stand apart, in a row that's centered" {
  [one, five] =
    cakes(:numeral(Numeral { digits: "15", length: 30, width: 20 })) else panic("it's two cakes")
  expect Bounds.of(one.outer).low.x.is_near(-212.0, 1e-9)
  expect Bounds.of(five.outer).low.x.is_near(12.0, 1e-9)
  expect Bounds.of(five.outer).high.x.is_near(212.0, 1e-9)
}

// Returns a rough picture, in which a character is 1 cm wide and 2 cm high.
fn picture(outline: Outline) -> Text {
  row = cakes(outline)
  bounds = Bounds.of(row.flat_map(cake => cake.outer))
  var lines = List<Text>(), y = bounds.high.y - 10.0
  while y > bounds.low.y {
    var line = "", x = bounds.low.x + 5.0
    while x < bounds.high.x {
      line.push(if row.any(cake => cake.covers(point(x, y))) { '#' } else { '.' })
      x += 10.0
    }

    lines.push(line)
    y -= 20.0
  }

  lines.join("\n")
}

test "each shape looks like what was ordered, and is the right way round" {
  expect picture(:numeral(Numeral { digits: "01234", length: 20, width: 14 })) == """
    ...########........######..........#######........#######...........######..
    .############...#########........###########....###########........#######..
    ######..######..#########.......#####..######....###...#####......########..
    #####....#####..##..#####...............#####..........#####.....#########..
    #####....#####......#####..............######.......#######.....####..####..
    #####....#####......#####............#######........########...####...####..
    #####....#####......#####..........#######..............#####.##############
    ######..######......#####........#######.......#####...######.##############
    .############...##############.##############...############..........####..
    ...########.....##############.##############.....########............####..
    """
  expect picture(:numeral(Numeral { digits: "56789", length: 20, width: 14 })) == """
    ..###########........######....##############.....#######.........#######...
    ..###########.......######.....##############...###########.....###########.
    .#####.............######..............######...####...#####...#####..######
    .#########........########.............#####....#####..#####..#####.....####
    .###########.....###########..........#####......##########....#####..######
    .#############..######..#####........#####......############....###########.
    .........#####..####.....#####......######.....#####....#####.....########..
    ######..######..######..#####.......#####......#####....#####......######...
    .############....###########.......#####........############......######....
    ...########........#######........#####...........########.......######.....
    """
  expect picture(:heart(Heart { length: 16, width: none })) == """
    ..######..######..
    #################.
    ##################
    .################.
    ..##############..
    ....##########....
    ......######......
    ........##........
    """
}
