// A slow model of where a serving could break, for checking `lifting`. It calls none of the
// program.
//
// A bridge is a straight line through cake, at a place where two edges come closest. A break is a
// chain of bridges, from hole to hole, that ends on the ring where it began, and so parts the
// serving.
import ./readback { Spot, Stroke, Tint, distance }

// A spot on a ring. `along` counts edges from the ring's start, so 2.5 is halfway along the third.
data Place { ring: Int, along: F64, spot: Spot }
data Bridge { from: Place, to: Place }

// `width` is how much cake has to tear, and `share` is the smaller part's share of the serving.
pub data Break { width: F64, share: F64 }

// Corners closer than this are one corner, since the page's numbers are rounded.
const blur = 0.02

// Returns the rings with no repeated corners, each running so that the cake is on the same hand.
fn tidied(tint: Tint) -> Tint {
  var rings = List<List<Spot>>()
  for at, ring in tint.rings {
    var kept: List<Spot> = [ring[0]]
    for corner in ring {
      if distance(corner, kept[kept.size - 1]) > blur and distance(corner, ring[0]) > blur {
        kept.push(corner)
      }
    }

    kept.push(ring[0])
    rings.push(if (readback.signed_area(kept) > 0.0) == (at == 0) { kept } else { kept.reversed() })
  }

  Tint { rings }
}

// Whether sliding along the ring, either way, takes this place no nearer to the other spot.
fn is_nearest(tint: Tint, place: Place, other: Spot) -> Bool {
  sides = tint.rings[place.ring].size - 1
  (x, y) = place.spot
  [place.along.ceil() - 1.0, place.along.floor() + 1.0].all(along => {
    next = tint.rings[place.ring][readback.whole(along).floor_mod(sides)]
    toward = (next.0 - x) * (other.0 - x) + (next.1 - y) * (other.1 - y)
    toward <= 0.001 * distance(next, place.spot) * distance(other, place.spot)
  })
}

// Returns each bridge that's shorter than the limit, in both directions.
fn bridges(tint: Tint, limit: F64) -> List<Bridge> {
  edges = tint.edges()
  var sides = List<(Place, Stroke)>()
  for ring, corners in tint.rings {
    for at, side in readback.joining(corners) {
      sides.push((Place { ring, along: F64(at), spot: side.from }, side))
    }
  }

  var found = List<Bridge>()
  for (from, _) in sides {
    for (start, side) in sides {
      span = Stroke { from: from.spot, to: side.nearest(from.spot) }
      if span.length() >= limit or side.from == from.spot or side.to == from.spot { continue }
      along = start.along + distance(side.from, span.to) / side.length()
      to = Place { ring: start.ring, along, spot: span.to }
      if is_nearest(tint, from, to.spot)
          and is_nearest(tint, to, from.spot)
          and [0.1, 0.3, 0.5, 0.7, 0.9].all(share => readback.surround(edges, span.at(share))) {
        found.append([Bridge { from, to }, Bridge { from: to, to: from }])
      }
    }
  }

  found
}

// Returns the area that's walked around by crossing each bridge and following a ring to the next.
fn area_within(tint: Tint, chain: [Bridge]) -> F64 {
  var path = List<Spot>()
  for at, bridge in chain {
    (ring, next) = (tint.rings[bridge.to.ring], chain[(at + 1) % chain.size].from)
    sides = ring.size - 1
    last = readback.whole(next.along) + if next.along < bridge.to.along { sides } else { 0 }
    path.append([bridge.from.spot, bridge.to.spot])
    for corner in readback.whole(bridge.to.along) + 1..last + 1 { path.push(ring[corner % sides]) }
  }

  path.push(path[0])
  var area = readback.signed_area(path)
  for at, hole in tint.rings {
    is_untouched = at > 0 and chain.all(bridge => bridge.to.ring != at)
    if is_untouched and readback.surround(readback.joining(path), hole[0]) {
      area -= readback.signed_area(hole).abs()
    }
  }

  area
}

// Returns every break that's narrower than the limit.
pub fn find(serving: Tint, limit: F64) -> List<Break> {
  tint = tidied(serving)
  all = bridges(tint, limit)
  var found = List<Break>(), chains: List<List<Bridge>> = all.map(bridge => [bridge])
  while chains.pop() is some(chain) {
    width = chain.sum(bridge => distance(bridge.from.spot, bridge.to.spot))
    if width >= limit { continue }
    reached = chain[chain.size - 1].to.ring
    if reached == chain[0].from.ring {
      share = area_within(tint, chain) / tint.area()
      if 0.0 < share < 1.0 { found.push(Break { width, share: min(share, 1.0 - share) }) }
      continue
    }

    for next in all {
      if next.from.ring == reached and chain.all(bridge => bridge.to.ring != next.to.ring) {
        chains.push(chain + [next])
      }
    }
  }

  found
}

// Whether the serving has a neck, a flap or a thread, as NOTES.md has them. A break that's within
// the page's rounding of a limit gets the benefit of the doubt.
pub fn would_break(serving: Tint, thickness: F64) -> Bool {
  find(serving, thickness - blur).any(each => {
    each.share > 0.1001
      or (each.width < thickness / 4.0 - blur and each.share > 0.0501)
      or (each.width < thickness / 10.0 - blur and each.share > 0.0031)
  })
}

fn tint(rings: [List<(Int, Int)>]) -> Tint {
  Tint { rings: rings.map(ring => (ring + [ring[0]]).map(((x, y)) => (F64(x), F64(y)))) }
}

fn box(x: Int, y: Int, width: Int, length: Int) -> List<(Int, Int)> {
  [(x, y), (x + width, y), (x + width, y + length), (x, y + length)]
}

test "the model measures a neck, and sees none in a wedge" {
  waisted = tint([[(0, 0), (100, 0), (100, 40), (25, 12), (0, 40)]])
  neck = find(waisted, 20.0).first() else panic("it has a waist")
  expect neck.width == 12.0 and neck.share.is_near(650.0 / 2600.0, 1e-9)
  expect would_break(waisted, 13.0) and not would_break(waisted, 12.0)
  expect find(tint([[(0, 0), (120, 0), (0, 50)]]), 20.0).is_empty()
}

test "the model adds up the walls between holes" {
  pierced = tint([box(0, 0, 90, 40), box(40, 3, 10, 10), box(40, 17, 10, 18)])
  neck = find(pierced, 20.0).first() else panic("the holes are in a row")
  expect neck.width == 12.0 and neck.share > 0.45
  expect would_break(pierced, 13.0) and not would_break(pierced, 12.0)
}

test "the model lets a corner hang by a neck, and not by a thread" {
  pierced = tint([box(0, 0, 90, 90), [(1, 12), (12, 1), (23, 12), (12, 23)]])
  expect would_break(pierced, 21.0) and not would_break(pierced, 20.0)
}

test "the model lets less than a tenth hang by a neck, unless that's very narrow" {
  // The flap is 7% of the serving, and hangs by 4 mm.
  flapped = tint([[(0, 0), (52, 0), (52, 16), (40, 4), (40, 40), (0, 40)]])
  expect would_break(flapped, 17.0) and not would_break(flapped, 16.0)
}
