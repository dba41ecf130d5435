// Cuts a round cake in wedges of equal angle, around the origin.
//
// A hole that covers the middle is the hub, and takes the tip off every wedge. Any other hole that
// a cut crosses becomes a notch in the wedges on both sides.
import ./geometry { Point, Segment, point }
import ./knife { Chord, Crossing, Cut, Line, Notch }
import ./layout { Layout }
import ./piece { Piece }

pub const middle = point(0.0, 0.0)

// A cut, with where it leaves any hub, the holes that it then crosses, and where it ends.
data Spoke { cut: Cut, hub: Crossing?, notches: List<Notch>, rim: Crossing }

fn only_chord(ring: [Point], line: Line) -> Chord? {
  [chord] = try knife.chords(ring, line) else return none
  chord
}

fn Spoke.toward(along: Point, top: Piece, hub: Int?) -> Spoke? {
  // The line is a hair off the middle. Otherwise it would often pass exactly through a hole's
  // outermost corner, where rounding decides whether it's crossed.
  line = Line { along, level: geometry.hair }
  var start: Crossing? = none, notches = List<Notch>()
  for at, hole in top.holes {
    if hub == at {
      start = (try only_chord(hole, line)).exit
    } else if try knife.chords(hole, line) is [chord] and chord.exit.spot.dot(along) > 0.0 {
      notches.push(Notch { hole: at, chord })
    }
  }

  notches.sort_by(notch => notch.chord.entry.spot.dot(along))
  rim = (try only_chord(top.outer, line)).exit
  cut = Cut { segment: Segment { from: middle, to: rim.spot }, line, chord_index: 0 }
  Spoke { cut, hub: start, notches, rim }
}

// Returns the part of a ring that lies between two spokes, which may meet the same edge.
fn arc(ring: [Point], from: Crossing, to: Crossing) -> List<Point> {
  if from.edge == to.edge { [from.spot, to.spot] } else { knife.walk(ring, from, to) }
}

// Returns the cake between a spoke and the next one clockwise. It's none if both cross one hole,
// which leaves two pieces.
fn between(first: Spoke, next: Spoke, top: Piece, hub: Int?) -> Piece? {
  if first.notches.any(notch => next.notches.any(other => other.hole == notch.hole)) { return none }

  // The edge runs out along the next spoke, around the rim, and back in along the first.
  var outer: List<Point> = if hub is some(at) {
    arc(top.holes[at], try next.hub, try first.hub).reversed()
  } else {
    [middle]
  }

  for notch in next.notches {
    outer.append(knife.walk(top.holes[notch.hole], notch.chord.exit, notch.chord.entry).reversed())
  }

  outer.append(arc(top.outer, next.rim, first.rim))
  for notch in first.notches.reversed() {
    outer.append(knife.walk(top.holes[notch.hole], notch.chord.entry, notch.chord.exit).reversed())
  }

  holes = top.holes.filter(hole => geometry.encloses(outer, geometry.centroid(hole)))
  Piece { outer, holes }
}

// Returns the cuts from the top of the cake and clockwise, each with the wedge that follows it.
// It's none if a hole would leave a wedge in two pieces.
pub fn cut(top: Piece, count: Int) -> Layout? {
  require count >= 1
  claim if result is some(found) {
    found.servings.size == count and found.cuts.size == if count == 1 { 0 } else { count }
  }

  if count == 1 { return Layout { cuts: [], servings: [top] } }

  hub = top.holes.find_where(hole => geometry.encloses(hole, middle))
  var spokes = List<Spoke>()
  for at in 0..count {
    along = geometry.heading(90.0 - 360.0 * F64(at) / F64(count))
    spokes.push(try Spoke.toward(along, top, hub))
  }

  var servings = List<Piece>()
  for at, spoke in spokes {
    servings.push(try between(spoke, spokes[(at + 1) % count], top, hub))
  }

  Layout { cuts: spokes.map(spoke => spoke.cut), servings }
}
