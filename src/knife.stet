// One straight cut across a piece.
//
// A line can enter a shape such as a 5 several times. Each stretch between entering and leaving the
// outer ring is a chord, and a cut follows just one of them, across any holes on the way. Since
// holes are convex, that always leaves two connected pieces.
import ./geometry { Point, Segment }
import ./piece { Piece }

// `along` is a unit vector, and `level` is how far the line lies to the left of the origin.
pub data Line { along: Point, level: F64 }

// The segment is what's printed. The line and the chord let the same cut be made again exactly.
pub data Cut { segment: Segment, line: Line, chord_index: Int }

// The left and right are those of someone who follows the cut.
pub data Split { cut: Cut, left: Piece, right: Piece }

pub data Crossing { edge: Int, spot: Point, is_entry: Bool }
pub data Chord { entry: Crossing, exit: Crossing }

// A hole that a cut divides, so that each side of it becomes a notch in one of the two pieces.
pub data Notch { hole: Int, chord: Chord }

pub fn Line.through(spot: Point, along: Point) -> Line { Line { along, level: along.cross(spot) } }

// Returns the chords in order along the line. It's none if rounding has mixed up their ends, which
// can happen where the line grazes a corner.
pub fn chords(ring: [Point], line: Line) -> List<Chord>? {
  var crossings = List<Crossing>()
  for at in 0..ring.size {
    Segment { from, to } = geometry.edge(ring, at)
    (start, end) = (line.along.cross(from) - line.level, line.along.cross(to) - line.level)
    if (start > 0.0) == (end > 0.0) { continue }
    spot = from.mix(to, start / (start - end))
    crossings.push(Crossing { edge: at, spot, is_entry: start > 0.0 })
  }

  crossings.sort_by(crossing => crossing.spot.dot(line.along))
  found = List.filled_by(crossings.size / 2, at => {
    Chord { entry: crossings[2 * at], exit: crossings[2 * at + 1] }
  })

  if found.all(chord => chord.entry.is_entry and not chord.exit.is_entry) { found } else { none }
}

// Returns the part of a ring that runs counterclockwise from one crossing to another.
pub fn walk(ring: [Point], from: Crossing, to: Crossing) -> List<Point> {
  var path = List<Point>()
  path.reserve(ring.size + 2)
  path.push(from.spot)
  if from.edge < to.edge {
    path.extend(ring[from.edge + 1..to.edge + 1])
  } else {
    path.extend(ring[from.edge + 1..])
    path.extend(ring[..to.edge + 1])
  }

  path.push(to.spot)
  path
}

pub fn chord_count(piece: Piece, line: Line) -> Int? { (try chords(piece.outer, line)).size }

// Cuts along one of the line's chords, counted from 0. It's none if there's no such chord, or if
// the line grazes a corner too closely to tell.
pub fn split(piece: Piece, line: Line, chord_index: Int) -> Split? {
  outer_chords = try chords(piece.outer, line)
  Chord { entry, exit } = try outer_chords.get(chord_index)

  var notches = List<Notch>(), untouched = List<Int>()
  for at, hole in piece.holes {
    found = try chords(hole, line)
    if found.size > 1 { return none }
    if found is [chord]
        and entry.spot.dot(line.along)
          < chord.entry.spot.dot(line.along)
          < exit.spot.dot(line.along) {
      notches.push(Notch { hole: at, chord })
    } else {
      untouched.push(at)
    }
  }

  // The left piece's edge comes back along the cut from its entry, and the right's from its exit.
  notches.sort_by(notch => notch.chord.entry.spot.dot(line.along))
  var left = Piece { outer: walk(piece.outer, exit, entry) }
  var right = Piece { outer: walk(piece.outer, entry, exit) }
  for notch in notches {
    left.outer.append(walk(piece.holes[notch.hole], notch.chord.exit, notch.chord.entry).reversed())
  }

  for notch in notches.reversed() {
    right.outer.append(
      walk(piece.holes[notch.hole], notch.chord.entry, notch.chord.exit).reversed()
    )
  }

  for at in untouched {
    hole = piece.holes[at]
    edit side = if geometry.encloses(left.outer, geometry.centroid(hole)) { left } else { right }
    side.holes.push(hole)
  }

  cut = Cut { segment: Segment { from: entry.spot, to: exit.spot }, line, chord_index }
  Split { cut, left, right }
}

// Makes the cuts in order, and returns the pieces that they leave. The left of each cut is finished
// before its right. It's none if a cut doesn't go from edge to edge of a piece that's still to
// come.
pub fn make_cuts(top: Piece, cuts: [Cut]) -> List<Piece>? {
  claim if result is some(pieces) { pieces.size == cuts.size + 1 }

  var finished = List<Piece>(), waiting: List<Piece> = [top]
  for cut in cuts {
    loop {
      piece = try waiting.pop()
      if split(piece, cut.line, cut.chord_index) is some(parts) and parts.cut == cut {
        waiting.append([parts.right, parts.left])
        break
      }

      finished.push(piece)
    }
  }

  finished + waiting.reversed()
}
