// Chooses where each cut's number goes, so that there's no doubt which cut it belongs to.
import ./geometry { Point, Segment }
import ./piece { Piece }

// Places along a cut to try, on each side of its middle.
const steps = 9

// Returns a spot on each cut, in order, for a round badge of this radius.
pub fn place(top: Piece, cuts: [Segment], radius: F64) -> List<Point> {
  var spots = List<Point>()
  for at, cut in cuts {
    middle = cut.from.mix(cut.to, 0.5)
    reach = cut.length() / 2.0 + 4.0 * radius
    other_cuts = (cuts[..at] + cuts[at + 1..]).filter(other => other.distance_to(middle) < reach)
    other_spots = spots.filter(spot => (spot - middle).length() < reach)

    // Room beyond twice the radius is no better, so of the roomy spots, the most central one wins.
    best = candidates(cut).min_by(spot => {
      var room = min(2.0 * radius, top.depth_at(spot))
      for other in other_cuts { room = min(room, other.distance_to(spot)) }
      for other in other_spots { room = min(room, (other - spot).length() - radius) }
      (-room, (spot - middle).length())
    })

    spots.push(best else panic("there's a candidate"))
  }

  spots
}

fn candidates(cut: Segment) -> List<Point> {
  List.filled_by(2 * steps + 1, at => cut.from.mix(cut.to, F64(at + 1) / F64(2 * steps + 2)))
}
