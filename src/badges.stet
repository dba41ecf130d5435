// Chooses where each cut's number goes, so that there's no doubt which cut it belongs to.
import ./geometry { Bounds, Point, Segment }
import ./piece { Piece }

// A round badge. One that's beside its cut, and not on it, has a pointer whose tip is on the cut.
pub data Badge { center: Point, tip: Point? = none }

// What a badge mustn't cover: another badge, or some of a support's cross.
pub data Disc { center: Point, radius: F64 }

// Places along a cut to try, on each side of its middle.
const steps = 9

// The space that's kept around a badge, as a share of its radius.
const padding = 0.05

// What a badge has to keep off: the cuts, the supports, and the badges so far with their pointers.
data Crowd { lines: List<Segment>, discs: List<Disc>, radius: F64 }

// A single spot to keep off.
pub fn Disc.dot(center: Point) -> Disc { Disc { center, radius: 0.0 } }

fn Disc.distance_to(self, spot: Point) -> F64 { (@center - spot).length() - @radius }

// Returns the radius of the largest badge that would fit here, up to twice the real one.
fn Crowd.room_at(self, spot: Point) -> F64 {
  var room = 2.0 * @radius
  for line in @lines { room = min(room, line.distance_to(spot)) }
  for disc in @discs { room = min(room, disc.distance_to(spot)) }
  room
}

fn Crowd.is_clear_at(self, spot: Point) -> Bool { @room_at(spot) >= (1.0 + padding) * @radius }

// Returns the part of the crowd that matters to a badge within this distance of a spot on the cut.
// The cut itself is left out.
fn Crowd.around(self, cut: Segment, spot: Point, distance: F64) -> Crowd {
  reach = distance + 4.0 * @radius
  Crowd {
    lines: @lines.filter(line => line.distance_to(spot) < reach and line != cut),
    discs: @discs.filter(disc => disc.distance_to(spot) < reach),
    radius: @radius,
  }
}

// It's none if the badge would hide the whole cut, or if the cut has no clear spot.
fn on_cut(cut: Segment, top: Piece, crowd: Crowd) -> Badge? {
  if cut.length() < 2.0 * (1.0 + padding) * crowd.radius { return none }
  near = crowd.around(cut, cut.middle(), cut.length() / 2.0)
  spots =
    List.filled_by(2 * steps + 1, at => cut.from.mix(cut.to, F64(at + 1) / F64(2 * steps + 2)))

  // Room beyond twice the radius is no better, so of the roomy spots, the most central one wins.
  center = try spots
    .filter(spot => near.is_clear_at(spot))
    .min_by(spot => (-min(near.room_at(spot), top.depth_at(spot)), (spot - cut.middle()).length()))
  Badge { center }
}

// Returns spots on circles around the center, from two radii away and outward.
fn circles(center: Point, radius: F64, count: Int) -> List<Point> {
  List.filled_by(24 * count, at => {
    center + geometry.heading(15.0 * F64(at % 24)).scale(radius * (2.0 + 0.25 * F64(at / 24)))
  })
}

// Finds the nearest clear spot whose pointer crosses the fewest other cuts. If there's no clear
// spot it looks further, which ends since there's room beyond the cake. If it has to stay within
// bounds that have no clear spot at all, the badge goes on the cut, crowded as that is.
fn beside_cut(cut: Segment, tip: Point, crowd: Crowd, allowed: Bounds? = none) -> Badge {
  var circle_count = 5
  loop {
    spots = circles(tip, crowd.radius, circle_count)
    reach = (spots[spots.size - 1] - tip).length()
    near = crowd.around(cut, tip, reach)
    best = spots
      .filter(spot => allowed.map(bounds => bounds.holds(spot)) else true)
      .filter(spot => near.is_clear_at(spot) and cut.distance_to(spot) > 1.5 * crowd.radius)
      .min_by(spot => near.lines.count(line => line.crosses(Segment { from: spot, to: tip })))
    if best is some(center) { return Badge { center, tip } }
    if allowed is some(bounds) and reach > bounds.extent().length() { return Badge { center: tip } }
    circle_count += 1
  }
}

fn Crowd.of(cuts: [Segment], supports: [Disc], radius: F64) -> Crowd {
  Crowd { lines: cuts, discs: supports, radius }
}

fn Crowd.add(edit self, badge: Badge) {
  if badge.tip is some(tip) { @lines.push(Segment { from: badge.center, to: tip }) }
  @discs.push(Disc { center: badge.center, radius: @radius })
}

// Returns a badge of this radius for each of a tier's cuts, in order. Slim wedges have no room
// beside a cut but beyond the cake's edge, so a pointer goes to the end of a wedge's cut.
pub fn place(
  tops: [Piece],
  cuts: [Segment],
  supports: [Disc],
  radius: F64,
  are_wedges: Bool = false,
) -> List<Badge> {
  var badges = List<Badge>(), crowd = Crowd.of(cuts, supports, radius)
  for cut in cuts {
    top = tops.min_by(top => geometry.distance_to_ring(top.outer, cut.middle()))
      else panic("a tier has a slab")
    tip = if are_wedges { cut.to } else { cut.middle() }
    badge = on_cut(cut, top, crowd) else beside_cut(cut, tip, crowd)
    crowd.add(badge)
    badges.push(badge)
  }

  badges
}

// Moves each of these cuts' badges that isn't wholly on the paper, and leaves the others alone.
pub fn bring_onto(
  paper: Bounds,
  take placed: List<Badge>,
  cuts: [Segment],
  supports: [Disc],
  radius: F64,
) -> List<Badge> {
  require placed.size == cuts.size

  allowed = paper.grown(-radius)
  var crowd = Crowd.of(cuts, supports, radius)
  for badge in placed {
    if allowed.holds(badge.center) { crowd.add(badge) }
  }

  for at, edit badge in placed {
    if allowed.holds(badge.center) { continue }
    badge = beside_cut(cuts[at], badge.tip else cuts[at].middle(), crowd, allowed)
    crowd.add(badge)
  }

  placed
}
