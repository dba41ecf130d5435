import math { pi }
import ./order { Hundredths, Order }
import ./samples { Dowel, wedge_tier }
import ./slabs { MisplacedSupport }

// A 24 cm round with these supports pulled out.
fn cake(dowels: [Dowel]) -> Piece {
  slabs.of(Order { guests: 12, tiers: [wedge_tier(24, 10, dowels)] })[0].top
}

// Returns how much each wedge lacks of its share of the whole circle, in square millimetres.
fn losses(top: Piece, count: Int) -> List<F64>? {
  share = pi * 120.0 * 120.0 / F64(count)
  (try cut(top, count)).servings.map(wedge => (share - wedge.area()).round().abs())
}

test "one serving isn't cut" {
  top = cake([(0, 0, 1)])
  expect cut(top, 1) == Layout { cuts: [], servings: [top] }
}

test "the cuts go from the middle to the edge, from the top and clockwise" {
  layout = cut(cake([]), 4) else panic("there are no holes")
  ends = layout.cuts.map(each => point(each.segment.to.x.round(), each.segment.to.y.round()))
  expect ends == [point(0.0, 120.0), point(120.0, 0.0), point(0.0, -120.0), point(-120.0, 0.0)]
  expect layout.cuts.all(each => each.segment.from == point(0.0, 0.0))
  expect layout.servings[0].covers(point(50.0, 50.0))
  expect layout.servings[1].covers(point(50.0, -50.0))
}

test "the wedges are equal, odd or even, and however many there are" {
  count = each(2, 3, 7, 8, 500)
  expect losses(cake([]), count) == List.filled(count, 0.0)
}

test "a hole comes out of the wedges that it lies in" {
  // A 2 cm hole is 314 mm².
  expect losses(cake([(5, 5, 2)]), 4) == [314.0, 0.0, 0.0, 0.0]
  expect losses(cake([(5, 0, 2)]), 4) == [157.0, 157.0, 0.0, 0.0]
  expect losses(cake([(0, 8, 2), (0, 4, 2)]), 4) == [314.0, 0.0, 0.0, 314.0]
  expect losses(cake([(0, 5, 2), (0, -5, 2)]), 3) == [157.0, 314.0, 157.0]
  expect losses(cake([(0, 0, 2)]), 2) == [157.0, 157.0]
  expect losses(cake([(0, 0, 2)]), 157) == List.filled(157, 2.0)
}

test "a hole that just touches a cut is in one wedge" {
  expect losses(cake([(1, 6, 2)]), 4) == [314.0, 0.0, 0.0, 0.0]
  expect losses(cake([(-1, 6, 2)]), 4) == [0.0, 0.0, 0.0, 314.0]
}

test "a hole that two cuts cross parts a wedge, unless it covers the middle" {
  expect cut(cake([(1, 0, 1.2)]), 12) == none and cut(cake([(1, 0, 1.2)]), 4) is not none
  expect cut(cake([(0.5, 0, 1.2)]), 12) is not none
}

test "a hole whose edge is at the very middle parts no wedge" {
  (x, y) = each((5, 0), (0, 5), (-5, 0), (0, -5), (3, 4), (-4, 3))
  top = cake([(Hundredths.units(10 * x), Hundredths.units(10 * y), 1)])
  expect cut(top, each(2, 4, 8, 12)) is not none
}

// Places and sizes are in half centimetres, so that a hole often touches a cut or the middle.
type Place = Int where -16 <= it <= 16
type Width = Int where 1 <= it <= 12
type Holes = List<(Place, Place, Width)> where it.size <= 4
type Count = Int where 2 <= it <= 40

fn halves(count: Int) -> Hundredths { Hundredths.units(50 * count) }

// Counts the cuts that pass through a true circle of this radius, which is clear of the middle.
fn cuts_through(center: Point, radius: F64, count: Int) -> Int {
  List.filled_by(count, at => 2.0 * pi * F64(at) / F64(count)).count(angle => {
    center.x * angle.sin() + center.y * angle.cos() > 0.0
      and (center.x * angle.cos() - center.y * angle.sin()).abs() < radius
  })
}

fn check_whole_or_parted(holes: Holes, count: Count) {
  top = cake(
    holes.map(((x, y, width)) => (halves(x), halves(y), halves(width)))
  ) catch MisplacedSupport(_) {
    return
  }

  circles = holes.map(((x, y, width)) => (point(F64(x), F64(y)), F64(width) / 2.0))
  if cut(top, count) is some(layout) {
    expect layout.servings.all(wedge => wedge.is_connected())
    expect layout.servings.sum(wedge => wedge.area()).is_near(top.area(), 1e-6)
    expect not circles.any(((center, radius)) => {
      center.length() > 1.01 * radius and cuts_through(center, 0.99 * radius, count) >= 2
    })
  } else {
    expect circles.any(((center, radius)) => {
      center.length() > radius and cuts_through(center, 1.01 * radius, count) >= 2
    })
  }
}

test "wedges are whole and lose nothing, or else two cuts cross a hole" (
  holes: Holes,
  count: Count,
) {
  check_whole_or_parted(holes, count)
}

test "the same goes for each hole around the middle" {
  for x in -3..=3 {
    for y in -3..=3 {
      for width in [1, 2, 4] {
        for count in [2, 3, 4, 7, 8, 12] { check_whole_or_parted([(x, y, width)], count) }
      }
    }
  }
}
