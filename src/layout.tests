import ./order { Heart, Numeral, Outline, Round }
import ./outlines
import ./samples { block }

fn plan(top: Piece, count: Int) -> Layout { find(top, count, 20.0) else panic("there's room") }

fn squareness(serving: Piece) -> F64 { serving.perimeter().powi(2) / (16.0 * serving.area()) }

test "one serving takes no cuts" {
  expect plan(block(50, 50), 1) == Layout { cuts: [], servings: [block(50, 50)] }
}

test "a block that holds squares is cut into squares" {
  layout = plan(block(160, 120), 12)
  expect layout.servings.size == 12
  expect layout.servings.all(serving => squareness(serving).is_near(1.0, 0.0001))
}

test "there's no layout when the servings would be too thin" {
  expect find(block(105, 21), 5, 20.0) is not none
  expect find(block(105, 21), 6, 20.0) == none
  expect find(block(500, 19), 1, 20.0) == none
}

test "every shape is divided into equal, compact servings" {
  outline: Outline = match each(0..12) {
    10 => :heart(Heart { length: 25, width: none })
    11 => :round(Round { diameter: 25 })
    digit => :numeral(Numeral { digits: "{digit}", length: 35, width: none })
  }

  count = each(11, 20)
  top = outlines.cakes(outline)[0]
  layout = plan(top, count)
  expect layout.servings.size == count and layout.cuts.size == count - 1
  for serving in layout.servings {
    expect (serving.area() * F64(count) / top.area()).is_near(1.0, 0.0001)
    expect serving.is_connected()

    // That's no worse than a rectangle that's five times as long as it's wide.
    expect squareness(serving) < 1.8
  }
}

test "a wide 3 is cut, though its likeliest first cuts all leave a neck" {
  set_time_limit(120s)
  top = outlines.cakes(:numeral(Numeral { digits: "3", length: 22.2, width: 25 }))[0]
  draft = dogged_search(Task { piece: top, count: 24, grain: geometry.heading(0.0) }, 20.0)
    else panic("there's room")
  expect draft.layout.servings.size == 24
  expect draft.layout.servings.all(serving => lifting.can_lift(serving, 20.0))
}
