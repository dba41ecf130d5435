// These tests run the real main on a simulated machine, and read what it tells the baker. The ones
// in saving.tests and sheet_counts.tests run it with the same helpers.
import server/scenarios { CommandResult, read_file, run_command, write_file }
import ./order { Length, Tolerance }
import ./order_json { heart, numeral, round, tier }
import ./samples { Dowel, round_tier }

pub fn with_tool(scene: fn()) { scenarios.run(main, autostart: false, files: [], scene) }

pub fn write_order(name: Str, guests: Int, tiers: [Text]) {
  write_file(name, order_json.of(guests, tiers))
}

pub fn run_order(guests: Int, tiers: [Text], tolerance: Tolerance? = none) -> CommandResult {
  write_file("order.json", order_json.of(guests, tiers, tolerance))
  run_command("order.json out")
}

pub fn saved(name: Str) -> Text { read_file("out/{name}") else panic("{name} wasn't saved") }

pub fn saved_files() -> List<Text?> {
  ["template.svg", "card.svg", "sheets.html"].map(name => read_file("out/{name}"))
}

// Runs an order that has to be accepted, and returns the summary.
pub fn print_order(json: Str, options: Str) -> Text {
  write_file("order.json", json)
  outcome = run_command("order.json out {options}")
  expect outcome.exit_code == 0 and outcome.stderr == ""
  expect outcome.stdout.contains("\n{saved("sheets.html").count("<svg")} sheets of ")
  outcome.stdout
}

pub fn equal_servings(guests: Int, millilitres: Int) -> CommandResult {
  CommandResult {
    stdout: "{guests} servings, within 0.0% of each other (tolerance 10%)\n"
      + "  tier 1: {guests} servings of about {millilitres} ml\n",
  }
}

// Saves without running main, for a test that has a disk of its own.
pub fn save_guide(guests: Int, paper: Paper?) {
  guide = Guide(Order { guests, tiers: [round_tier(20, 5)] })
  save(guide, :en, paper.map(chosen => sheets.draw(guide, :en, chosen)), "out")
}

// Orders that get a guide

test "the baker is told how the servings are shared" with scenarios {
  with_tool(() => {
    expect run_order(26, [tier(round(15)), tier(round(30))]) == CommandResult {
      stdout: """
        26 servings, within 5.0% of each other (tolerance 10%)
          tier 1: 5 servings of about 353 ml
          tier 2: 21 servings of about 337 ml

        """,
    }
  })
}

test "a small 3 still gets a guide, though its best layout has a flap" with scenarios {
  with_tool(() => {
    expect run_order(11, [tier(numeral("3", 18), 6)]) == equal_servings(11, 72)
  })
}

test "a 3 that has room for its servings gets a guide" with scenarios {
  set_time_limit(120s)
  (guests, three, millilitres) = each(
    (24, tier(numeral("3", 22, width: 26), 6), 82),
    (17, tier(numeral("3", 28), 6, dowels: [(7, 5, 1.5)]), 113),
    (18, tier(numeral("3", 24, width: 16), 6), 73),
  )
  with_tool(() => {
    expect run_order(guests, [three]) == equal_servings(guests, millilitres)
  })
}

test "a tier that declines wedges or supports is cut as if it hadn't said" with scenarios {
  outline = each(round(15), heart(20), numeral("0", 30))
  with_tool(() => {
    silent = (run_order(10, [tier(outline)]), saved_files())
    expect silent.0.exit_code == 0
    expect (run_order(10, [tier(outline, wedges: "false")]), saved_files()) == silent
    expect (run_order(10, [tier(outline, dowels: [])]), saved_files()) == silent
  })
}

test "the summary counts a tier's wedges, unless it has one serving" with scenarios {
  (guests, diameter, height, first, second): (Int, Length, Length, Str, Str) = each(
    (8, 15, 10, "8 servings", "8 wedges of about 221 ml"),
    (7, 20, 8, "7 servings", "7 wedges of about 359 ml"),
    (2, 12, 6, "2 servings", "2 wedges of about 339 ml"),
    (1, 10, 5, "1 serving", "1 serving of about 393 ml"),
  )
  options = each("", " --language en")
  with_tool(() => {
    write_order("order.json", guests, [tier(round(diameter), height, wedges: "true")])
    expect run_command("order.json out{options}") == CommandResult {
      stdout: "{first}, within 0.0% of each other (tolerance 10%)\n  tier 1: {second}\n",
    }
  })
}

test "only the tier that asks for wedges has them" with scenarios {
  with_tool(() => {
    expect run_order(30, [tier(round(15), wedges: "true"), tier(round(25), wedges: "false")]).stdout
      == """
        30 servings, within 1.0% of each other (tolerance 10%)
          tier 1: 8 wedges of about 221 ml
          tier 2: 22 servings of about 223 ml

        """
    expect run_order(10, [tier(heart(20), 7, wedges: "false")]).stdout == """
      10 servings, within 0.0% of each other (tolerance 10%)
        tier 1: 10 servings of about 203 ml

      """
  })
}

test "wedges are cut around a dowel in the middle, and printed" with scenarios {
  json = order_json.of(12, [tier(round(24), dowels: [(0, 0, 1.2)], wedges: "true")])
  with_tool(() => {
    expect print_order(json, "--paper a4") == """
      12 servings, within 0.0% of each other (tolerance 10%)
        tier 1: 12 wedges of about 376 ml
      3 sheets of A4: 2 for the template and 1 for the card

      """
  })
}

test "many wedges are cut around a thin dowel in the middle" with scenarios {
  with_tool(() => {
    expect run_order(24, [tier(round(30), dowels: [(0, 0, 0.6)], wedges: "true")])
      == CommandResult {
        stdout: "24 servings, within 0.0% of each other (tolerance 10%)\n"
          + "  tier 1: 24 wedges of about 294 ml\n",
      }
  })
}

test "a tier in rows takes the serving that would make wedges too thin" with scenarios {
  tiers = [tier(round(30), 2.5), tier(round(15), wedges: "true")]
  with_tool(() => {
    expect run_order(42, tiers, tolerance: 11) == CommandResult {
      stdout: """
        42 servings, within 10.0% of each other (tolerance 11%)
          tier 1: 22 servings of about 80 ml
          tier 2: 20 wedges of about 88 ml

        """,
    }
  })
}

// Orders that no layout passes

fn refused(reason: Str) -> CommandResult {
  CommandResult { exit_code: 1, stderr: "cakecut: no layout passes: {reason}\n" }
}

test "the baker is told why no layout passes" with scenarios {
  advice = "Try fewer guests, a wider and lower cake, or a smaller min_thickness."
  with_tool(() => {
    expect run_order(22, [tier(round(10))])
      == refused("each one tried for tier 1 has a piece too thin to lift (under 2 cm). {advice}")
    expect run_order(500, [tier(round(10))])
      == refused("the cake has no room for 500 servings 2 cm thick. {advice}")
    expect run_order(1, [tier(round(1))])
      == refused("the cake has no room for 1 serving 2 cm thick. {advice}")
    expect run_order(1, [tier(round(10)), tier(round(20))])
      == refused("each tier or digit needs a guest of its own, so this cake is for at least 2.")
    expect run_order(2, [tier(round(15), 5), tier(numeral("15", 30), 7)])
      == refused("each tier or digit needs a guest of its own, so this cake is for at least 3.")
    expect run_order(9, [tier(round(20)), tier(round(20))]) == refused(
      "the tiers or digits can't share 9 servings evenly enough. "
        + "Try other sizes or another number of guests, or a tolerance_percent of 25.1."
    )
    expect run_order(2, [tier(round(10)), tier(round(20))]) == refused(
      "the tiers or digits can't share 2 servings evenly enough. "
        + "Try other sizes or another number of guests."
    )
  })
}

test "the baker is told why no wedges pass" with scenarios {
  advice = "Try moving the supports, fewer guests, or that tier without wedges"
  with_tool(() => {
    expect run_order(21, [tier(round(15), wedges: "true")]) == refused(
      "each one tried for tier 1 has a piece too thin to lift (under 2 cm). "
        + "Try fewer guests, a wider and lower cake, or a smaller min_thickness. "
        + "Without wedges, that tier may give more servings."
    )
    expect run_order(12, [tier(round(24), dowels: [(1, 0, 1.2)], wedges: "true")])
      == refused("a support's hole would leave a wedge of tier 1 in two pieces. {advice}.")
    expect run_order(4, [tier(round(24), dowels: [(5, 5, 4)], wedges: "true")]) == refused(
      "the supports' holes leave the wedges of tier 1 too uneven for the tolerance. "
        + "{advice}, or a tolerance_percent of 12.6."
    )
    expect read_file("out/template.svg") == none
  })
}

test "the tolerance that's advised allows for the holes in wedges, and works" with scenarios {
  tiers = [tier(round(20), 4), tier(round(24), dowels: [(5, 5, 4)], wedges: "true")]
  with_tool(() => {
    expect run_order(5, tiers) == refused(
      "the tiers or digits can't share 5 servings evenly enough. "
        + "Try other sizes or another number of guests, or a tolerance_percent of 25.1."
    )
    expect run_order(5, tiers, tolerance: 20) == refused(
      "the supports' holes leave the wedges of tier 2 too uneven for the tolerance. "
        + "Try moving the supports, fewer guests, or that tier without wedges, "
        + "or a tolerance_percent of 25.1."
    )
    expect run_order(5, tiers, tolerance: 25.1) == CommandResult {
      stdout: """
        5 servings, within 25.0% of each other (tolerance 25.1%)
          tier 1: 1 serving of about 1257 ml
          tier 2: 4 wedges of about 1100 ml

        """,
    }
  })
}

fn thinned_by_holes(tier_number: Int) -> CommandResult {
  refused(
    "the supports' holes leave a wedge of tier {tier_number} too thin to lift (under 2 cm). "
      + "Try moving the supports, fewer guests, or that tier without wedges."
  )
}

test "the baker is told when it's the supports that make wedges too thin" with scenarios {
  four: List<Dowel> = [(5, 0, 1), (-5, 0, 1), (0, 5, 1), (0, -5, 1)]
  three: List<Dowel> = [(0, 7.1, 1.2), (6.1, -3.5, 1.2), (-6.1, -3.5, 1.2)]
  with_tool(() => {
    expect run_order(12, [tier(round(25), dowels: four, wedges: "true")]) == thinned_by_holes(1)
    expect run_order(30, [
      tier(round(15), wedges: "true"),
      tier(round(25), dowels: three, wedges: "true"),
    ]) == thinned_by_holes(2)

    // This pillar leaves too little cake for 30 servings of any shape.
    expect run_order(30, [tier(round(25), dowels: [(0, 0, 23)], wedges: "true")])
      == thinned_by_holes(1)
  })
}

test "the supports aren't blamed for wedges that are too thin without them" with scenarios {
  guests = each(24, 500)
  with_tool(() => {
    bare = run_order(guests, [tier(round(15), wedges: "true")])
    expect bare.exit_code == 1 and bare.stderr.contains("a wider and lower cake")
    expect run_order(guests, [tier(round(15), dowels: [(0, 0, 0.6)], wedges: "true")]) == bare
  })
}

// Mistakes

test "an order that's missing or mistaken exits with 2" with scenarios {
  with_tool(() => {
    expect run_command("x out")
      == CommandResult { exit_code: 2, stderr: "cakecut: \"x\": no such file or folder\n" }
    expect run_order(0, [tier(round(20))]) == CommandResult {
      exit_code: 2,
      stderr: "cakecut: the order isn't valid: \"guests\": must be at least 1\n",
    }

    expect run_order(8, [tier(round(20), dowels: [(10, 0, 1)])]) == CommandResult {
      exit_code: 2,
      stderr: "cakecut: support 1 of tier 1 has to be wholly inside the cake, "
        + "and clear of the other supports\n",
    }
  })
}

test "a heart or a numeral in wedges exits with 2, and so does any other value" with scenarios {
  other = tier(each(heart(20), numeral("0", 30)), 7, wedges: "true")
  with_tool(() => {
    expect run_order(10, [other]) == CommandResult {
      exit_code: 2,
      stderr: "cakecut: tier 1 has to be round to be cut in wedges\n",
    }

    expect run_order(1, [tier(round(15), wedges: "true"), other]) == CommandResult {
      exit_code: 2,
      stderr: "cakecut: tier 2 has to be round to be cut in wedges\n",
    }

    outcome = run_order(8, [tier(round(15), wedges: `"yes"`)])
    expect outcome.exit_code == 2 and outcome.stdout == "" and outcome.stderr.contains("wedges")
    expect read_file("out/template.svg") == none
  })
}

test "any other paper exits with 2" with scenarios {
  name = each("a5", "A4", "a", "lett")
  with_tool(() => {
    write_order("order.json", 12, [tier(round(18))])
    outcome = run_command("order.json out --paper {name}")
    expect outcome.exit_code == 2 and outcome.stdout == "" and outcome.stderr.contains("--paper")
    expect read_file("out/template.svg") == none
  })
}
