// These tests run the real main on a simulated machine.
import system { FakeDisk }
import server/scenarios { CommandResult, check_concurrent, read_file, run_command, write_file }
import ./order { Length }
import ./order_json { heart, numeral, round, tier }
import ./samples { Dowel, round_tier }

fn with_tool(scene: fn()) { scenarios.run(main, autostart: false, files: [], scene) }

fn write_order(name: Str, guests: Int, tiers: [Text]) {
  write_file(name, order_json.of(guests, tiers))
}

fn run_order(guests: Int, tiers: [Text]) -> CommandResult {
  write_order("order.json", guests, tiers)
  run_command("order.json out")
}

fn refused(reason: Str) -> CommandResult {
  CommandResult { exit_code: 1, stderr: "cakecut: no layout passes: {reason}\n" }
}

test "the baker is told how the servings are shared" with scenarios {
  with_tool(() => {
    expect run_order(26, [tier(round(15)), tier(round(30))]) == CommandResult {
      stdout: """
        26 servings, within 5.0% of each other (tolerance 10%)
          tier 1: 5 servings of about 353 ml
          tier 2: 21 servings of about 337 ml

        """,
    }
  })
}

test "the baker is told why no layout passes" with scenarios {
  advice = "Try fewer guests, a wider and lower cake, or a smaller min_thickness."
  with_tool(() => {
    expect run_order(22, [tier(round(10))])
      == refused("each one tried for tier 1 has a piece too thin to lift (under 2 cm). {advice}")
    expect run_order(500, [tier(round(10))])
      == refused("the cake has no room for 500 servings 2 cm thick. {advice}")
    expect run_order(1, [tier(round(1))])
      == refused("the cake has no room for 1 serving 2 cm thick. {advice}")
    expect run_order(1, [tier(round(10)), tier(round(20))])
      == refused("each tier or digit needs a guest of its own, so this cake is for at least 2.")
    expect run_order(9, [tier(round(20)), tier(round(20))]) == refused(
      "the tiers or digits can't share 9 servings evenly enough. "
        + "Try other sizes or another number of guests, or a tolerance_percent of 25.1."
    )
    expect run_order(2, [tier(round(10)), tier(round(20))]) == refused(
      "the tiers or digits can't share 2 servings evenly enough. "
        + "Try other sizes or another number of guests."
    )
  })
}

test "an order that's missing or mistaken exits with 2" with scenarios {
  with_tool(() => {
    expect run_command("x out")
      == CommandResult { exit_code: 2, stderr: "cakecut: \"x\": no such file or folder\n" }
    expect run_order(0, [tier(round(20))]) == CommandResult {
      exit_code: 2,
      stderr: "cakecut: the order isn't valid: \"guests\": must be at least 1\n",
    }

    expect run_order(8, [tier(round(20), dowels: [(10, 0, 1)])]) == CommandResult {
      exit_code: 2,
      stderr: "cakecut: support 1 of tier 1 has to be wholly inside the cake, "
        + "and clear of the other supports\n",
    }
  })
}

fn saved(name: Str) -> Text { read_file("out/{name}") else panic("{name} wasn't saved") }

test "the guide is saved in Portuguese, unless English is asked for" with scenarios {
  with_tool(() => {
    expect run_order(8, [tier(round(20))]).exit_code == 0
    expect saved("template.svg").contains("8 fatias") and saved("card.svg").contains("8 fatias")
    expect run_command("order.json out --language en").exit_code == 0
    expect saved("template.svg").contains("8 servings") and saved("card.svg").contains("8 servings")
  })
}

test "each file holds its own drawing of the order, in place of the last order's" with scenarios {
  guide = Guide(Order { guests: 5, tiers: [round_tier(10, 10), round_tier(20, 10)] })
  with_tool(() => {
    expect run_order(8, [tier(round(20))]).exit_code == 0
    expect run_order(5, [tier(round(10)), tier(round(20))]).exit_code == 0
    expect saved("template.svg") == template.draw(guide, :pt)
    expect saved("card.svg") == card.draw(guide, :pt)
  })
}

test "a refused order saves nothing" with scenarios {
  with_tool(() => {
    expect run_order(22, [tier(round(10))]).exit_code == 1
    expect read_file("out/template.svg") == none and read_file("out/card.svg") == none
  })
}

test "a guide that can't be saved exits with 3" with scenarios {
  with_tool(() => {
    write_file("out", "a file is in the way")
    outcome = run_order(8, [tier(round(20))])
    expect outcome.exit_code == 3 and outcome.stdout == ""
    expect outcome.stderr.starts_with("cakecut: the guide wasn't saved: ")
  })
}

// Runs an order that has to be accepted, and returns the summary.
fn print_order(json: Str, options: Str) -> Text {
  write_file("order.json", json)
  outcome = run_command("order.json out {options}")
  expect outcome.exit_code == 0 and outcome.stderr == ""
  expect outcome.stdout.contains("\n{saved("sheets.html").count("<svg")} sheets of ")
  outcome.stdout
}

test "a cake that fits a sheet exactly takes one" with scenarios {
  json = order_json.of(12, [tier(round(18), 8)])
  with_tool(() => {
    expect print_order(json, "--paper a4") == """
      12 servings, within 0.0% of each other (tolerance 10%)
        tier 1: 12 servings of about 170 ml
      2 sheets of A4: 1 for the template and 1 for the card

      """
  })
}

test "each tier takes the fewest sheets, to a tenth of a millimetre" with scenarios {
  json = order_json.of(70, [tier(round(18.01), 8), tier(round(25.2), 8), tier(round(36.01), 8)])
  with_tool(() => {
    expect print_order(json, "--paper a4") == """
      70 servings, within 2.2% of each other (tolerance 10%)
        tier 1: 10 servings of about 204 ml
        tier 2: 20 servings of about 200 ml
        tier 3: 40 servings of about 204 ml
      12 sheets of A4: 10 for the template and 2 for the card

      """
  })
}

test "each digit takes its own sheets, turned to save some" with scenarios {
  json = order_json.of(40, [tier(numeral("15", 35, width: 24), 6)], title: "15 anos da Júlia")
  with_tool(() => {
    expect print_order(json, "--paper a4") == """
      40 servings, within 2.0% of each other (tolerance 10%)
        tier 1: 40 servings of about 160 ml
      5 sheets of A4: 4 for the template and 1 for the card

      """
  })
}

test "the wedding's card takes one sheet of A3" with scenarios {
  with_tool(() => {
    expect print_order(samples.wedding_json, "--paper a3") == """
      90 servings, within 2.9% of each other (tolerance 5%)
        tier 1: 10 servings of about 114 ml
        tier 2: 26 servings of about 116 ml
        tier 3: 54 servings of about 117 ml
      5 sheets of A3: 4 for the template and 1 for the card

      """
  })
}

test "Letter's window is shorter than A4's" with scenarios {
  json = order_json.of(20, [tier(round(24), 7)])
  with_tool(() => {
    expect print_order(json, "--paper letter --language en") == """
      20 servings, within 0.0% of each other (tolerance 10%)
        tier 1: 20 servings of about 158 ml
      5 sheets of Letter: 4 for the template and 1 for the card

      """
  })
}

test "a card that has grown takes a sheet for each panel" with scenarios {
  set_time_limit(120s)
  json = order_json.of(232, [tier(round(20), 8), tier(round(50), 8)])
  with_tool(() => {
    expect print_order(json, "--paper a4") == """
      232 servings, within 0.0% of each other (tolerance 10%)
        tier 1: 32 servings of about 79 ml
        tier 2: 200 servings of about 79 ml
      10 sheets of A4: 8 for the template and 2 for the card

      """
  })
}

test "any other paper exits with 2" with scenarios {
  name = each("a5", "A4", "a", "lett")
  with_tool(() => {
    write_order("order.json", 12, [tier(round(18))])
    outcome = run_command("order.json out --paper {name}")
    expect outcome.exit_code == 2 and outcome.stdout == "" and outcome.stderr.contains("--paper")
    expect read_file("out/template.svg") == none
  })
}

test "a template of over 100 sheets exits with 2, even if no layout would pass" with scenarios {
  with_tool(() => {
    for guests in [4, 1_000_000] {
      write_order("order.json", guests, [tier(round(210))])
      expect run_command("order.json out --paper a4") == CommandResult {
        exit_code: 2,
        stderr: "cakecut: the template would take 108 sheets of A4, and the most is 100. "
          + "Without --paper, it's saved whole for a print shop.\n",
      }
    }

    expect run_order(4, [tier(round(210))]).exit_code == 0
  })
}

test "the limit is on the template's sheets, and 100 are allowed" with scenarios {
  with_tool(() => {
    write_order("order.json", 100, List.filled(100, tier(round(5))))
    expect run_command("order.json out --paper a4").stdout
      .ends_with("150 sheets of A4: 100 for the template and 50 for the card\n")
    write_order("order.json", 101, List.filled(101, tier(round(5))))
    expect run_command("order.json out --paper a4").exit_code == 2
  })
}

fn saved_files() -> List<Text?> {
  ["template.svg", "card.svg", "sheets.html"].map(name => read_file("out/{name}"))
}

test "the paper changes neither the template nor the card" with scenarios {
  paper = each(Paper.all)
  guide = Guide(Order { guests: 5, tiers: [round_tier(10, 10), round_tier(20, 10)] })
  with_tool(() => {
    expect run_order(5, [tier(round(10)), tier(round(20))]).exit_code == 0
    plain = saved_files()
    expect run_command("order.json out --paper {paper.name}").exit_code == 0
    expect saved_files()[..2] == plain[..2]
    expect saved("sheets.html") == sheets.draw(guide, :pt, paper).html
    expect run_command("order.json out --paper {paper.name} --language en").exit_code == 0
    expect saved("sheets.html") == sheets.draw(guide, :en, paper).html
  })
}

test "a refused order leaves the old sheets, and a guide without paper removes them"
    with scenarios {
  with_tool(() => {
    write_order("order.json", 8, [tier(round(20))])
    expect run_command("order.json out --paper a4").exit_code == 0
    before = saved_files()
    expect before.all(file => file is not none)

    expect run_order(22, [tier(round(10))]).exit_code == 1
    expect run_command("order.json out --paper a3").exit_code == 1
    write_order("order.json", 4, [tier(round(210))])
    expect run_command("order.json out --paper a4").exit_code == 2
    expect saved_files() == before

    expect run_order(6, [tier(round(20))]).exit_code == 0
    expect read_file("out/sheets.html") == none
  })
}

test "two runs into one folder leave one order's guide, with or without sheets" with scenarios {
  (first, second) = each(("", ""), (" --paper a4", ""), (" --paper a4", " --paper a3"))
  with_tool(() => {
    write_order("two.json", 2, [tier(round(20))])
    write_order("three.json", 3, [tier(round(20))])
    check_concurrent("two.json out{first}", "three.json out{second}")
  })
}

fn save_guide(guests: Int, paper: Paper?) {
  guide = Guide(Order { guests, tiers: [round_tier(20, 5)] })
  save(guide, :en, paper.map(chosen => sheets.draw(guide, :en, chosen)), "out")
}

fn is_new(name: Str) -> Bool { io.read_text("out/{name}").contains("3 servings") }

test "after a power cut, no file is beside another order's"
    with Fs, Disk, FileInfo, FileControl = FakeDisk.new() {
  save_guide(2, each(none, some(Paper.a4)))
  (steps, paper) = (each(0..=24), each(none, some(Paper.a4)))
  Disk.power_loss_after = steps
  save_guide(3, paper) catch io.Error(_) {
    // The last power loss comes after the whole save, so every moment before it is tried.
    expect steps < 24
  }

  Disk.restart(each(0..4))
  is_template_new = is_new("template.svg")
  if io.exists("out/card.svg") { expect is_new("card.svg") == is_template_new }
  if io.exists("out/sheets.html") {
    expect io.exists("out/card.svg") and is_new("sheets.html") == is_template_new
  }
}

test "a heart or a numeral in wedges exits with 2, and so does any other value" with scenarios {
  other = tier(each(heart(20), numeral("0", 30)), 7, wedges: "true")
  with_tool(() => {
    expect run_order(10, [other]) == CommandResult {
      exit_code: 2,
      stderr: "cakecut: tier 1 has to be round to be cut in wedges\n",
    }

    expect run_order(1, [tier(round(15), wedges: "true"), other]) == CommandResult {
      exit_code: 2,
      stderr: "cakecut: tier 2 has to be round to be cut in wedges\n",
    }

    outcome = run_order(8, [tier(round(15), wedges: `"yes"`)])
    expect outcome.exit_code == 2 and outcome.stdout == "" and outcome.stderr.contains("wedges")
    expect read_file("out/template.svg") == none
  })
}

test "a tier that declines wedges or supports is cut as if it hadn't said" with scenarios {
  outline = each(round(15), heart(20), numeral("0", 30))
  with_tool(() => {
    silent = (run_order(10, [tier(outline)]), saved_files())
    expect silent.0.exit_code == 0
    expect (run_order(10, [tier(outline, wedges: "false")]), saved_files()) == silent
    expect (run_order(10, [tier(outline, dowels: [])]), saved_files()) == silent
  })
}

test "the summary counts a tier's wedges, unless it has one serving" with scenarios {
  (guests, diameter, height, first, second): (Int, Length, Length, Str, Str) = each(
    (8, 15, 10, "8 servings", "8 wedges of about 221 ml"),
    (7, 20, 8, "7 servings", "7 wedges of about 359 ml"),
    (2, 12, 6, "2 servings", "2 wedges of about 339 ml"),
    (1, 10, 5, "1 serving", "1 serving of about 393 ml"),
  )
  options = each("", " --language en")
  with_tool(() => {
    write_order("order.json", guests, [tier(round(diameter), height, wedges: "true")])
    expect run_command("order.json out{options}") == CommandResult {
      stdout: "{first}, within 0.0% of each other (tolerance 10%)\n  tier 1: {second}\n",
    }
  })
}

test "only the tier that asks for wedges has them" with scenarios {
  with_tool(() => {
    expect run_order(30, [tier(round(15), wedges: "true"), tier(round(25), wedges: "false")]).stdout
      == """
        30 servings, within 1.0% of each other (tolerance 10%)
          tier 1: 8 wedges of about 221 ml
          tier 2: 22 servings of about 223 ml

        """
    expect run_order(10, [tier(heart(20), 7, wedges: "false")]).stdout == """
      10 servings, within 0.0% of each other (tolerance 10%)
        tier 1: 10 servings of about 203 ml

      """
  })
}

test "wedges are cut around a dowel in the middle, and printed" with scenarios {
  json = order_json.of(12, [tier(round(24), dowels: [(0, 0, 1.2)], wedges: "true")])
  with_tool(() => {
    expect print_order(json, "--paper a4") == """
      12 servings, within 0.0% of each other (tolerance 10%)
        tier 1: 12 wedges of about 376 ml
      3 sheets of A4: 2 for the template and 1 for the card

      """
  })
}

test "the baker is told why no wedges pass" with scenarios {
  advice = "Try moving the supports, fewer guests, or that tier without wedges"
  with_tool(() => {
    expect run_order(21, [tier(round(15), wedges: "true")]) == refused(
      "each one tried for tier 1 has a piece too thin to lift (under 2 cm). "
        + "Try fewer guests, a wider and lower cake, or a smaller min_thickness. "
        + "Without wedges, that tier may give more servings."
    )
    expect run_order(12, [tier(round(24), dowels: [(1, 0, 1.2)], wedges: "true")])
      == refused("a support's hole would leave a wedge of tier 1 in two pieces. {advice}.")
    expect run_order(4, [tier(round(24), dowels: [(5, 5, 4)], wedges: "true")]) == refused(
      "the supports' holes leave the wedges of tier 1 too uneven for the tolerance. "
        + "{advice}, or a tolerance_percent of 12.6."
    )
    expect read_file("out/template.svg") == none
  })
}

fn thinned_by_holes(tier_number: Int) -> CommandResult {
  refused(
    "the supports' holes leave a wedge of tier {tier_number} too thin to lift (under 2 cm). "
      + "Try moving the supports, fewer guests, or that tier without wedges."
  )
}

test "the baker is told when it's the supports that make wedges too thin" with scenarios {
  four: List<Dowel> = [(5, 0, 1), (-5, 0, 1), (0, 5, 1), (0, -5, 1)]
  three: List<Dowel> = [(0, 7.1, 1.2), (6.1, -3.5, 1.2), (-6.1, -3.5, 1.2)]
  with_tool(() => {
    expect run_order(12, [tier(round(25), dowels: four, wedges: "true")]) == thinned_by_holes(1)
    expect run_order(30, [
      tier(round(15), wedges: "true"),
      tier(round(25), dowels: three, wedges: "true"),
    ]) == thinned_by_holes(2)

    // This pillar leaves too little cake for 30 servings of any shape.
    expect run_order(30, [tier(round(25), dowels: [(0, 0, 23)], wedges: "true")])
      == thinned_by_holes(1)
  })
}

test "the supports aren't blamed for wedges that are too thin without them" with scenarios {
  guests = each(24, 500)
  with_tool(() => {
    bare = run_order(guests, [tier(round(15), wedges: "true")])
    expect bare.exit_code == 1 and bare.stderr.contains("a wider and lower cake")
    expect run_order(guests, [tier(round(15), dowels: [(0, 0, 0.6)], wedges: "true")]) == bare
  })
}

fn equal_servings(guests: Int, millilitres: Int) -> CommandResult {
  CommandResult {
    stdout: "{guests} servings, within 0.0% of each other (tolerance 10%)\n"
      + "  tier 1: {guests} servings of about {millilitres} ml\n",
  }
}

test "a small 3 still gets a guide, though its best layout has a flap" with scenarios {
  with_tool(() => {
    expect run_order(11, [tier(numeral("3", 18), 6)]) == equal_servings(11, 72)
  })
}

test "a 3 that has room for its servings gets a guide" with scenarios {
  set_time_limit(120s)
  (guests, three, millilitres) = each(
    (24, tier(numeral("3", 22, width: 26), 6), 82),
    (17, tier(numeral("3", 28), 6, dowels: [(7, 5, 1.5)]), 113),
    (18, tier(numeral("3", 24, width: 16), 6), 73),
  )
  with_tool(() => {
    expect run_order(guests, [three]) == equal_servings(guests, millilitres)
  })
}

test "a folder that ends in /. is made, and saved to" with scenarios {
  with_tool(() => {
    write_order("order.json", 12, [tier(round(18), 8)])
    expect run_command("order.json out/.") == equal_servings(12, 170)
    expect saved("template.svg").contains("12 fatias") and saved("card.svg").contains("12 fatias")
  })
}

// These add nothing to a folder's path, before or after any of its names.
table Filler | text: Str {
  slash      | "/"
  dot        | "/."
}

type Fillers = List<Filler> where it.size <= 3

fn spelled(fillers: Fillers) -> Text { fillers.map(filler => filler.text).join("") }

test "however a folder is spelled, the guide is saved there as usual" (
  before: Fillers,
  between: Fillers,
  after: Fillers,
  is_there: Bool,
) with scenarios {
  with_tool(() => {
    write_order("order.json", 2, [tier(round(20))])
    usual = run_command("order.json usual --paper a4")
    if is_there { write_file("guides/out/sheets.html", "another order's") }
    folder = ".{spelled(before)}/guides{spelled(between)}/out{spelled(after)}"
    expect run_command("order.json {folder} --paper a4") == usual
    for name in ["template.svg", "card.svg", "sheets.html"] {
      expect read_file("guides/out/{name}") == read_file("usual/{name}")
    }
  })
}

test "a middle dowel's white disc changes nothing in the summary" with scenarios {
  with_tool(() => {
    expect run_order(24, [tier(round(30), dowels: [(0, 0, 0.6)], wedges: "true")])
      == CommandResult {
        stdout: "24 servings, within 0.0% of each other (tolerance 10%)\n"
          + "  tier 1: 24 wedges of about 294 ml\n",
      }
  })
}
