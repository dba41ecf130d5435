// These tests run the real main on a simulated machine.
import system { FakeDisk }
import server/scenarios { CommandResult, check_concurrent, read_file, run_command, write_file }
import ./samples { round_tier }

fn with_tool(scene: fn()) { scenarios.run(main, autostart: false, files: [], scene) }

fn round(diameter: Int, supports: Str = "") -> Text {
  "\{\"outline\": \{\"shape\": \"round\", \"diameter\": {diameter}}, \"height\": 10, "
    + "\"supports\": [{supports}]}"
}

fn write_order(name: Str, guests: Int, tiers: [Text]) {
  write_file(name, "\{\"guests\": {guests}, \"tiers\": [{tiers.join(", ")}]}")
}

fn run_order(guests: Int, tiers: [Text]) -> CommandResult {
  write_order("order.json", guests, tiers)
  run_command("order.json out")
}

fn refused(reason: Str) -> CommandResult {
  CommandResult { exit_code: 1, stderr: "cakecut: no layout passes: {reason}\n" }
}

test "the baker is told how the servings are shared" with scenarios {
  with_tool(() => {
    expect run_order(26, [round(15), round(30)]) == CommandResult {
      stdout: """
        26 servings, within 5.0% of each other (tolerance 10%)
          tier 1: 5 servings of about 353 ml
          tier 2: 21 servings of about 337 ml

        """,
    }
  })
}

test "the baker is told why no layout passes" with scenarios {
  advice = "Try fewer guests, a wider and lower cake, or a smaller min_thickness."
  with_tool(() => {
    expect run_order(22, [round(10)])
      == refused("each one tried for tier 1 has a piece too thin to lift (under 2 cm). {advice}")
    expect run_order(500, [round(10)])
      == refused("the cake has no room for 500 servings 2 cm thick. {advice}")
    expect run_order(1, [round(1)])
      == refused("the cake has no room for 1 serving 2 cm thick. {advice}")
    expect run_order(1, [round(10), round(20)])
      == refused("each tier or digit needs a guest of its own, so this cake is for at least 2.")
    expect run_order(9, [round(20), round(20)]) == refused(
      "the tiers or digits can't share 9 servings evenly enough. "
        + "Try other sizes or another number of guests, or a tolerance_percent of 25.1."
    )
    expect run_order(2, [round(10), round(20)]) == refused(
      "the tiers or digits can't share 2 servings evenly enough. "
        + "Try other sizes or another number of guests."
    )
  })
}

test "an order that's missing or mistaken exits with 2" with scenarios {
  with_tool(() => {
    expect run_command("x out")
      == CommandResult { exit_code: 2, stderr: "cakecut: \"x\": no such file or folder\n" }
    expect run_order(0, [round(20)]) == CommandResult {
      exit_code: 2,
      stderr: "cakecut: the order isn't valid: \"guests\": must be at least 1\n",
    }

    expect run_order(8, [round(20, `{"x": 10, "y": 0, "diameter": 1}`)]) == CommandResult {
      exit_code: 2,
      stderr: "cakecut: support 1 of tier 1 has to be wholly inside the cake, "
        + "and clear of the other supports\n",
    }
  })
}

fn saved(name: Str) -> Text { read_file("out/{name}") else panic("{name} wasn't saved") }

test "the guide is saved in Portuguese, unless English is asked for" with scenarios {
  with_tool(() => {
    expect run_order(8, [round(20)]).exit_code == 0
    expect saved("template.svg").contains("8 fatias") and saved("card.svg").contains("8 fatias")
    expect run_command("order.json out --language en").exit_code == 0
    expect saved("template.svg").contains("8 servings") and saved("card.svg").contains("8 servings")
  })
}

test "each file holds its own drawing of the order, in place of the last order's" with scenarios {
  guide = Guide(Order { guests: 5, tiers: [round_tier(10, 10), round_tier(20, 10)] })
  with_tool(() => {
    expect run_order(8, [round(20)]).exit_code == 0
    expect run_order(5, [round(10), round(20)]).exit_code == 0
    expect saved("template.svg") == template.draw(guide, :pt)
    expect saved("card.svg") == card.draw(guide, :pt)
  })
}

test "a refused order saves nothing" with scenarios {
  with_tool(() => {
    expect run_order(22, [round(10)]).exit_code == 1
    expect read_file("out/template.svg") == none and read_file("out/card.svg") == none
  })
}

test "a guide that can't be saved exits with 3" with scenarios {
  with_tool(() => {
    write_file("out", "a file is in the way")
    outcome = run_order(8, [round(20)])
    expect outcome.exit_code == 3 and outcome.stdout == ""
    expect outcome.stderr.starts_with("cakecut: the guide wasn't saved: ")
  })
}

test "two runs into one folder leave one order's guide" with scenarios {
  with_tool(() => {
    write_order("two.json", 2, [round(20)])
    write_order("three.json", 3, [round(20)])
    check_concurrent("two.json out", "three.json out")
  })
}

test "a card is never left beside another order's template"
    with Fs, Disk, FileInfo, FileControl = FakeDisk.new() {
  save(Guide(Order { guests: 2, tiers: [round_tier(20, 5)] }), :en, "out")
  Disk.power_loss_after = each(0..16)
  save(Guide(Order { guests: 3, tiers: [round_tier(20, 5)] }), :en, "out") catch io.Error(_) {}
  Disk.restart(each(0..4))

  sheet = io.read_text("out/template.svg")
  if io.exists("out/card.svg") {
    expect io.read_text("out/card.svg").contains("3 servings") == sheet.contains("3 servings")
  }
}
