// How many sheets the command prints with --paper, and how many it allows.
import server/scenarios { CommandResult, run_command }
import ./main { print_order, run_order, with_tool, write_order }
import ./order_json { numeral, round, tier }
import ./samples

test "a cake that fits a sheet exactly takes one" with scenarios {
  json = order_json.of(12, [tier(round(18), 8)])
  with_tool(() => {
    expect print_order(json, "--paper a4") == """
      12 servings, within 0.0% of each other (tolerance 10%)
        tier 1: 12 servings of about 170 ml
      2 sheets of A4: 1 for the template and 1 for the card

      """
  })
}

test "each tier takes the fewest sheets, to a tenth of a millimetre" with scenarios {
  json = order_json.of(70, [tier(round(18.01), 8), tier(round(25.2), 8), tier(round(36.01), 8)])
  with_tool(() => {
    expect print_order(json, "--paper a4") == """
      70 servings, within 2.2% of each other (tolerance 10%)
        tier 1: 10 servings of about 204 ml
        tier 2: 20 servings of about 200 ml
        tier 3: 40 servings of about 204 ml
      12 sheets of A4: 10 for the template and 2 for the card

      """
  })
}

test "each digit takes its own sheets, turned to save some" with scenarios {
  json = order_json.of(40, [tier(numeral("15", 35, width: 24), 6)], title: "15 anos da Júlia")
  with_tool(() => {
    expect print_order(json, "--paper a4") == """
      40 servings, within 2.0% of each other (tolerance 10%)
        tier 1: 40 servings of about 160 ml
      5 sheets of A4: 4 for the template and 1 for the card

      """
  })
}

test "the wedding's card takes one sheet of A3" with scenarios {
  with_tool(() => {
    expect print_order(samples.wedding_json, "--paper a3") == """
      90 servings, within 2.9% of each other (tolerance 5%)
        tier 1: 10 servings of about 114 ml
        tier 2: 26 servings of about 116 ml
        tier 3: 54 servings of about 117 ml
      5 sheets of A3: 4 for the template and 1 for the card

      """
  })
}

test "Letter's window is shorter than A4's" with scenarios {
  json = order_json.of(20, [tier(round(24), 7)])
  with_tool(() => {
    expect print_order(json, "--paper letter --language en") == """
      20 servings, within 0.0% of each other (tolerance 10%)
        tier 1: 20 servings of about 158 ml
      5 sheets of Letter: 4 for the template and 1 for the card

      """
  })
}

test "a card that has grown takes a sheet for each panel" with scenarios {
  set_time_limit(120s)
  json = order_json.of(232, [tier(round(20), 8), tier(round(50), 8)])
  with_tool(() => {
    expect print_order(json, "--paper a4") == """
      232 servings, within 0.0% of each other (tolerance 10%)
        tier 1: 32 servings of about 79 ml
        tier 2: 200 servings of about 79 ml
      10 sheets of A4: 8 for the template and 2 for the card

      """
  })
}

test "a template of over 100 sheets exits with 2, even if no layout would pass" with scenarios {
  with_tool(() => {
    for guests in [4, 1_000_000] {
      write_order("order.json", guests, [tier(round(210))])
      expect run_command("order.json out --paper a4") == CommandResult {
        exit_code: 2,
        stderr: "cakecut: the template would take 108 sheets of A4, and the most is 100. "
          + "Without --paper, it's saved whole for a print shop.\n",
      }
    }

    expect run_order(4, [tier(round(210))]).exit_code == 0
  })
}

test "the limit is on the template's sheets, and 100 are allowed" with scenarios {
  with_tool(() => {
    write_order("order.json", 100, List.filled(100, tier(round(5))))
    expect run_command("order.json out --paper a4").stdout
      .ends_with("150 sheets of A4: 100 for the template and 50 for the card\n")
    write_order("order.json", 101, List.filled(101, tier(round(5))))
    expect run_command("order.json out --paper a4").exit_code == 2
  })
}
