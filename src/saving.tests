// What the command leaves in its folder, however a run ends.
import io
import system { FakeDisk }
import server/scenarios { check_concurrent, read_file, run_command, write_file }
import ./card
import ./guide { Guide }
import ./main { equal_servings, run_order, save_guide, saved, saved_files, with_tool, write_order }
import ./order { Order }
import ./order_json { round, tier }
import ./samples { round_tier }
import ./sheets
import ./template
import ./tiling { Paper }

test "the guide is saved in Portuguese, unless English is asked for" with scenarios {
  with_tool(() => {
    expect run_order(8, [tier(round(20))]).exit_code == 0
    expect saved("template.svg").contains("8 fatias") and saved("card.svg").contains("8 fatias")
    expect run_command("order.json out --language en").exit_code == 0
    expect saved("template.svg").contains("8 servings") and saved("card.svg").contains("8 servings")
  })
}

test "each file holds its own drawing of the order, in place of the last order's" with scenarios {
  guide = Guide(Order { guests: 5, tiers: [round_tier(10, 10), round_tier(20, 10)] })
  with_tool(() => {
    expect run_order(8, [tier(round(20))]).exit_code == 0
    expect run_order(5, [tier(round(10)), tier(round(20))]).exit_code == 0
    expect saved("template.svg") == template.draw(guide, :pt)
    expect saved("card.svg") == card.draw(guide, :pt)
  })
}

test "the paper changes neither the template nor the card" with scenarios {
  paper = each(Paper.all)
  guide = Guide(Order { guests: 5, tiers: [round_tier(10, 10), round_tier(20, 10)] })
  with_tool(() => {
    expect run_order(5, [tier(round(10)), tier(round(20))]).exit_code == 0
    plain = saved_files()
    expect run_command("order.json out --paper {paper.name}").exit_code == 0
    expect saved_files()[..2] == plain[..2]
    expect saved("sheets.html") == sheets.draw(guide, :pt, paper).html
    expect run_command("order.json out --paper {paper.name} --language en").exit_code == 0
    expect saved("sheets.html") == sheets.draw(guide, :en, paper).html
  })
}

test "a refused order saves nothing" with scenarios {
  with_tool(() => {
    expect run_order(22, [tier(round(10))]).exit_code == 1
    expect read_file("out/template.svg") == none and read_file("out/card.svg") == none
  })
}

test "a refused order leaves the old sheets, and a guide without paper removes them"
    with scenarios {
  with_tool(() => {
    write_order("order.json", 8, [tier(round(20))])
    expect run_command("order.json out --paper a4").exit_code == 0
    before = saved_files()
    expect before.all(file => file is not none)

    expect run_order(22, [tier(round(10))]).exit_code == 1
    expect run_command("order.json out --paper a3").exit_code == 1
    write_order("order.json", 4, [tier(round(210))])
    expect run_command("order.json out --paper a4").exit_code == 2
    expect saved_files() == before

    expect run_order(6, [tier(round(20))]).exit_code == 0
    expect read_file("out/sheets.html") == none
  })
}

test "a guide that can't be saved exits with 3" with scenarios {
  with_tool(() => {
    write_file("out", "a file is in the way")
    outcome = run_order(8, [tier(round(20))])
    expect outcome.exit_code == 3 and outcome.stdout == ""
    expect outcome.stderr.starts_with("cakecut: the guide wasn't saved: ")
  })
}

test "two runs into one folder leave one order's guide, with or without sheets" with scenarios {
  (first, second) = each(("", ""), (" --paper a4", ""), (" --paper a4", " --paper a3"))
  with_tool(() => {
    write_order("two.json", 2, [tier(round(20))])
    write_order("three.json", 3, [tier(round(20))])
    check_concurrent("two.json out{first}", "three.json out{second}")
  })
}

fn is_new(name: Str) -> Bool { io.read_text("out/{name}").contains("3 servings") }

test "after a power cut, no file is beside another order's"
    with Fs, Disk, FileInfo, FileControl = FakeDisk.new() {
  save_guide(2, each(none, some(Paper.a4)))
  (steps, paper) = (each(0..=24), each(none, some(Paper.a4)))
  Disk.power_loss_after = steps
  save_guide(3, paper) catch io.Error(_) {
    // The last power loss comes after the whole save, so every moment before it is tried.
    expect steps < 24
  }

  Disk.restart(each(0..4))
  is_template_new = is_new("template.svg")
  if io.exists("out/card.svg") { expect is_new("card.svg") == is_template_new }
  if io.exists("out/sheets.html") {
    expect io.exists("out/card.svg") and is_new("sheets.html") == is_template_new
  }
}

test "a folder that ends in /. is made, and saved to" with scenarios {
  with_tool(() => {
    write_order("order.json", 12, [tier(round(18), 8)])
    expect run_command("order.json out/.") == equal_servings(12, 170)
    expect saved("template.svg").contains("12 fatias") and saved("card.svg").contains("12 fatias")
  })
}

// These add nothing to a folder's path, before or after any of its names.
table Filler | text: Str {
  slash      | "/"
  dot        | "/."
}

type Fillers = List<Filler> where it.size <= 3

fn spelled(fillers: Fillers) -> Text { fillers.map(filler => filler.text).join("") }

test "however a folder is spelled, the guide is saved there as usual" (
  before: Fillers,
  between: Fillers,
  after: Fillers,
  is_there: Bool,
) with scenarios {
  with_tool(() => {
    write_order("order.json", 2, [tier(round(20))])
    usual = run_command("order.json usual --paper a4")
    if is_there { write_file("guides/out/sheets.html", "another order's") }
    folder = ".{spelled(before)}/guides{spelled(between)}/out{spelled(after)}"
    expect run_command("order.json {folder} --paper a4") == usual
    for name in ["template.svg", "card.svg", "sheets.html"] {
      expect read_file("guides/out/{name}") == read_file("usual/{name}")
    }
  })
}
