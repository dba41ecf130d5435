// cakecut ORDER FOLDER [--language pt|en] [--paper a4|a3|letter]
//
// Reads a baker's order, works out how to cut the cake, and saves the guide in a folder.
import cli
import io
import system
import ./card
import ./guide { Guide, Refusal }
import ./order { NotRound, Order }
import ./report
import ./sheets { Printout }
import ./slabs { MisplacedSupport }
import ./template
import ./tiling { Paper }
import ./wording { Language }

// Divides a cake into equal servings, and saves a guide to cutting them.
data Options {
  order: cli.File,           // the order, as JSON
  folder: cli.File,          // where template.svg and card.svg are saved
  language: Language = :pt,  // the guide's language
  paper: Paper?,             // also save sheets.html, to print on this paper
}

Options is cli.Cli {
  order as "ORDER", folder as "FOLDER", language as "--language", paper as "--paper"
}

const max_template_sheets = 100

// The ways that a run can fail. Each one holds the message for the baker.
type Failure = no_layout(Text) | bad_order(Text) | write_failed(Text)

// A refused order neither saves a guide nor removes an earlier one.
claim before io.save(_, _) { Guide.new returned _ }
claim before io.remove(_, _) { Guide.new returned _ }
claim never uses files except [files.read, io.make_folders, io.lock, io.remove, io.save]

fn read_order(file: Path) -> Order {
  source = io.read(file) catch e { fail Failure.bad_order("{e}") }
  order.read(source) catch e {
    match e {
      NotRound(problem) => fail Failure.bad_order(report.not_round(problem))
      else => fail Failure.bad_order("the order isn't valid: {e}")
    }
  }
}

fn check_sheet_count(wanted: Order, paper: Paper) {
  count = paper.template_sheets(wanted)
  if count > max_template_sheets {
    fail Failure.bad_order(report.too_many_sheets(count, max_template_sheets, paper))
  }
}

fn plan(wanted: Order) -> Guide {
  Guide(wanted) catch e {
    match e {
      Refusal(reason) =>
        fail Failure.no_layout("no layout passes: {report.refusal(reason, wanted)}")
      MisplacedSupport(problem) => fail Failure.bad_order(report.misplaced(problem))
    }
  }
}

// No name can be added to a Path that ends in `/.`, though one can if a slash follows that.
fn folder_path(folder: cli.File) -> Path {
  if not folder.text().ends_with("/.") { return folder.path() }
  with_slash: system.Setting = "{folder.setting()}/"
  "{with_slash}"
}

fn remove_sheets(folder: Path) {
  claim if succeeds { io.remove returned _ }

  io.remove("{folder}/sheets.html")
}

// The old sheets and card go first and the new ones come last, so that however a run ends, none of
// the three files is beside another order's.
fn save(guide: Guide, language: Language, printout: Printout?, folder: Path) {
  // No file is written until the old sheets are gone.
  claim before io.save(_, _) { remove_sheets(folder) returned _ }

  template_svg = template.draw(guide, language)
  card_svg = card.draw(guide, language)
  io.make_folders(folder)
  _lock = io.lock("{folder}/")
  remove_sheets(folder)
  io.remove("{folder}/card.svg")
  io.save("{folder}/template.svg", template_svg)
  io.save("{folder}/card.svg", card_svg)
  if printout is some(made) { io.save("{folder}/sheets.html", made.html) }
}

fn run(options: Options) {
  wanted = read_order(options.order.path())

  // This comes before the search, which can take minutes and may find no layout.
  if options.paper is some(paper) { check_sheet_count(wanted, paper) }

  guide = plan(wanted)
  printout = options.paper.map(paper => sheets.draw(guide, options.language, paper))
  save(guide, options.language, printout, folder_path(options.folder)) catch e {
    fail Failure.write_failed("the guide wasn't saved: {e}")
  }

  io.write_stdout(report.summary(guide, printout)) catch e { fail Failure.write_failed("{e}") }
}

fn report_error(exit_code: u8, message: Str) -> u8 {
  io.report(exit_code, "cakecut: {system.unquoted_line(message)}")
}

fn main() -> u8 {
  options = cli.read<Options>("cakecut") catch e { return cli.report(e) }
  run(options) catch failure {
    return match failure {
      :no_layout(message) => report_error(1, message)
      :bad_order(message) => report_error(2, message)
      :write_failed(message) => report_error(3, message)
    }
  }

  0
}
