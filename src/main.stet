// cakecut ORDER FOLDER [--language pt|en]
//
// Reads a baker's order, works out how to cut the cake, and saves the guide in a folder.
import cli
import io
import system
import ./card
import ./guide { Guide, Refusal }
import ./order { Order }
import ./report
import ./slabs { MisplacedSupport }
import ./template
import ./wording { Language }

// Divides a cake into equal servings, and saves a guide to cutting them.
data Options {
  order: cli.File,           // the order, as JSON
  folder: cli.File,          // where template.svg and card.svg are saved
  language: Language = :pt,  // the guide's language
}

Options is cli.Cli {
  order as "ORDER", folder as "FOLDER", language as "--language"
}

// The ways that a run can fail. Each one holds the message for the baker.
type Failure = no_layout(Text) | bad_order(Text) | write_failed(Text)

// A refused order neither saves a guide nor removes an earlier one.
claim before io.save(_, _) { Guide.new returned _ }
claim before io.remove(_, _) { Guide.new returned _ }
claim never uses files except [files.read, io.make_folders, io.lock, io.remove, io.save]

fn read_order(file: Path) -> Order {
  source = io.read(file) catch e { fail Failure.bad_order("{e}") }
  order.read(source) catch e { fail Failure.bad_order("the order isn't valid: {e}") }
}

fn plan(wanted: Order) -> Guide {
  Guide(wanted) catch e {
    match e {
      Refusal(reason) =>
        fail Failure.no_layout("no layout passes: {report.refusal(reason, wanted)}")
      MisplacedSupport(problem) => fail Failure.bad_order(report.misplaced(problem))
    }
  }
}

// The old card goes first and the new one comes last, so that however a run ends, a card is never
// beside another order's template.
fn save(guide: Guide, language: Language, folder: Path) {
  template_svg = template.draw(guide, language)
  card_svg = card.draw(guide, language)
  io.make_folders(folder)
  _lock = io.lock("{folder}/")
  io.remove("{folder}/card.svg")
  io.save("{folder}/template.svg", template_svg)
  io.save("{folder}/card.svg", card_svg)
}

fn run(options: Options) {
  guide = plan(read_order(options.order.path()))
  save(guide, options.language, options.folder.path()) catch e {
    fail Failure.write_failed("the guide wasn't saved: {e}")
  }

  io.write_stdout(report.summary(guide)) catch e { fail Failure.write_failed("{e}") }
}

fn report_error(exit_code: u8, message: Str) -> u8 {
  io.report(exit_code, "cakecut: {system.unquoted_line(message)}")
}

fn main() -> u8 {
  options = cli.read<Options>("cakecut") catch e { return cli.report(e) }
  run(options) catch failure {
    return match failure {
      :no_layout(message) => report_error(1, message)
      :bad_order(message) => report_error(2, message)
      :write_failed(message) => report_error(3, message)
    }
  }

  0
}
