// rackgrade [--json] [--orders FILE] [SITE]
import cli
import io
import json
import system
import /rackgrade { Order, Site, answer_orders, grade_racks }
import ./report

// Grades each rack of a site, which is read as JSON from a file or from standard input. Exits with
// 1 if a rack is below its promised grade or, with --orders, if an order is refused.
data Options {
  file: cli.File?,
  json: Bool,         // print the verdicts as JSON
  orders: cli.File?,  // answer this JSON list of orders for racks
}

Options is cli.Cli { file as "SITE" }

// What to print, and whether every promise is kept or every order is accepted.
data Outcome { output: Text, is_all_well: Bool }

fn grade(site: Site, as_json: Bool) -> Outcome {
  verdicts = grade_racks(site)
  Outcome {
    output: if as_json { report.as_json(verdicts) } else { report.as_text(verdicts) },
    is_all_well: verdicts.all(verdict => verdict.promise_kept),
  }
}

fn answer(site: Site, orders: [Order], as_json: Bool) -> Outcome {
  decisions = answer_orders(site, orders)
  Outcome {
    output: if as_json {
      report.decisions_as_json(decisions)
    } else {
      report.decisions_as_text(orders, decisions)
    },
    is_all_well: decisions.answers.all(it => it.accepted),
  }
}

fn run(options: Options) -> Outcome {
  site = read_site(options.file)
  match options.orders {
    none => grade(site, options.json)
    some(file) => answer(site, read_orders(file), options.json)
  }
}

fn read_site(file: cli.File?) -> Site {
  source = io.reader_or_stdin(file?.path()).read_all()
  Site.from_json(source) catch e { fail Unreadable { message: with_line(e, source) } }
}

fn read_orders(file: cli.File) -> List<Order> {
  source = io.reader_or_stdin(file.path()).read_all() catch e {
    fail Unreadable { message: "can't read the orders: {e}" }
  }

  Order.list_from_json(source) catch e {
    which = if order_at(e.path, source) is some(name) { " at '{name}'" } else { "" }
    fail Unreadable { message: "can't read the orders{which}: {with_line(e, source)}" }
  }
}

// The name of the order that a path such as `[1].watts` leads into, if it has one.
fn order_at(path: Str, source: [u8]) -> Text? {
  index = try (try path.strip_prefix("[")).cut(']').0.to_int()
  orders = json.parse(source) catch _ { return none }
  Text(try orders.root().item(index).at("name").as_text())
}

type Unreadable { message: Text }

Unreadable is Shown {
  fn text(self) -> Text { @message }
}

fn with_line(error: json.Error, source: [u8]) -> Text {
  offset = error.offset else return "{error}"
  "line {source.first_items(offset).count(byte => byte == '\n') + 1}: {error}"
}

fn report_error(exit_code: u8, message: Str) -> u8 {
  io.report(exit_code, "rackgrade: {system.unquoted_line(message)}")
}

fn main() -> u8 {
  options = cli.read<Options>("rackgrade", reject_repeats: true) catch e {
    if e.reason is :repeated { return report_error(2, "{e.name} may be given only once") }
    return cli.report(e)
  }

  outcome = run(options) catch e { return report_error(2, "{e}") }
  io.with_stdout(add => add(outcome.output)) catch e {
    return report_error(3, "the output is incomplete: {e}")
  }

  if outcome.is_all_well { 0 } else { 1 }
}
