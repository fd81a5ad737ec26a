// oa-route CATALOG PAPER [--today DATE] [--json]
import cli
import io
import json { Json }
import oa_route { Advice, Catalog, Paper }
import system
import time

// Finds the ways to publish a paper that satisfy every coauthor's funder and university.
data Options {
  catalog: cli.File,  // the librarian's policies, journals and repositories
  paper: cli.File,    // the paper's authors, grants and dates
  today: time.Date?,  // plan as of this day (default: today, in UTC)
  as_json: Bool,      // print the advice as JSON
}

Options is cli.Cli {
  catalog as "CATALOG", paper as "PAPER", today as "--today DATE", as_json as "--json"
}

const exit_no_plan: u8 = 1
const exit_bad_input: u8 = 2
const exit_output_lost: u8 = 3

type BadInput { message: Text }

fn load<T: Json + Owned>(file: cli.File) -> T {
  contents = io.read(file.path()) catch e { fail BadInput { message: "{e.unquoted()}" } }
  json.decode_strict<T>(contents) catch e { fail BadInput { message: "{file.text()}: {e}" } }
}

fn advice_for(options: Options) -> Advice {
  catalog = load<Catalog>(options.catalog)
  paper = load<Paper>(options.paper)
  today = options.today else time.date(Clock.now())
  oa_route.find(catalog, paper, today) catch e { fail BadInput { message: "{e}" } }
}

fn main() -> u8 {
  options = cli.read<Options>("oa-route") catch e { return cli.report(e) }
  advice = advice_for(options) catch e {
    return io.report(exit_bad_input, "oa-route: {system.unquoted_line(e.message)}")
  }

  output = if options.as_json {
    json.pretty(json.encode(advice))
  } else {
    oa_route.describe(advice)
  }

  io.write_stdout("{output}\n") catch e {
    return io.report(exit_output_lost, "oa-route: output was lost: {e}")
  }

  if advice.plans.is_empty() { exit_no_plan } else { 0 }
}
