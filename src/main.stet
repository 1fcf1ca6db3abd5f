// The command that drives the library: it reads a folder of records, and prints the verdicts.
import cli
import io
import json
import system
import time { Timestamp }
import ./criteria { Criteria }
import ./input
import ./json_report
import ./periods { Period }
import ./sites
import ./text_report

// Groups charging attempts into visits, judges each visit, and grades each site.
data Options {
  folder: cli.File,     // the folder that has the network's CSV files
  criteria: cli.File?,  // the operator's service criteria, as JSON
  budgets: cli.File?,   // the supplies that connectors share, as CSV
  from: Timestamp?,     // report only the visits that began at this time or later
  until: Timestamp?,    // report only the visits that began before this time
  visits: Bool,         // list each visit and its attempts, in place of the sites
  as_json: Bool,        // print one JSON object on each line
} where not (from is some(first) and until is some(end) and end < first), "--until is before --from"

Options is cli.Cli {
  folder as "FOLDER", from as "--from TIME", until as "--until TIME", as_json as "--json"
}

fn read_criteria(file: cli.File?) -> Criteria {
  named = file else return Criteria {}
  json.decode_strict<Criteria>(io.read(named.path()))
}

fn read_table(source: input.Table, options: Options) -> Text {
  if source is :budgets and options.budgets is some(file) { return io.read_text(file.path()) }
  io.read_text("{options.folder.path()}/{source.name}.csv")
}

fn run(options: Options) -> Text {
  criteria = read_criteria(options.criteria)
  network = input.parse(source => read_table(source, options), options.budgets is not none)
  visits = network.visits(criteria)
  period = Period { from: options.from?.moment(), until: options.until?.moment() }
  if options.visits {
    listed = period.select(visits)
    return if options.as_json {
      json_report.of_visits(listed)
    } else {
      text_report.of_visits(listed)
    }
  }

  reports = sites.report(network.sites, visits, criteria, period)
  if options.as_json { json_report.of_sites(reports) } else { text_report.of_sites(reports) }
}

fn report_error(exit_code: u8, message: Str) -> u8 {
  io.report(exit_code, "verdicts: {system.unquoted_line(message)}")
}

fn main() -> u8 {
  options = cli.read<Options>("verdicts") catch e { return cli.report(e) }
  output = run(options) catch e {
    return match e {
      input.BadInput(bad) => report_error(1, bad.text())
      json.Error(error) => report_error(1, "the criteria: {error}")
      io.Error(error) => report_error(2, "{error}")
    }
  }

  io.with_stdout(add => add(output)) catch e {
    return report_error(3, "the output is incomplete: {e}")
  }

  0
}
