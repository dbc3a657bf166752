// restock WAREHOUSE
//
// Prints an order calendar for the warehouse that a JSON file describes, and compares its
// costs with those of the old module's plan.
import cli
import glue
import io
import json
import system
import ./comparison { Breach, Comparison }
import ./ledger
import ./report
import ./warehouse_file

// Times a warehouse's orders around shared delivery charges and shelf life.
data Options {
  warehouse: cli.File,  // a JSON file of suppliers, items, stock and weekly demand
}

Options is cli.Cli { warehouse as "WAREHOUSE" }

const no_plan = 1
const bad_input = 2
const output_lost = 3

fn plan_orders(file: cli.File) -> Text {
  site = warehouse_file.read(io.read(file.path()))
  report.full_report(Comparison.make(site))
}

fn report_error(exit_code: u8, message: Str) -> u8 {
  io.report(exit_code, "restock: {system.unquoted_line(message)}")
}

fn main() -> u8 {
  options = cli.read<Options>("restock") catch e { return cli.report(e) }
  output = plan_orders(options.warehouse) catch failure {
    return match failure {
      io.Error(e) => report_error(bad_input, "{e}")
      json.Error(e) => report_error(bad_input, "{e}")
      warehouse_file.Mistake(mistake) => report_error(bad_input, mistake.message())
      Breach(breach) => report_error(no_plan, "a bug: the new plan {breach.message}")
      glue.LibraryError(e) => report_error(no_plan, "the old module failed: {e.message}")
      ledger.WrongAnswer(e) =>
        report_error(no_plan, "the old module's answer for \"{e.item}\" is wrong")
      ledger.AvoidableShortage(e) => report_error(
        no_plan,
        "the old module leaves \"{e.item}\" short in week {e.week + 1}, when an order could arrive",
      )
    }
  }

  io.with_stdout(add => add(output)) catch e {
    return report_error(output_lost, "the output is incomplete: {e.text()}")
  }

  0
}
