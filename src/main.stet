import cli
import io
import printf
import ./inputs
import ./ledger { Lateness }
import ./orders
import ./output
import ./plan { Refusal }

const exit_shortage = 1
const exit_bad_input = 2
const exit_not_saved = 3

// Scales a menu to the crew, and writes kitchen sheets and an order for each supply boat.
data Options {
  // holds recipes/, catalog.csv, menu.csv, crew.csv, stores.csv, boats.csv and sent/
  folder: cli.File,
  out: cli.File,       // the folder to write, which replaces an earlier plan
  late: Lateness = 0,  // allow for boats that come up to N days late
}

Options is cli.Cli { folder as "FOLDER", out as "OUT", late as "--late N" }

fn report(exit_code: u8, lines: [Text]) -> u8 {
  for line in lines {
    io.print_error("galley: {printf.replace_control_chars(line)}")
  }

  exit_code
}

fn refuse(refusal: Refusal) -> u8 {
  match refusal {
    :mistakes(mistakes) => {
      report(exit_bad_input, mistakes.map(problem => problem.text()) + ["nothing was written"])
    }
    :shortages(shortages) => {
      report(
        exit_shortage,
        shortages + ["nothing was written: change the menu, the stores or the boats"],
      )
    }
  }
}

fn main() -> u8 {
  // Nothing is written but a plan that was made without a mistake or a shortage.
  claim never uses files except [files.read, output.save]
  claim before output.save(_, _, _) { plan.make returned _ }

  // A refusal or a failed save is never passed off as a success.
  claim if plan.make failed _ { result == exit_shortage or result == exit_bad_input }
  claim if output.save failed _ { result == exit_not_saved }
  claim if inputs.read failed _ { result == exit_bad_input }

  // Once the files have been read, 0 means that their plan was saved.
  claim if result == 0 {
    after inputs.read(_) returned _ { output.save returned _ }
  }

  options = cli.read<Options>("galley") catch e { return cli.report(e) }
  sources = inputs.read(options.folder.path()) catch e {
    return report(exit_bad_input, [e.unquoted()])
  }

  made = plan.make(sources, options.late) catch refusal { return refuse(refusal) }
  output.save(made, options.out.path(), options.folder.path()) catch e {
    reason = match e {
      output.ForeignFile(file) => "it holds {file.name}, which isn't part of a plan"
      output.SentFolder(_) => "that folder is for the orders that are already sent"
      else => "{e}"
    }

    return report(exit_not_saved, ["can't save the plan in {options.out.text()}: {reason}"])
  }

  Console.print(orders.summary(made).trim_end())
  0
}
