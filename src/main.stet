// shrink [--ahead] [--starts TABLE] [--run N [--every K] [--digits D | --exact]] FILE
//
// Exits with 1 for a mistake in the model or the table, 2 for a wrong command line or a file that
// can't be read, and 3 if the output was lost.
import cli
import io
import system
import ./dictionary { Form }
import ./field { Field }
import ./model { Model }
import ./model_reader { read_model }
import ./plan { Interval, Plan, Step }
import ./report
import ./rounding { Digits }
import ./scenario { Scenario }
import ./shrink { shrink }
import ./table_printer { print_run, print_translation }
import ./table_reader { read_scenarios }

const default_digits = 12

// Prints the smallest linear model that gives exactly the same watched totals.
//
// A model has lines like these, in any order:
//
//     next a = 1/2 a + 0.25 b
//     next b = a/4 + b/2
//     watch total = a + b
//     start a = 10
data Options {
  file: cli.FileOrDash,     // the model, or - for standard input
  ahead: Bool,              // use the totals and their later values as the variables
  run: Step?,               // print a CSV table of the totals at steps 0 to N instead
  interval: Interval?,      // keep only every Kth step of the run, and the last
  digits: Digits?,          // round the run's totals to D significant digits, and not 12
  exact: Bool,              // print the run's totals as fractions
  starts: cli.FileOrDash?,  // a CSV table of scenarios to run, or without --run, to translate
}
  where run is not none or (interval is none and digits is none and not exact),
    "--every, --digits and --exact need --run",
    digits is none or not exact, "--exact can't be used with --digits",
    not (file.text() == "-" and starts?.text() == "-"), "only one of the files can be -"

Options is cli.Cli {
  file as "FILE",
  run as "--run N",
  interval as "--every K",
  digits as "--digits D",
  starts as "--starts TABLE"
}

fn Options.plan(self) -> Plan? {
  Plan {
    last_step: try @run,
    interval: @interval else 1,
    precision: if @exact { :exact } else { :rounded(@digits else default_digits) },
  }
}

fn main() -> u8 {
  // The model and the table are each read from the whole of their input.
  claim before read_model(text) { last io.Reader.read_all returned bytes and bytes == text }
  claim before read_scenarios(csv, quantities) {
    last io.Reader.read_all returned csv
      and any read_model returned original { original.names == quantities }
  }

  // What's printed is for the options, the model and the scenarios that were read.
  claim before print_answer(options, original, _, scenarios) {
    read_model returned original and any cli.read<Options>(_, _, _, _, _) returned asked {
      asked.plan() == options.plan()
        and if scenarios is some(given) {
          asked.starts is not none and any read_scenarios returned found { found == given }
        } else {
          asked.starts is none
        }
    }
  }

  // Files that are accepted get one answer.
  claim if read_model returned _ and any cli.read<Options>(_, _, _, _, _) returned asked {
    asked.starts is none or read_scenarios returned _
  } {
    print_answer.calls.size == 1
  }

  // Apart from the help, nothing else is printed, and the exit code tells of a mistake or a loss.
  claim never uses Stdout except [print_answer, print_help, cli.read, cli.report]
  claim if read_model failed _ { result == 1 }
  claim if read_scenarios failed _ { result == 1 and print_answer never called }
  claim if io.write_stdout failed _ { result == 3 }
  claim if io.Reader.read_all returned _ and read_model never called { result == 1 }

  // The library's own printing can't report a loss with our exit code, so it prints no output.
  claim before cli.read<Options>(_, _, _, _, prints_help) { not prints_help }
  claim before cli.report(e) { e.reason is not :help }

  // Once the command line is accepted, 0 means that the whole answer was written.
  claim cli.read called
  claim if cli.read returned _ { (result == 0) == (print_answer returned _) }

  options = cli.read<Options>("shrink", reject_repeats: true, prints_help: false) catch e {
    if e.reason is not :help { return cli.report(e) }
    print_help(e.help) catch lost { return report_loss(lost) }
    return 0
  }

  bytes = io.reader_or_stdin(options.file.path()).read_all() catch e { return give_up(2, "{e}") }
  text = bytes.utf8() else return give_up(1, "the model isn't UTF-8 text")
  original = read_model(text) catch mistake { return give_up(1, "{mistake}") }
  var scenarios: List<Scenario>? = none
  if options.starts is some(file) {
    csv = io.reader_or_stdin(file.path()).read_all() catch e { return give_up(2, "{e}") }
    scenarios = read_scenarios(csv, original.names) catch mistake {
      return give_up(1, "{file.file()?.text() else "standard input"}: {mistake}")
    }
  }

  print_answer(options, original, bytes, scenarios) catch e { return report_loss(e) }

  0
}

// The library can't tell that an option's file is only ever read.
fn print_help(lines: [LogLine]) {
  help = lines.map(line => "{line}\n").join("")
  io.write_stdout(help.replace("standard input or output", "standard input"))
}

fn print_answer(options: Options, original: Model, source: [u8], scenarios: [Scenario]?) {
  proved require original.is_writable()

  // Without --run or --starts, what's printed is the answer for the model, whole and once.
  claim before io.write_stdout(output) {
    options.run is not none
      or scenarios is not none
      or any shrink(original: given) returned reduction {
        given == original and report.describes(output, original, reduction)
      }
  }

  claim if options.run is none and scenarios is none { io.write_stdout.calls.size == 1 }

  // With --run, what's printed is the run, and with only --starts, it's the translation.
  claim print_run.calls.size == if options.run is none { 0 } else { 1 }
  claim before print_run(given, those, plan) {
    given == original and those == scenarios and options.plan() == plan
  }

  claim print_translation.calls.size
    == if options.run is none and scenarios is not none { 1 } else { 0 }
  claim before print_translation(given, reduction, those) {
    given == original and scenarios == those and reduction.keeps_totals(original)
  }

  // It fails if, and only if, some of the output was lost.
  claim fails == (io.write_stdout failed _)
  claim never uses Stdout except [io.write_stdout]

  // Shrinking can take far longer than a run, which gives the same totals without it.
  if options.plan() is some(plan) { return print_run(original, scenarios, plan) }

  // Numbers can look long modulo primes that are all unlucky, so a model can't pick its primes.
  form: Form = if options.ahead { :ahead } else { :echelon }
  reduction = shrink(original, form, Field.chosen_by(source), () => {
    Log.line("shrink: the dictionary needs very long numbers, so --ahead may be faster and shorter")
  })

  if scenarios is some(all) { return print_translation(original, reduction, all) }
  io.write_stdout(report.describe(original, reduction))
}

fn report_loss(e: io.Error) -> u8 { give_up(3, "the output is incomplete: {e}") }

fn give_up(exit_code: u8, message: Str) -> u8 {
  io.report(exit_code, "shrink: {system.unquoted_line(message)}")
}
