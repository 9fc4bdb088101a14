// shrink [--ahead] [--starts TABLE] [--run N [--every K] [--digits D | --exact]] FILE
//
// Exits with 1 for a mistake in the model or the table, 2 for a wrong command line or a file that
// can't be read, and 3 if the output was lost.
import cli
import io
import system
import ./dictionary { Form }
import ./field { Field }
import ./mistake { Mistake }
import ./model { Model }
import ./model_reader { read_model }
import ./plan { Interval, Plan, Step }
import ./reduction { Reduction }
import ./report
import ./rounding { Digits }
import ./scenario { Scenario }
import ./shrink { shrink }
import ./table_printer { print_run, print_translation }
import ./table_reader { read_scenarios }

const default_digits = 12

// Prints the smallest linear model that gives exactly the same watched totals.
//
// A model has lines like these, in any order:
//
//     next a = 1/2 a + 0.25 b
//     next b = a/4 + b/2
//     watch total = a + b
//     start a = 10
data Options {
  file: cli.FileOrDash,     // the model, or - for standard input
  ahead: Bool,              // use the totals and their later values as the variables
  run: Step?,               // print a CSV table of the totals at steps 0 to N instead
  interval: Interval?,      // keep only every Kth step of the run, and the last
  digits: Digits?,          // round the run's totals to D significant digits, and not 12
  exact: Bool,              // print the run's totals as fractions
  starts: cli.FileOrDash?,  // a CSV table of scenarios to run, or without --run, to translate
}
  where run is not none or (interval is none and digits is none and not exact),
    "--every, --digits and --exact need --run",
    digits is none or not exact, "--exact can't be used with --digits",
    not (file.text() == "-" and starts?.text() == "-"), "only one of the files can be -"

Options is cli.Cli {
  file as "FILE",
  run as "--run N",
  interval as "--every K",
  digits as "--digits D",
  starts as "--starts TABLE"
}

fn Options.plan(self) -> Plan? {
  Plan {
    last_step: try @run,
    interval: @interval else 1,
    precision: if @exact { :exact } else { :rounded(@digits else default_digits) },
  }
}

// What to print for a model. A run needs no search, which can take far longer than the run itself.
type Job =
  | report(search: Search)
  | translation(search: Search, scenarios: List<Scenario>)
  | run(plan: Plan, scenarios: List<Scenario>?)

// The form that's wanted for the smaller model, and the prime that the search for it begins with.
data Search { form: Form, first: Field }

// It's the job that these options ask for, with the scenarios that were read for it.
spec fn Options.ask_for(self, job: Job) -> Bool {
  match job {
    :report(_) => @run is none and @starts is none
    :translation(_, scenarios) => @run is none and @gave(scenarios)
    :run(plan, none) => @plan() == plan and @starts is none
    :run(plan, some(scenarios)) => @plan() == plan and @gave(scenarios)
  }
}

spec fn Options.gave(self, scenarios: [Scenario]) -> Bool {
  @starts is not none and any read_scenarios returned found { found == scenarios }
}

fn main() -> u8 {
  // The model and the table are each read from the whole of their input.
  claim before read_model(text) { last io.Reader.read_all returned bytes and bytes == text }
  claim before read_scenarios(csv, quantities) {
    last io.Reader.read_all returned csv
      and any read_model returned original { original.names == quantities }
  }

  // What's printed is for the options, the model and the scenarios that were read.
  claim before print_answer(original, job) {
    read_model returned original
      and any cli.read<Options>(_, _, _, _, _) returned asked { asked.ask_for(job) }
  }

  // Files that are accepted get one answer.
  claim if read_model returned _ and any cli.read<Options>(_, _, _, _, _) returned asked {
    asked.starts is none or read_scenarios returned _
  } {
    print_answer.calls.size == 1
  }

  // Apart from the help, nothing else is printed.
  claim never uses Stdout except [print_answer, print_help, cli.read, cli.report]

  // Rule 6 of NOTES.md: a mistake that's found gets exit code 1, and no output.
  claim if read_model failed _ { result == 1 }
  claim if read_scenarios failed _ { result == 1 and print_answer never called }
  claim if io.Reader.read_all returned _ and read_model never called { result == 1 }

  // Rule 9: lost output gets exit code 3. The library's own printing can't report a loss with that
  // code, so it prints no output.
  claim if io.write_stdout failed _ { result == 3 }
  claim before cli.read<Options>(_, _, _, _, prints_help) { not prints_help }
  claim before cli.report(e) { e.reason is not :help }

  // Once the command line is accepted, 0 means that the whole answer was written.
  claim cli.read called
  claim if cli.read returned _ { (result == 0) == (print_answer returned _) }

  options = cli.read<Options>("shrink", reject_repeats: true, prints_help: false) catch e {
    return explain_usage(e)
  }

  (original, job) = read_files(options) catch e {
    return match e {
      Mistake(mistake) => give_up(1, "{mistake}")
      io.Error(reason) => give_up(2, "{reason}")
    }
  }

  print_answer(original, job) catch e { return report_loss(e) }

  0
}

// Prints the help, or else what's wrong with the command line, and returns the exit code.
fn explain_usage(e: cli.Error) -> u8 {
  if e.reason is not :help { return cli.report(e) }
  print_help(e.help) catch lost { return report_loss(lost) }

  0
}

// The library can't tell that an option's file is only ever read.
fn print_help(lines: [LogLine]) {
  help = lines.map(line => "{line}\n").join("")
  io.write_stdout(help.replace("standard input or output", "standard input"))
}

// The model is checked before a table is opened.
fn read_files(options: Options) -> (Model, Job) {
  source = read_whole(options.file)
  text = source.utf8() else fail Mistake { message: "the model isn't UTF-8 text" }
  original = read_model(text)

  var scenarios: List<Scenario>? = none
  if options.starts is some(file) { scenarios = read_table(file, original.names) }

  (original, options.job(source, scenarios))
}

fn read_table(file: cli.FileOrDash, quantities: [Text]) -> List<Scenario> {
  csv = read_whole(file)
  read_scenarios(csv, quantities) catch mistake {
    fail Mistake { message: "{file.file()?.text() else "standard input"}: {mistake}" }
  }
}

fn read_whole(file: cli.FileOrDash) -> List<u8> { io.reader_or_stdin(file.path()).read_all() }

fn Options.job(self, source: [u8], take scenarios: List<Scenario>?) -> Job {
  if @plan() is some(plan) { return :run(plan, scenarios) }

  // Numbers can look long modulo primes that are all unlucky, so a model can't pick its primes.
  search = Search { form: if @ahead { :ahead } else { :echelon }, first: Field.chosen_by(source) }
  if take scenarios is some(all) { :translation(search, all) } else { :report(search) }
}

fn print_answer(original: Model, job: Job) {
  proved require original.is_writable()

  // A report is the answer for this model, whole and once.
  claim if job is :report(_) { io.write_stdout.calls.size == 1 }
  claim before io.write_stdout(output) {
    job is not :report(_) or any shrink(original: given) returned reduction {
      given == original and report.describes(output, original, reduction)
    }
  }

  // A translation is of the job's scenarios, for an exact replacement of this model.
  claim print_translation.calls.size == if job is :translation(_, _) { 1 } else { 0 }
  claim before print_translation(given, reduction, scenarios) {
    given == original
      and reduction.keeps_totals(original)
      and job is :translation(_, those)
      and those == scenarios
  }

  // A run is of this model, with the job's plan and scenarios.
  claim print_run.calls.size == if job is :run(_, _) { 1 } else { 0 }
  claim before print_run(given, scenarios, plan) {
    given == original and job is :run(asked, those) and asked == plan and those == scenarios
  }

  // It fails if, and only if, some of the output was lost.
  claim fails == (io.write_stdout failed _)
  claim never uses Stdout except [io.write_stdout]

  match job {
    :report(search) => io.write_stdout(report.describe(original, search.reduce(original)))
    :translation(search, scenarios) =>
      print_translation(original, search.reduce(original), scenarios)
    :run(plan, scenarios) => print_run(original, scenarios, plan)
  }
}

fn Search.reduce(self, original: Model) -> Reduction {
  shrink(original, @form, @first, () => {
    Log.line("shrink: the dictionary needs very long numbers, so --ahead may be faster and shorter")
  })
}

fn report_loss(e: io.Error) -> u8 { give_up(3, "the output is incomplete: {e}") }

fn give_up(exit_code: u8, message: Str) -> u8 {
  io.report(exit_code, "shrink: {system.unquoted_line(message)}")
}
