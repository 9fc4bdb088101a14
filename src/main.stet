// shrink [--ahead] FILE
//
// Exits with 1 for a mistake in the model, 2 for a wrong command line or a file that can't be read,
// and 3 if the output was lost.
import cli
import io
import system
import ./field { Field }
import ./reading
import ./report
import ./shrink { Form, shrink }

// Prints the smallest linear model that gives exactly the same watched totals.
//
// A model has lines like these, in any order:
//
//     next a = 1/2 a + 0.25 b
//     next b = a/4 + b/2
//     watch total = a + b
//     start a = 10
data Options {
  file: cli.FileOrDash,  // the model, or - for standard input
  ahead: Bool,           // use the totals and their later values as the variables
}

Options is cli.Cli { file as "FILE" }

fn main() -> u8 {
  // The model is read from the whole of the input.
  claim before reading.read_model(text) {
    any io.Reader.read_all returned bytes { bytes == text }
  }

  // What's printed is the answer for the model that was read.
  claim before io.write_stdout(output) {
    any reading.read_model(_) returned original {
      any shrink(original: given) returned reduction {
        given == original and report.describes(output, original, reduction)
      }
    }
  }

  // A model that's accepted gets one answer.
  claim if reading.read_model returned _ { io.write_stdout.calls.size == 1 }

  // Apart from the help, nothing else is printed, and the exit code tells of a mistake or a loss.
  claim never uses Stdout except [io.write_stdout, cli.read, cli.report]
  claim if reading.read_model failed _ { result == 1 }
  claim if io.write_stdout failed _ { result == 3 }
  claim if io.Reader.read_all returned _ and reading.read_model never called { result == 1 }

  // Once the command line is accepted, 0 means that the whole answer was written.
  claim cli.read called
  claim if cli.read returned _ { (result == 0) == (io.write_stdout returned _) }

  options = cli.read<Options>("shrink") catch e { return cli.report(e) }
  bytes = io.reader_or_stdin(options.file.path()).read_all() catch e { return give_up(2, "{e}") }
  text = bytes.utf8() else return give_up(1, "the model isn't UTF-8 text")
  original = reading.read_model(text) catch mistake { return give_up(1, "{mistake}") }

  // Numbers can look long modulo primes that are all unlucky, so a model can't pick its primes.
  form: Form = if options.ahead { :ahead } else { :echelon }
  reduction = shrink(original, form, Field.chosen_by(bytes), () => {
    Log.line("shrink: the dictionary needs very long numbers, so --ahead may be faster and shorter")
  })

  output = report.describe(original, reduction)
  io.write_stdout(output) catch e { return give_up(3, "the output is incomplete: {e}") }

  0
}

fn give_up(exit_code: u8, message: Str) -> u8 {
  io.report(exit_code, "shrink: {system.unquoted_line(message)}")
}
