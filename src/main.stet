// handkey [--dot MS] [--alphabet FILE] [--practice FILE] [FILE]
import cli
import io
import sockets
import tasks
import ./alphabet { Alphabet }
import ./debouncer { Debouncer, KeyDownTooLong, MissingKeyUp }
import ./input { Key, Scanner }
import ./level { Milliseconds, StartingDot }
import ./grading
import ./practice { Meant }

// Decodes hand-tapped dots and dashes. Reads durations in milliseconds from FILE or standard input,
// such as +100 for a key-down and -100 for a key-up. Prints the text, and then a report on its
// timing.
data Options {
  file: cli.FileOrDash?,
  dot: StartingDot = 100,  // the starting speed, as a dot's length in milliseconds
  alphabet: cli.File?,     // your own alphabet, with a line such as ".-. A" for each letter
  practice: cli.File?,     // the text that you mean to send, to mark your sending against
}

Options is cli.Cli {
  file as "FILE",
  dot as "-d --dot MS",
  alphabet as "-a --alphabet FILE",
  practice as "-p --practice FILE"
}

type Failure =
  | bad_input(line: Int, message: LogLine)
  | bad_alphabet(alphabet.Invalid)
  | bad_practice(practice.Invalid)
  | unreadable(io.Error)
  | output_lost(io.Error)

fn main() -> u8 {
  options = cli.read<Options>("handkey") catch e { return cli.report(e) }
  run(options) catch failure {
    return match failure {
      :bad_input(line, message) => io.report(1, "handkey: line {line}: {message}")
      :bad_alphabet(e) => io.report(2, "handkey: can't use the alphabet: {e}")
      :bad_practice(e) => io.report(2, "handkey: can't use the practice text: {e}")
      :unreadable(e) => io.report(2, "handkey: {e}")
      :output_lost(e) if e.reason is :closed => 141
      :output_lost(e) => io.report(3, "handkey: output was lost: {e}")
    }
  }

  0
}

fn run(options: Options) {
  alphabet = load_alphabet(options.alphabet)
  meant = load_practice(options.practice, alphabet)
  var debouncer =
    Debouncer(alphabet, options.dot, if meant is none { 0 } else { grading.max_graded_letters })
  (_, received) =
    sockets.until_signal([:int], forever, () => decode(options.file, meant, edit debouncer))
  if received is some(signal) { Signals.exit_with_signal(signal) }
}

// Prints the text up to the end of the input or Ctrl-C, and then the report.
fn decode(file: cli.FileOrDash?, meant: List<Meant>?, edit debouncer: Debouncer) {
  var text = ""
  decode_input(file, edit debouncer, edit text) catch failure {
    // What was tapped before the trouble is still shown.
    if failure is not :output_lost(_) { finish(edit debouncer, edit text) }
    fail failure
  }

  finish(edit debouncer, edit text)
  decoder = debouncer.decoder
  print(if meant is some(alphabet) { decoder.graded_report(alphabet) } else { decoder.report() })
}

fn load_alphabet(file: cli.File?) -> Alphabet {
  named = file else return alphabet.built_in()
  text = read_text(named)
  alphabet.parse(text) catch e { fail Failure.bad_alphabet(e) }
}

fn load_practice(file: cli.File?, alphabet: Alphabet) -> List<Meant>? {
  text = read_text(try file)
  practice.parse(text, alphabet) catch e { fail Failure.bad_practice(e) }
}

// Drops a byte-order mark.
fn read_text(file: cli.File) -> Text {
  text = io.read_text(file.path()) catch e { fail Failure.unreadable(e) }
  text.trim_prefix("\u{feff}")
}

// Prints what each piece of input settles before it waits for the next, so a live key is followed.
fn decode_input(file: cli.FileOrDash?, edit debouncer: Debouncer, edit text: Text) {
  var scanner = Scanner.new()
  {
    var reader = io.reader_or_stdin(file?.path())
    while next_piece(edit reader) is some(bytes) {
      scanner.scan(bytes, (key, duration) => feed(edit debouncer, key, duration, edit text))
      flush(edit text)
    }

    // Ctrl-C may have cut the last number short.
    if not is_interrupted() {
      scanner.end_duration((key, duration) => feed(edit debouncer, key, duration, edit text))
    }
  } catch e {
    fail match e {
      input.Problem(problem) => Failure.bad_input(scanner.line, problem.message)
      MissingKeyUp(_) => Failure.bad_input(scanner.line, "two key-downs with no key-up between")
      KeyDownTooLong(_) => Failure.bad_input(scanner.line, input.Problem.out_of_range.message)
      io.Error(reason) => Failure.unreadable(reason)
      Failure(failure) => failure
    }
  }
}

// Returns none at the end of the input, or after Ctrl-C.
fn next_piece(edit reader: io.Reader) -> List<u8>? {
  if is_interrupted() { return none }
  reader.next() catch io.Error { reason: :canceled, .. } { none }
}

// Ctrl-C cancels this task, which only finds out when it waits or yields.
fn is_interrupted() -> Bool { not tasks.yield_now() }

fn feed(edit debouncer: Debouncer, key: Key, duration: Milliseconds, edit text: Text) {
  match key {
    :down => debouncer.key_down(duration, edit text)
    :up => debouncer.key_up(duration, edit text)
  }
}

fn finish(edit debouncer: Debouncer, edit text: Text) {
  debouncer.finish(edit text)
  flush(edit text)
}

fn flush(edit text: Text) {
  print(text)
  text.clear()
}

// Ctrl-C never cuts the output short, however slowly it's read.
fn print(text: Str) {
  if not text.is_empty() {
    tasks.uncanceled(forever, () => io.write_stdout(text)) catch e { fail Failure.output_lost(e) }
  }
}
