// The command line. Only this module reads files or prints.
import cli
import io
import system
import ./board { BoardError }
import ./braille { Columns }
import ./encoder
import ./lesson { Lesson, Seconds, WrongLesson }
import ./link { Allowance }
import ./listing
import ./message { ReadError }
import ./receiver { StreamError }
import ./stream { NotSturdy }
import ./sturdy/broadcast { Percent }
import ./sturdy/mix { Mixed }
import ./sturdy/outages { Outages }
import ./sturdy/transmitter
import ./svg
import ./view { View }

// Sends a teacher's pen strokes over a very slow link: rough shapes first, and then refinements.
type Command =
  | encode(lesson: cli.FileOrDash, EncodeOptions)  // turn a lesson into a stream
  | list(stream: cli.FileOrDash, ViewOptions)      // list the strokes that a pupil sees
  | draw(stream: cli.FileOrDash, DrawOptions)      // draw the board that a pupil sees
  | svg(stream: cli.FileOrDash, ViewOptions)       // print that board as an SVG picture

data EncodeOptions {
  allowance: Allowance,  // the bytes that the link carries each second
  out: cli.File,         // where to write the stream
  repeat: Percent?,      // make a sturdy stream, with this share of its spare bytes for rounds
}

data ViewOptions {
  at: Seconds?,         // the moment to show, if not the end
  lesson: cli.File?,    // the original, to measure the error against
  miss: List<Outages>,  // times when the pupil hears nothing of a sturdy stream, as in 0-4.5,10-20
}

data DrawOptions {
  at: Seconds?,         // the moment to show, if not the end
  lesson: cli.File?,    // the original, to measure the error against
  miss: List<Outages>,  // times when the pupil hears nothing of a sturdy stream, as in 0-4.5,10-20
  width: Columns = 80,  // the picture's width in characters
}

Command is cli.Cli

ViewOptions is cli.Cli {
  at as "--at SECONDS", lesson as "--lesson LESSON", miss as "--miss FROM-TO"
}

DrawOptions is cli.Cli {
  at as "--at SECONDS", lesson as "--lesson LESSON", miss as "--miss FROM-TO"
}

EncodeOptions is cli.Cli {
  allowance as "-a --allowance BYTES", out as "-o --out STREAM", repeat as "--repeat PERCENT"
}

data Failure { exit_code: u8, message: Text }

const invalid_input: u8 = 1
const cant_start: u8 = 2
const cant_write: u8 = 3

// Rule 12. No file is written until it has been found not to begin like a lesson.
claim before io.save_or_print(out, _) {
  out is some(path) and last begins_like_lesson(path) returned false
}

claim never uses files except [files.read, io.is_same_file, io.save_or_print]

fn main() -> u8 {
  command = cli.read<Command>("whiteboard") catch e { return cli.report(e) }
  run(command) catch failure {
    return io.report(failure.exit_code, "whiteboard: {system.unquoted_line(failure.message)}")
  }

  0
}

fn run(command: Command) {
  match command {
    :encode(lesson, options) => {
      encode(lesson.path(), options.allowance, options.repeat, options.out.path())
    }
    :list(stream, options) => {
      seen = read_view(stream.path(), options.at, options.lesson?.path(), options.miss)
      print_view(seen, listing.list(seen))
    }
    :draw(stream, options) => {
      seen = read_view(stream.path(), options.at, options.lesson?.path(), options.miss)
      print_view(seen, braille.draw(seen, options.width))
    }
    :svg(stream, options) => {
      seen = read_view(stream.path(), options.at, options.lesson?.path(), options.miss)
      print_view(seen, svg.draw(seen))
    }
  }
}

fn encode(lesson_path: Path?, allowance: Allowance, repeat: Percent?, out: Path) {
  lesson = read_lesson_apart_from(lesson_path, out)
  if repeat is some(percent) { return encode_sturdy(lesson, allowance, percent, out) }

  encoded = encoder.encode(lesson, allowance)
  write_stream(out, encoded.stream)
  io.print_error(summary(lesson, encoded.stream, encoded.rough_by, encoded.exact_by, allowance))
}

fn encode_sturdy(lesson: Lesson, allowance: Allowance, percent: Percent, out: Path) {
  sent = broadcast.encode(lesson, allowance, percent) catch transmitter.TooLong {} {
    limit = transmitter.max_bytes.with_commas()
    fail Failure {
      exit_code: cant_start,
      message: "the stream would be too long: over {limit} bytes",
    }
  }

  write_stream(out, sent.stream)
  first_time = summary(lesson, sent.stream, sent.rough_by, sent.exact_by, allowance)
  io.print_error("{first_time}, and sent again by {link.time_after(sent.stream.size, allowance)} s")
}

fn write_stream(out: Path, stream: [u8]) {
  is_kept = begins_like_lesson(out) catch e {
    fail Failure { exit_code: cant_start, message: "can't tell if --out is a lesson: {e}" }
  }

  if is_kept {
    fail Failure {
      exit_code: cant_start,
      message: "--out begins like a lesson, so it wasn't replaced",
    }
  }

  io.save_or_print(out, add => add(stream)) catch e {
    fail Failure { exit_code: cant_write, message: "{e}" }
  }
}

// Only an ordinary file is read, since reading a pipe or a terminal would wait.
fn begins_like_lesson(path: Path) -> Bool {
  found = io.stat(path) else return false
  if found.kind is not :file or found.size == 0 { return false }

  var file = io.reader(path), wanted = 4096
  loop {
    is_whole = file.fill(wanted) < wanted
    if lesson.begins_with_stroke(file.buffered(), is_whole) is some(answer) { return answer }
    wanted = 2 * file.buffered().size
  }
}

// Fails if writing to `out` would destroy the lesson.
fn read_lesson_apart_from(path: Path?, out: Path) -> Lesson {
  text = read_input(path)
  lesson = parse_lesson(text)
  is_same = is_lesson(out, path, text) catch e {
    fail Failure { exit_code: cant_start, message: "{e}" }
  }

  if is_same {
    fail Failure { exit_code: cant_start, message: "--out is the lesson itself" }
  }

  lesson
}

fn is_lesson(out: Path, lesson_path: Path?, text: [u8]) -> Bool {
  if lesson_path is some(path) and io.is_same_file(path, out) { return true }

  // A pipe doesn't say what file it came from, so the bytes have to.
  found = io.stat(out) else return false
  found.kind is :file and 0 < found.size == text.size and io.read(out) == text
}

fn summary(lesson: Lesson, stream: [u8], rough_by: Int, exact_by: Int, rate: Allowance) -> Text {
  strokes = lesson.is_on_board.size.with_noun("stroke", "strokes")
  (rough, exact) = (link.time_after(rough_by, rate), link.time_after(exact_by, rate))
  "{strokes} in {stream.size} bytes: all there by {rough} s, and exact by {exact} s"
}

fn read_view(stream_path: Path?, moment: Seconds?, lesson_path: Path?, miss: [Outages]) -> View {
  stream = read_input(stream_path)
  original: Lesson? = if lesson_path is some(path) { parse_lesson(read_input(path)) } else { none }
  view.at(stream, moment, original, outages.joined(miss)) catch e {
    message = match e {
      ReadError(error) => error.message
      StreamError(error) => error.message
      BoardError(error) => error.message
      Mixed(_) => "the recording mixes two streams"
      WrongLesson(_) => "the stream wasn't made from that lesson"
      NotSturdy(_) => {
        fail Failure { exit_code: cant_start, message: "--miss needs a stream made with --repeat" }
      }
    }

    fail Failure { exit_code: invalid_input, message }
  }
}

// A stream that's cut short is still shown, as it would be to a pupil whose link had dropped.
fn print_view(seen: View, output: Str) {
  io.with_stdout(add => add(output)) catch e {
    fail Failure { exit_code: cant_write, message: "the output is incomplete: {e}" }
  }

  if seen.is_cut_short {
    fail Failure { exit_code: invalid_input, message: ReadError.cut_short.message }
  }
}

fn parse_lesson(text: [u8]) -> Lesson {
  lesson.parse(text) catch lesson.InvalidLine { line_number, mistake } {
    fail Failure { exit_code: invalid_input, message: "line {line_number}: {mistake.message}" }
  }
}

// Reads standard input if there's no path.
fn read_input(path: Path?) -> List<u8> {
  io.reader_or_stdin(path).read_all() catch e {
    fail Failure { exit_code: cant_start, message: "{e}" }
  }
}
