// The command line. Only this module and out_file read files or print.
import cli
import io
import system
import ./board { BoardError }
import ./braille { Columns }
import ./encoder
import ./exit_codes { Failure, cant_start, cant_write, invalid_input }
import ./lesson { Lesson, Seconds, WrongLesson }
import ./lesson_file
import ./link { Allowance }
import ./listing
import ./message { ReadError }
import ./out_file
import ./receiver { StreamError }
import ./stream { NotSturdy }
import ./sturdy/broadcast { Percent }
import ./sturdy/mix { Mixed }
import ./sturdy/outages { Outages }
import ./sturdy/transmitter
import ./svg
import ./view { View }

// Sends a teacher's pen strokes over a very slow link: rough shapes first, and then refinements.
type Command =
  | encode(lesson: cli.FileOrDash, EncodeOptions)           // turn a lesson into a stream
  | list(stream: cli.FileOrDash, ViewOptions)               // list the strokes that a pupil sees
  | draw(stream: cli.FileOrDash, ViewOptions, DrawOptions)  // draw the board that a pupil sees
  | svg(stream: cli.FileOrDash, ViewOptions)                // print that board as an SVG picture

data EncodeOptions {
  allowance: Allowance,  // the bytes that the link carries each second
  out: cli.File,         // where to write the stream
  repeat: Percent?,      // make a sturdy stream, with this share of its spare bytes for rounds
}

data ViewOptions {
  at: Seconds?,         // the moment to show, if not the end
  lesson: cli.File?,    // the original, to measure the error against
  miss: List<Outages>,  // times when the pupil hears nothing of a sturdy stream, as in 0-4.5,10-20
}

data DrawOptions {
  width: Columns = 80,  // the picture's width in characters
}

Command is cli.Cli

ViewOptions is cli.Cli {
  at as "--at SECONDS", lesson as "--lesson LESSON", miss as "--miss FROM-TO"
}

DrawOptions is cli.Cli

EncodeOptions is cli.Cli {
  allowance as "-a --allowance BYTES", out as "-o --out STREAM", repeat as "--repeat PERCENT"
}

// Rule 12. No file is written until it has been found not to begin like a lesson.
claim before io.save_or_print(out, _) {
  out is some(path) and last out_file.begins_like_lesson(path) returned false
}

claim never uses files except [files.read, io.is_same_file, io.save_or_print]

fn main() -> u8 {
  command = cli.read<Command>("whiteboard") catch e { return cli.report(e) }
  run(command) catch failure {
    return io.report(failure.exit_code, "whiteboard: {system.unquoted_line(failure.message)}")
  }

  0
}

fn run(command: Command) {
  match command {
    :encode(lesson, options) => {
      encode(lesson.path(), options.allowance, options.repeat, options.out.path())
    }
    :list(stream, options) => {
      seen = read_view(stream.path(), options)
      print_view(seen, listing.list(seen))
    }
    :draw(stream, options, picture) => {
      seen = read_view(stream.path(), options)
      print_view(seen, braille.draw(seen, picture.width))
    }
    :svg(stream, options) => {
      seen = read_view(stream.path(), options)
      print_view(seen, svg.draw(seen))
    }
  }
}

fn encode(lesson_path: Path?, allowance: Allowance, repeat: Percent?, out: Path) {
  lesson = read_lesson_to_encode(lesson_path, out)
  if repeat is some(percent) { return encode_sturdy(lesson, allowance, percent, out) }

  encoded = encoder.encode(lesson, allowance)
  out_file.write(out, encoded.stream)
  io.print_error(summary(lesson, encoded.stream, encoded.rough_by, encoded.exact_by, allowance))
}

fn encode_sturdy(lesson: Lesson, allowance: Allowance, percent: Percent, out: Path) {
  sent = broadcast.encode(lesson, allowance, percent) catch transmitter.TooLong {} {
    limit = transmitter.max_bytes.with_commas()
    fail Failure {
      exit_code: cant_start,
      message: "the stream would be too long: over {limit} bytes",
    }
  }

  out_file.write(out, sent.stream)
  first_time = summary(lesson, sent.stream, sent.rough_by, sent.exact_by, allowance)
  io.print_error("{first_time}, and sent again by {link.time_after(sent.stream.size, allowance)} s")
}

// The text is only kept until `out` has been compared with it.
fn read_lesson_to_encode(path: Path?, out: Path) -> Lesson {
  text = read_input(path)
  lesson = parse_lesson(text)
  out_file.refuse_same_lesson(out, path, text)
  lesson
}

fn summary(lesson: Lesson, stream: [u8], rough_by: Int, exact_by: Int, rate: Allowance) -> Text {
  strokes = lesson.is_on_board.size.with_noun("stroke", "strokes")
  (rough, exact) = (link.time_after(rough_by, rate), link.time_after(exact_by, rate))
  "{strokes} in {stream.size} bytes: all there by {rough} s, and exact by {exact} s"
}

fn read_view(stream_path: Path?, options: ViewOptions) -> View {
  bytes = read_input(stream_path)
  original: Lesson? = if options.lesson is some(file) {
    parse_lesson(read_input(file.path()))
  } else {
    none
  }

  view.at(bytes, options.at, original, outages.joined(options.miss)) catch e {
    message = match e {
      ReadError(error) => error.message
      StreamError(error) => error.message
      BoardError(error) => error.message
      Mixed(_) => "the recording mixes two streams"
      WrongLesson(_) => "the stream wasn't made from that lesson"
      NotSturdy(_) => {
        fail Failure { exit_code: cant_start, message: "--miss needs a stream made with --repeat" }
      }
    }

    fail Failure { exit_code: invalid_input, message }
  }
}

// A stream that's cut short is still shown, as it would be to a pupil whose link had dropped.
fn print_view(seen: View, output: Str) {
  io.with_stdout(add => add(output)) catch e {
    fail Failure { exit_code: cant_write, message: "the output is incomplete: {e}" }
  }

  if seen.is_cut_short {
    fail Failure { exit_code: invalid_input, message: ReadError.cut_short.message }
  }
}

fn parse_lesson(text: [u8]) -> Lesson {
  lesson_file.parse(text) catch lesson_file.InvalidLine { line_number, mistake } {
    fail Failure { exit_code: invalid_input, message: "line {line_number}: {mistake.message}" }
  }
}

// Reads standard input if there's no path.
fn read_input(path: Path?) -> List<u8> {
  io.reader_or_stdin(path).read_all() catch e {
    fail Failure { exit_code: cant_start, message: "{e}" }
  }
}
