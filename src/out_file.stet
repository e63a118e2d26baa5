// Writes a stream to `--out`, unless that would destroy a lesson. It takes two checks:
//
// - `refuse_same_lesson` protects the lesson that's being encoded. That may have no stroke yet, and
//   then it doesn't begin like a lesson. It comes first, so its complaint needn't wait for
//   encoding.
// - `write` protects any file that begins like a lesson. That may be another lesson, or this one
//   after a filter such as `head`, which the first check can't recognize.
//
// main.stet claims that nothing is written without the second.
import io
import ./exit_codes { Failure, cant_start, cant_write }
import ./lesson_file

// Fails if `out` is the file at `lesson_path`, or has just the lesson's bytes.
pub fn refuse_same_lesson(out: Path, lesson_path: Path?, text: [u8]) {
  is_same = is_same_lesson(out, lesson_path, text) catch e { fail refusal("{e}") }
  if is_same { fail refusal("--out is the lesson itself") }
}

pub fn write(out: Path, stream: [u8]) {
  is_kept = begins_like_lesson(out) catch e { fail refusal("can't tell if --out is a lesson: {e}") }
  if is_kept {
    fail refusal("--out begins like a lesson, so it wasn't replaced")
  }

  io.save_or_print(out, add => add(stream)) catch e {
    fail Failure { exit_code: cant_write, message: "{e}" }
  }
}

fn refusal(take message: Text) -> Failure { Failure { exit_code: cant_start, message } }

fn is_same_lesson(out: Path, lesson_path: Path?, text: [u8]) -> Bool {
  if lesson_path is some(path) and io.is_same_file(path, out) { return true }

  // A pipe doesn't say what file it came from, so the bytes have to.
  size_to_protect(out) == text.size and io.read(out) == text
}

fn begins_like_lesson(out: Path) -> Bool {
  if size_to_protect(out) is none { return false }

  var file = io.reader(out), wanted = 4096
  loop {
    is_whole = file.fill(wanted) < wanted
    if lesson_file.begins_with_stroke(file.buffered(), is_whole) is some(answer) { return answer }
    wanted = 2 * file.buffered().size
  }
}

// Returns none unless it's an ordinary file with something in it. Reading a pipe or a terminal
// would wait.
fn size_to_protect(out: Path) -> Int? {
  found = try io.stat(out)
  if found.kind is :file and found.size > 0 { found.size } else { none }
}
