// Runs `encode` with each kind of file at `--out`. test/own_lesson.sh has real pipes and links.
import file_details
import server/scenarios {
  check_all_or_nothing, main_host, read_file, read_file_bytes, run_command, write_file,
}
import ./main { failure, sample, with_tool }

test "encode doesn't write over a lesson that it reads from standard input" with scenarios {
  with_tool(() => {
    expect run_command("encode - -a 10 -o lesson", input: sample)
      == failure(2, "--out is the lesson itself")
    expect read_file("lesson") == sample
  })
}

const kept_lesson = "--out begins like a lesson, so it wasn't replaced"

test "encode doesn't write over a lesson that it's only given a part of" with scenarios {
  with_tool(() => {
    monday = "# Monday\n\n1 stroke 0,0 10,10\n2 stroke 5,5\n3 strke 9,9\n"
    write_file("monday", monday)
    expect run_command("encode - -a 20 -o monday", input: "1 stroke 0,0 10,10\n2 stroke 5,5\n")
      == failure(2, kept_lesson)
    expect read_file("monday") == monday
  })
}

// What may come before a file's first line. The long ones take more than one read.
type Preamble = blank | spaces | comment(List<u8>) | long_comment | many_blanks

table FirstLine | content: Str                     | is_stroke: Bool {
  dot           | "1 stroke 0,0"                   | true
  spaced        | "\t 0.5  stroke -1,2\t3,4 # été" | true
  latest        | "1000000000 stroke 7,7#"         | true
  misspelled    | "1 strke 0,0"                    | false
  untimed       | "stroke 0,0"                     | false
  too_fine      | "1.0001 stroke 0,0"              | false
  off_the_board | "1 stroke 2147483648,0"          | false
  erasure       | "1 erase 1"                      | false
  undone        | "1 undo"                         | false
  binary        | "WB1\u{14}\u{0}"                 | false
}

test "encode replaces a file unless its first line is a stroke, whatever is around that" (
  has_mark: Bool,
  preamble: List<Preamble>,
  first: FirstLine,
  more_points: u16,
  ending: u8,
  rest: List<u8>?,
  is_sturdy: Bool,
) with scenarios {
  line_end = ["\n", "\r\n", "\r"][ending % 3]
  var file = concat([if has_mark { "\u{feff}" } else { "" }])
  for line in preamble.first_items(4) {
    file += match line {
      :blank => []
      :spaces => concat([" \t "])
      :comment(bytes) => concat([" #", bytes.filter(byte => byte != '\r' and byte != '\n')])
      :long_comment => concat(["# 1 stroke 0,0 é".repeat(700)])
      :many_blanks => concat([line_end.repeat(5000)])
    }

    file.extend(line_end)
  }

  file.extend(first.content + " -10,20".repeat(more_points % 3000))
  if rest is some(bytes) { file += concat([line_end, "2 stroke 5,5", line_end, bytes]) }

  with_tool(() => {
    command = if is_sturdy { "encode lesson -a 10 --repeat 50" } else { "encode lesson -a 10" }
    write_file("out", file)
    if first.is_stroke {
      expect run_command("{command} -o out") == failure(2, kept_lesson)
      expect read_file_bytes("out") == file
    } else {
      expect run_command("{command} -o out") == run_command("{command} -o new")
      expect read_file_bytes("out") == read_file_bytes("new")
    }
  })
}

// Only the check for the same lesson can save it, since it doesn't begin with a stroke.
test "encode doesn't write over its own lesson, even if that's only comments" with scenarios {
  with_tool(() => {
    plan = "# Start with triangles\n"
    write_file("plan", plan)
    expect run_command("encode {each("plan", "-")} -a 10 -o plan", input: plan)
      == failure(2, "--out is the lesson itself")
    expect read_file("plan") == plan
  })
}

test "an --out that can't be read is refused, and left as it was" with scenarios {
  with_tool(() => {
    // A file of the lesson's own size is read sooner, to see if it's a copy.
    (contents, message) = each(
      ("an old file", `can't tell if --out is a lesson: "out": access is denied`),
      (sample.replace("erase 2", "erase 1")[..], `"out": access is denied`),
    )
    write_file("out", contents)
    main_host().run_function(() => file_details.chmod("out", 0o200))
    expect run_command("encode lesson -a 10{each("", " --repeat 50")} -o out")
      == failure(2, message)
    expect read_file("out") == contents
  })
}

test "a stream that's too long is reported after the same lesson, and before another"
    with scenarios {
  with_tool(() => {
    write_file("late", "1000000 stroke 0,0\n")
    expect run_command("encode late -a 1000 --repeat 10 -o late")
      == failure(2, "--out is the lesson itself")
    expect run_command("encode late -a 1000 --repeat 10 -o lesson")
      == failure(2, "the stream would be too long: over 100,000,000 bytes")
  })
}

test "an empty file isn't taken for an empty lesson's own" with scenarios {
  with_tool(() => {
    write_file("out", "")
    expect run_command("encode - -a 10 -o out").exit_code == 0
    expect read_file_bytes("out") == concat(["WB1", [10, 0]])
  })
}

test "whatever fails, the stream is saved whole or not at all" with scenarios {
  with_tool(() => check_all_or_nothing("encode lesson -a 10 -o out"))
}
