// These tests run the real main on a simulated machine.
import codec
import sha256 { sha256 }
import server/scenarios { CommandResult, read_file, read_file_bytes, run_command, write_file }
import ./lesson_file

pub const sample = """
  0 stroke 0,0 100,2 200,0 300,9 400,0
  1 stroke 0,50 200,58 400,50
  2 stroke 7,100
  5 erase 2
  """

const pythagoras: [u8] = embed "../examples/pythagoras.lesson"

pub fn with_tool(scene: fn()) {
  scenarios.run(main, autostart: false, files: [("lesson", sample)], scene)
}

pub fn failure(exit_code: Int, message: Str) -> CommandResult {
  CommandResult { exit_code, stderr: "whiteboard: {message}\n" }
}

test "encode writes a stream, from a file or from standard input" with scenarios {
  with_tool(() => {
    done = CommandResult {
      stderr: "3 strokes in 40 bytes: all there by 5.100 s, and exact by 5.100 s\n",
    }

    expect run_command("encode lesson --allowance 10 --out a") == done
    expect run_command("encode - -a 10 -o b", input: sample) == done
    expect read_file_bytes("a") == encoder.encode(lesson_file.parse(sample), 10).stream
    expect read_file_bytes("b") == read_file_bytes("a")
  })
}

test "the summary tells when the rough shapes are there from when they're exact" with scenarios {
  with_tool(() => {
    // The header takes 4 bytes, the stroke's ends 6, and its middle point 4.
    expect run_command("encode - -a 10 -o out", input: "0 stroke 0,0 200,8 400,0").stderr
      == "1 stroke in 15 bytes: all there by 1.000 s, and exact by 1.400 s\n"
  })
}

test "encode says what's wrong, and writes nothing" with scenarios {
  with_tool(() => {
    expect run_command("encode - -a 10 -o out", input: "0 stroke 1,1\n1 erase 2")
      == failure(1, "line 2: can't erase a stroke that hasn't been drawn")
    expect run_command("encode missing -a 10 -o out")
      == failure(2, `"missing": no such file or folder`)
    expect run_command("encode lesson -a 10 -o ./lesson")
      == failure(2, "--out is the lesson itself")
    expect run_command("encode lesson -a 10 -o no/out")
      == failure(3, `"no/out": no such file or folder`)
    expect run_command("encode lesson -a 0 -o out").exit_code == 2
    expect read_file("out") is none and read_file("lesson") == sample
  })
}

fn printed(lines: [Str]) -> CommandResult { CommandResult { stdout: lines.join("\n") + "\n" } }

fn with_stream(scene: fn()) {
  with_tool(() => {
    expect run_command("encode lesson -a 10 -o stream").exit_code == 0
    scene()
  })
}

test "list shows the board at any moment" with scenarios {
  with_stream(() => {
    expect run_command("list stream --at 0")
      == printed(["At 0.000 s, after 0 bytes: 0 strokes, 0/0 points, error 0.00"])
    expect run_command("list stream --at 2.1 --lesson lesson") == printed([
      "At 2.100 s, after 18 bytes: 2 strokes, 4/8 points, error 9.00",
      "Still to arrive: 1 stroke and 0 erasures",
      "stroke 1 (2/5 points, error 9.00): 0,0 400,0",
      "stroke 2 (2/3 points, error 8.00): 0,50 400,50",
    ])
    expect run_command("list stream") == printed([
      "At the end, after 40 bytes: 2 strokes, 6/6 points, error 0.00",
      "stroke 1 (5/5 points, error 0.00): 0,0 100,2 200,0 300,9 400,0",
      "stroke 3 (1/1 points, error 0.00): 7,100",
    ])
  })
}

test "list shows what there is of a stream that's cut short, and says so" with scenarios {
  with_stream(() => {
    stream = read_file_bytes("stream") else panic("encode wrote it")
    shown = printed([
      "At the end, after 10 bytes: 1 stroke, 2/5 points, error at least 0.00",
      "stroke 1 (2/5 points, error at least 0.00): 0,0 400,0",
    ])
    expect run_command("list -", input: stream[..12])
      == CommandResult { ..failure(1, "the stream is cut short"), stdout: shown.stdout }
  })
}

test "list says what's wrong" with scenarios {
  with_stream(() => {
    expect run_command("list lesson") == failure(1, "that isn't a whiteboard stream")
    expect run_command("list -", input: concat(["WB1", [10, 3, 1, 36, 0]]))
      == failure(1, "the stream refers to a stroke that it hasn't sent")
    expect run_command("list - --lesson lesson", input: concat(["WB1", [10, 0]]))
      == failure(1, "the stream wasn't made from that lesson")
    expect run_command("list stream --at -1").exit_code == 2
  })
}

test "draw shows a picture above the same caption" with scenarios {
  with_stream(() => {
    expect run_command("draw stream --at 2.1 --lesson lesson --width 10") == printed([
      "⠭⠭⠭⠭⠭⠭⠭⠭⠭⠭",
      "",
      "At 2.100 s, after 18 bytes: 2 strokes, 4/8 points, error 9.00",
      "Still to arrive: 1 stroke and 0 erasures",
    ])
  })
}

test "svg has a path for each visible stroke, and the caption" with scenarios {
  with_stream(() => {
    picture = run_command("svg stream").stdout
    expect picture.starts_with("<svg ") and picture.ends_with("</svg>\n")
    expect picture.lines().filter(line => line.starts_with("<path")) == [
      "<path d='M0.0,0.0 L0.0,0.0 225.0,4.5 450.0,0.0 675.0,20.3 900.0,0.0'/>",
      "<path d='M15.8,225.0 L15.8,225.0'/>",
    ]
    expect picture.contains(">At the end, after 40 bytes: 2 strokes, 6/6 points, error 0.00<")
    expect run_command("svg -", input: concat(["WB1", [10, 0]])).stdout.contains("0 strokes")
  })
}

test "each view has the same caption for a moment, with the lesson and without" with scenarios {
  with_stream(() => {
    options = each("--at 2.1", "--at 2.1 --lesson lesson", "--at 5 --lesson lesson")
    listed = run_command("list stream {options}").stdout
    picture = run_command("{each("draw", "svg")} stream {options}").stdout
    for line in listed.lines() { expect line.starts_with("stroke ") or picture.contains(line) }
  })
}

test "a lesson goes through every command, and its own file is left alone" with scenarios {
  with_tool(() => {
    tuesday = "# Tuesday\r\n0 stroke 0,0 100,2 200,0 300,9 400,0\r\n0 stroke 0,40 0,160 240,160\r\n"
      + "12 erase 1\r\n20 undo\r\n"
    write_file("lesson", tuesday)
    write_file("other", tuesday.replace("240,160", "240,161"))
    write_file("stream", "an old file\n")
    sent = run_command("encode lesson -a 2 -o stream")
    expect sent.exit_code == 0 and sent.stdout == "" and sent.stderr.contains("exact")

    corner = "stroke 2 (3/3 points, error 0.00): 0,40 0,160 240,160"
    expect run_command("list stream --at 11.999") == printed([
      "At 11.999 s, after 21 bytes: 2 strokes, 5/8 points, error at least 0.00",
      "stroke 1 (2/5 points, error at least 0.00): 0,0 400,0",
      corner,
    ])
    expect run_command("list stream --lesson lesson") == printed([
      "At the end, after 42 bytes: 2 strokes, 8/8 points, error 0.00",
      corner,
      "stroke 3 (5/5 points, error 0.00): 0,0 100,2 200,0 300,9 400,0",
    ])

    caption = "At 15.000 s, after 23 bytes: 1 stroke, 3/3 points, error 0.00"
    expect run_command("draw stream --at 15 --width 10") == printed(["⡄", "⡇", "⠉⠉⠉⠉⠉⠉", caption])
    expect run_command("svg stream --at 15") == printed([
      `<svg xmlns="http://www.w3.org/2000/svg" width="960" height="486" viewBox="-30 -30 960 486">`,
      `<rect x="-30" y="-30" width="960" height="486" fill="white"/>`,
      `<g fill="none" stroke="#1b3a6b" stroke-width="3" stroke-linecap="round" stroke-linejoin="round">`,
      "<path d='M0.0,90.0 L0.0,90.0 0.0,360.0 540.0,360.0'/>",
      "</g>",
      `<g font-family="sans-serif" font-size="15" fill="#555">`,
      "<text y='404'>{caption}</text>",
      "</g>",
      "</svg>",
    ])

    expect run_command("list stream --at 1 --lesson other")
      == failure(1, "the stream wasn't made from that lesson")
    expect run_command("encode lesson -a 2 -o ./lesson") == failure(2, "--out is the lesson itself")
    expect read_file("lesson") == tuesday
  })
}

test "a stream that stops part way through a refinement is shown without it" with scenarios {
  with_tool(() => {
    shown = printed([
      "At the end, after 8 bytes: 1 stroke, 2/3 points, error at least 0.00",
      "stroke 1 (2/3 points, error at least 0.00): 0,0 2,0",
    ])
    expect run_command("list -", input: concat(["WB1", [10, 5, 36, 1, 52, 3, 1]]))
      == CommandResult { ..failure(1, "the stream is cut short"), stdout: shown.stdout }
  })
}

// ## Sturdy streams

test "a sturdy stream has a byte for each slot, and its summary has a third time" with scenarios {
  with_tool(() => {
    // The header takes 8 bytes, the stroke's ends 12, and its middle point 10. Then come a tally,
    // the ends, a tally, the middle and the end.
    expect run_command(
      "encode - -a 10 --repeat 50 -o out",
      input: "0 stroke 0,0 200,8 400,0",
    ).stderr
      == "1 stroke in 76 bytes: all there by 2.000 s, and exact by 3.000 s, and sent again by 7.600 s\n"
    expect read_file_bytes("out")?.size == 76
  })
}

test "--repeat is a whole number from 10 to 90" with scenarios {
  with_tool(() => {
    refused = run_command("encode lesson -a 20 --repeat {each("9", "91", "50.5", "half")} -o out")
    expect refused.exit_code == 2 and refused.stderr.contains("--repeat") and refused.stdout == ""
    expect read_file("out") is none
    expect run_command("encode lesson -a 20 --repeat {each(10, 90)} -o out").exit_code == 0
  })
}

test "a sturdy stream that would be too long isn't written" with scenarios {
  with_tool(() => {
    expect run_command("encode - -a 1000 --repeat 10 -o out", input: "1000000 stroke 0,0\n")
      == failure(2, "the stream would be too long: over 100,000,000 bytes")
    expect read_file("out") is none
  })
}

const long_sample = """
  1 stroke 0,0 10,1 20,0 30,1 40,0
  2 stroke 0,50 20,70 40,50
  12 erase 1
  14 stroke 100,0 101,10 100,20 100,30
  60 stroke 5,5
  """

const stroke_1 = "stroke 1 (5/5 points, error 0.00): 0,0 10,1 20,0 30,1 40,0"
const stroke_2 = "stroke 2 (3/3 points, error 0.00): 0,50 20,70 40,50"

fn with_sturdy_stream(scene: fn([u8])) {
  with_tool(() => {
    write_file("lesson", long_sample)
    sent = run_command("encode lesson -a 500 --repeat 50 -o stream")
    expect sent.exit_code == 0 and sent.stdout == "" and sent.stderr.contains("again")
    scene(read_file_bytes("stream") else panic("encode wrote it"))
  })
}

test "list recognizes a sturdy stream, whatever its first bytes are" with scenarios {
  with_sturdy_stream(stream => {
    shown = printed(["At 13.000 s, after 6500 bytes: 1 stroke, 3/3 points, error 0.00", stroke_2])
    expect run_command("list stream --at 13") == shown

    // The last two read as a whole plain stream with more after it, and as one that's cut short.
    starts: List<List<u8>> = [[0], concat(["WB1", [20, 0]]), concat(["WB1", [20, 253, 255, 127]])]
    for start in starts {
      expect run_command("list - --at 13", input: start + stream[start.size..]) == shown
    }
  })
}

test "a caption says 1 byte, and otherwise bytes" with scenarios {
  with_tool(() => {
    expect run_command("encode - -a 20 --repeat 25 -o stream", input: long_sample).exit_code == 0
    (at, count) =
      each(("0", "0 bytes"), ("0.05", "1 byte"), ("0.1", "2 bytes"), ("50.05", "1001 bytes"))
    for command in ["list", "draw", "svg"] {
      expect run_command("{command} stream --at {at}").stdout.contains("after {count}:")
    }
  })
}

test "each view says that a pupil is catching up, and then what's still to arrive" with scenarios {
  with_sturdy_stream(stream => {
    write_file("heard", concat([stream[..5000], List.filled(5000, u8(0)), stream[10_000..]]))
    caption: List<Str> = [
      "At 19.000 s, after 9500 bytes: 2 strokes, 8/8 points, error 0.00",
      "Catching up",
      "Still to arrive: 1 stroke and 1 erasure",
    ]
    options = "heard --at 19 --lesson lesson"
    expect run_command("list {options}") == printed(caption + [stroke_1, stroke_2])
    expect run_command("draw {options}").stdout.ends_with(printed(caption).stdout)

    picture = run_command("svg {options}").stdout
    expect caption.all(line => picture.contains(">{line}<"))
    expect picture.contains("<text y='688'>Still") and picture.contains(`height="748"`)
  })
}

test "a recording is refused if nothing is sound, and cut short without its end" with scenarios {
  with_sturdy_stream(stream => {
    expect run_command("list -", input: List.filled(stream.size, u8(0)))
      == failure(1, "that isn't a whiteboard stream")

    cut_short = failure(1, "the stream is cut short")
    caption = "At the end, after 6500 bytes: 1 stroke, 3/3 points, error 0.00"
    expect run_command("list -", input: stream[..6500])
      == CommandResult { ..cut_short, stdout: printed([caption, "Catching up", stroke_2]).stdout }
    expect run_command("list - --at 0.5", input: stream[..6500]) == CommandResult {
      ..cut_short,
      stdout: "At 0.500 s, after 250 bytes: 0 strokes, 0/0 points, error 0.00\n",
    }

    // Only the first stroke is heard, so there's no telling what slot a moment is.
    lone = concat([List.filled(500, u8(0)), stream[500..512]])
    expect run_command("list -", input: lone).stdout.contains("stroke 1 (2/5 points")
    expect run_command("list - --at 1", input: lone) == cut_short
  })
}

test "another lesson is refused for a sturdy stream, whatever the moment" with scenarios {
  with_sturdy_stream(_ => {
    write_file("other", long_sample.replace("5,5", "5,6"))
    expect run_command("list stream --at 1 --lesson other")
      == failure(1, "the stream wasn't made from that lesson")
  })
}

test "--miss shows a pupil who heard nothing at those times" with scenarios {
  with_sturdy_stream(_ => {
    expect run_command("list stream --at 19 --miss 0-20 --lesson lesson") == printed([
      "At 19.000 s, after 9500 bytes: 0 strokes, 0/0 points, error 0.00",
      "Catching up",
      "Still to arrive: 2 strokes and 0 erasures",
    ])
    expect run_command("list stream --at 19 --miss 0-4.5,10-20 --lesson lesson") == printed([
      "At 19.000 s, after 9500 bytes: 2 strokes, 8/8 points, error 0.00",
      "Catching up",
      "Still to arrive: 1 stroke and 1 erasure",
      stroke_1,
      stroke_2,
    ])
    expect run_command("list stream --at 30 --miss 0-4.5,10-20 --lesson lesson") == printed([
      "At 30.000 s, after 15000 bytes: 2 strokes, 7/7 points, error 0.00",
      stroke_2,
      "stroke 3 (4/4 points, error 0.00): 100,0 101,10 100,20 100,30",
    ])
    expect run_command("{each("draw", "svg")} stream --at 19 --miss 0-20").stdout
      .contains("Catching up")
  })
}

test "a second --miss adds to the first" with scenarios {
  with_tool(() => {
    expect run_command("encode - -a 20 --repeat 25 -o stream", input: pythagoras).exit_code == 0
    expect run_command("list stream --at 100 --miss 0-50 --miss 200-210").stdout.lines()[..2]
      == ["At 100.000 s, after 2000 bytes: 10 strokes, 67/140 points, error 6.83", "Catching up"]
  })
}

// Each outage joins the one before it by a comma, or else has a --miss of its own.
test "outages mean the same in every view, however they're split among options" (
  outages: [(u8, u8, Bool); 4],
) with scenarios {
  var joined = "--miss 0-3", split = "--miss 0-3"
  for (start, length, is_apart) in outages {
    times = "{start % 62}-{start % 62 + length % 9}.5"
    joined += ",{times}"
    split += if is_apart { " --miss {times}" } else { ",{times}" }
  }

  with_tool(() => {
    expect run_command("encode - -a 20 --repeat 50 -o stream", input: long_sample).exit_code == 0
    for command in ["list", "draw", "svg"] {
      for at in [2, 15, 61] {
        shown = run_command("{command} stream --at {at} {joined}")
        expect shown.stdout.contains("At {at}.000 s")
        expect run_command("{command} stream --at {at} {split}") == shown
      }
    }
  })
}

test "a pupil who joins a fast link at the printed time gets every stroke" with scenarios {
  with_tool(() => {
    sent = run_command("encode - -a 20000 --repeat 25 -o stream", input: pythagoras)
    expect sent.stderr.contains("exact by 17.809 s")
    expect run_command("list stream --miss 0-17.809").stdout
      .lines()[0]
      .ends_with("22 strokes, 620/620 points, error 0.00")
  })
}

test "so does one whose link comes back then" with scenarios {
  with_tool(() => {
    line = List.filled_by(60, x => "{x},0").join(" ")
    write_file("lesson", "0 stroke {line}\n1 stroke 5,5\n")
    sent = run_command("encode lesson -a 50000 --repeat 25 -o stream")
    expect sent.stderr.contains("all there by 1.001 s, and exact by 1.001 s")
    expect run_command("list stream --at 1.003 --miss 1-1.001") == printed([
      "At 1.003 s, after 50150 bytes: 2 strokes, 61/61 points, error 0.00",
      "stroke 1 (60/60 points, error 0.00): {line}",
      "stroke 2 (1/1 points, error 0.00): 5,5",
    ])
  })
}

test "a rough shape shows once both its halves are heard, in either order" with scenarios {
  with_tool(() => {
    zigzag = "0,0 0,90 30,0 30,90 60,0 60,90 90,0 90,90"
    dots = List.filled_by(10, i => "{4 * i + 4} stroke 9,0\n").join("")
    write_file("lesson", "1 stroke {zigzag}\n{dots}")
    expect run_command("encode lesson -a 12 --repeat 50 -o stream").stderr.contains("again")

    cases: List<(Str, List<Int>, Str)> = [
      ("--miss 0-10 --miss 13-20", [2, 4, 6, 7], "5 strokes, 12/12"),
      ("--miss 0-12,21-22", [2, 3, 4, 5, 6, 7], "7 strokes, 14/14"),
    ]
    for (miss, numbers, counts) in cases {
      var lines = "At 25.000 s, after 300 bytes: {counts} points, error 0.00\nCatching up\n"
      lines += "stroke 1 (8/8 points, error 0.00): {zigzag}\n"
      for number in numbers { lines += "stroke {number} (1/1 points, error 0.00): 9,0\n" }
      expect run_command("list stream --at 25 {miss}") == CommandResult { stdout: lines }
    }
  })
}

test "a pupil who misses the end is cut short" with scenarios {
  with_sturdy_stream(_ => {
    expect run_command("list stream --at 13 --miss 0-99") == CommandResult {
      ..failure(1, "the stream is cut short"),
      stdout: "At 13.000 s, after 6500 bytes: 0 strokes, 0/0 points, error 0.00\nCatching up\n",
    }
  })
}

test "--miss needs rising times and a sturdy stream" with scenarios {
  with_sturdy_stream(_ => {
    refused = run_command("list stream --miss {each("2-2", "1-2,4-3", "5")}")
    expect refused.exit_code == 2 and refused.stdout == "" and refused.stderr.contains("--miss")

    // A plain stream that's whole, one that's cut short, and one that breaks the format.
    for plain in [concat(["WB1", [20, 0]]), concat(["WB1", [20]]), concat(["WB1", [20, 2]])] {
      expect run_command("list - --miss 1-2", input: plain)
        == failure(2, "--miss needs a stream made with --repeat")
    }

    expect run_command("list lesson --miss 1-2") == failure(1, "that isn't a whiteboard stream")
  })
}

// ## A recording that's made over another

const mixes = "the recording mixes two streams"

// Yesterday's stroke 2 is in slot 504, and today's is in the closing copy. The dots are noise.
fn reused_recording() -> List<u8> {
  frames: List<(Size, Str)> = [
    (32, "0801007150730262"),
    (173, "080901714f7d396a"),
    (333, "0b0401240054147a53473c"),
    (382, "080901710f011a5f"),
    (504, "0b0401240054147d330a4e"),
    (619, "0c0c01687000540841521e36"),
    (822, "0c0c01680000541431437421"),
    (834, "0c1401403c0054142e2d1316"),
    (854, "081a03711b2d4e15"),
  ]
  var bytes = List<u8>()
  for (slot, hex) in frames {
    bytes.grow_to(slot, '.')
    bytes += codec.from_hex(hex) else panic("the frames are in hex")
  }

  bytes
}

test "a recording with yesterday's stroke in it is refused, unless that's missed" with scenarios {
  with_tool(() => {
    write_file("recording", reused_recording())
    write_file("today", "1 stroke 0,0 10,10\n5 stroke 20,0 30,10\n7 stroke 0,30 10,40\n")
    for command in ["list", "draw", "svg"] {
      for options in ["", " --at 1", " --lesson today", " --lesson lesson", " --miss 1-2"] {
        expect run_command("{command} recording{options}") == failure(1, mixes)
      }
    }

    expect run_command("list recording --miss 4-6{each("", " --lesson today")}") == printed([
      "At the end, after 862 bytes: 3 strokes, 6/6 points, error 0.00",
      "stroke 1 (2/2 points, error 0.00): 0,0 10,10",
      "stroke 2 (2/2 points, error 0.00): 20,0 30,10",
      "stroke 3 (2/2 points, error 0.00): 0,30 10,40",
    ])
  })
}

test "yesterday's allowance is a mix, unless it's missed or comes after the end" with scenarios {
  with_sturdy_stream(stream => {
    expect run_command("encode lesson -a {each(200, 900)} --repeat 50 -o old").exit_code == 0
    older = read_file_bytes("old") else panic("encode wrote it")
    write_file("late", older[..2000] + stream[2000..])
    expect run_command("list late") == failure(1, mixes)
    expect run_command("list late --miss 0-3") == failure(1, mixes)

    write_file("longer", stream + older[min(stream.size, older.size)..])
    shown = printed(["At 13.000 s, after 6500 bytes: 1 stroke, 3/3 points, error 0.00", stroke_2])
    expect run_command("list late --at 13 --miss 0-4 --lesson lesson") == shown
    expect run_command("list longer --at 13 --miss 0-4") == shown
    expect run_command("list longer --at 13") == shown
  })
}

// ## Undo

const slips = """
  1 stroke 0,0 10,0
  2 stroke 0,5 10,5
  3 stroke 0,9 5,20 10,9

  # a slip
  4 undo
  5 stroke 7,7
  6 undo 2 # strokes 4 and 2
  7 stroke 1,1 2,2 3,3
  30 erase 1
  """

fn with_both_streams(text: Str, scene: fn()) {
  with_tool(() => {
    write_file("lesson", text)
    plain = run_command("encode lesson -a 100 -o stream")
    expect plain.exit_code == 0 and plain.stdout == "" and plain.stderr.contains("exact")
    sturdy = run_command("encode lesson -a 500 --repeat 50 -o sturdy")
    expect sturdy.exit_code == 0 and sturdy.stdout == "" and sturdy.stderr.contains("again")
    scene()
  })
}

test "pupils see a stroke until it's undone" with scenarios {
  with_both_streams(slips, () => {
    first = "stroke 1 (2/2 points, error 0.00): 0,0 10,0"
    second = "stroke 2 (2/2 points, error 0.00): 0,5 10,5"
    fifth = "stroke 5 (3/3 points, error 0.00): 1,1 2,2 3,3"
    expect run_command("list stream --at 3.5") == printed([
      "At 3.500 s, after 30 bytes: 3 strokes, 7/7 points, error 0.00",
      first,
      second,
      "stroke 3 (3/3 points, error 0.00): 0,9 5,20 10,9",
    ])
    expect run_command("list stream --at 6 --lesson lesson") == printed([
      "At 6.000 s, after 40 bytes: 3 strokes, 5/5 points, error 0.00",
      "Still to arrive: 0 strokes and 2 erasures",
      first,
      second,
      "stroke 4 (1/1 points, error 0.00): 7,7",
    ])
    expect run_command("list stream --lesson lesson")
      == printed(["At the end, after 55 bytes: 1 stroke, 3/3 points, error 0.00", fifth])
    expect run_command("list sturdy --at 20 --miss 3.5-10 --lesson lesson") == printed([
      "At 20.000 s, after 10000 bytes: 2 strokes, 5/5 points, error 0.00",
      first,
      fifth,
    ])
  })
}

test "undoing strokes gives the same bytes as erasing them, plain or sturdy" with scenarios {
  with_both_streams(slips, () => {
    write_file("erased", slips.replace("undo 2", "erase 4 2").replace("undo", "erase 3"))
    expect run_command("encode erased -a 100 -o a").exit_code == 0
    expect run_command("encode erased -a 500 --repeat 50 -o b").exit_code == 0
    expect read_file_bytes("a") == read_file_bytes("stream")
    expect read_file_bytes("b") == read_file_bytes("sturdy")
  })
}

test "an undone erasure's strokes are still to arrive, and then arrive as new ones" with scenarios {
  with_both_streams(
    "1 stroke 0,0 200,8 400,0\n2 stroke 5,5\n3 erase 2 1\n4 undo\n9 stroke 7,7",
    () => {
      stream = each("stream", "sturdy")
      for command in ["list", "draw", "svg"] {
        expect run_command("{command} {stream} --at 4 --lesson lesson").stdout
          .contains("Still to arrive: 2 strokes and 0 erasures")
      }

      expect run_command("list {stream} --lesson lesson").stdout.lines()[1..] == [
        "stroke 3 (3/3 points, error 0.00): 0,0 200,8 400,0",
        "stroke 4 (1/1 points, error 0.00): 5,5",
        "stroke 5 (1/1 points, error 0.00): 7,7",
      ]
    },
  )
}

test "a pupil who misses an erasure and its undo doesn't keep the stroke twice" with scenarios {
  with_both_streams("1 stroke 5,5\n3 erase 1\n4 undo\n9 stroke 7,7", () => {
    expect run_command("list sturdy --at 5 --miss 2-5 --lesson lesson") == printed([
      "At 5.000 s, after 2500 bytes: 1 stroke, 1/1 points, error 0.00",
      "Catching up",
      "Still to arrive: 1 stroke and 1 erasure",
      "stroke 1 (1/1 points, error 0.00): 5,5",
    ])
    expect run_command("list sturdy --at 8 --miss 2-5 --lesson lesson") == printed([
      "At 8.000 s, after 4000 bytes: 1 stroke, 1/1 points, error 0.00",
      "stroke 2 (1/1 points, error 0.00): 5,5",
    ])
  })
}

test "a bad undo is reported with its line, and nothing is written" with scenarios {
  with_tool(() => {
    command = "encode - -a 100 -o out"
    expect run_command(command, input: "1 stroke 0,0\n2 stroke 5,5\n3 undo\n4 undo 2\n")
      == failure(1, "line 4: there's nothing to undo that far back")
    expect run_command(command, input: "1 stroke 0,0\n2 undo 0\n") == failure(
      1,
      "line 2: expected at most one count after `undo`, which is a whole number from 1 up",
    )
    expect read_file("out") is none
  })
}

test "a lesson without undo gives the very bytes that it did before there was one" {
  known = lesson_file.parse(pythagoras)
  expect codec.hex(sha256(encoder.encode(known, 20).stream))
    == "3c65a4eca289712a32330cb182e767ffa88dc6c3e1221d47eff951b5acda0787"
  expect codec.hex(sha256(broadcast.encode(known, 20, 25).stream))
    == "0c954c59c4c88eed0bde985cbe6a5af24b967ac9135b65968e8454d87720a127"
}
