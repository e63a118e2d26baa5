// Runs the real main on a simulated machine. This file has the basics of `encode`, and the helpers
// for out_file.tests and for commands/, which has a file for each other subject.
import codec
import sha256 { sha256 }
import server/scenarios { CommandResult, read_file, read_file_bytes, run_command, write_file }
import ./lesson_file

pub const sample = """
  0 stroke 0,0 100,2 200,0 300,9 400,0
  1 stroke 0,50 200,58 400,50
  2 stroke 7,100
  5 erase 2
  """

pub const pythagoras: [u8] = embed "../examples/pythagoras.lesson"

pub fn with_tool(scene: fn()) {
  scenarios.run(main, autostart: false, files: [("lesson", sample)], scene)
}

pub fn failure(exit_code: Int, message: Str) -> CommandResult {
  CommandResult { exit_code, stderr: "whiteboard: {message}\n" }
}

pub fn printed(lines: [Str]) -> CommandResult { CommandResult { stdout: lines.join("\n") + "\n" } }

test "encode writes a stream, from a file or from standard input" with scenarios {
  with_tool(() => {
    done = CommandResult {
      stderr: "3 strokes in 40 bytes: all there by 5.100 s, and exact by 5.100 s\n",
    }

    expect run_command("encode lesson --allowance 10 --out a") == done
    expect run_command("encode - -a 10 -o b", input: sample) == done
    expect read_file_bytes("a") == encoder.encode(lesson_file.parse(sample), 10).stream
    expect read_file_bytes("b") == read_file_bytes("a")
  })
}

test "the summary tells when the rough shapes are there from when they're exact" with scenarios {
  with_tool(() => {
    // The header takes 4 bytes, the stroke's ends 6, and its middle point 4.
    expect run_command("encode - -a 10 -o out", input: "0 stroke 0,0 200,8 400,0").stderr
      == "1 stroke in 15 bytes: all there by 1.000 s, and exact by 1.400 s\n"
  })
}

test "encode says what's wrong, and writes nothing" with scenarios {
  with_tool(() => {
    expect run_command("encode - -a 10 -o out", input: "0 stroke 1,1\n1 erase 2")
      == failure(1, "line 2: can't erase a stroke that hasn't been drawn")
    expect run_command("encode missing -a 10 -o out")
      == failure(2, `"missing": no such file or folder`)
    expect run_command("encode lesson -a 10 -o ./lesson")
      == failure(2, "--out is the lesson itself")
    expect run_command("encode lesson -a 10 -o no/out")
      == failure(3, `"no/out": no such file or folder`)
    expect run_command("encode lesson -a 0 -o out").exit_code == 2
    expect read_file("out") is none and read_file("lesson") == sample
  })
}

test "the sample lesson's plain and sturdy streams have just these bytes" {
  known = lesson_file.parse(pythagoras)
  expect codec.hex(sha256(encoder.encode(known, 20).stream))
    == "3c65a4eca289712a32330cb182e767ffa88dc6c3e1221d47eff951b5acda0787"
  expect codec.hex(sha256(broadcast.encode(known, 20, 25).stream))
    == "0c954c59c4c88eed0bde985cbe6a5af24b967ac9135b65968e8454d87720a127"
}

test "a lesson goes through every command, and its own file is left alone" with scenarios {
  with_tool(() => {
    tuesday = "# Tuesday\r\n0 stroke 0,0 100,2 200,0 300,9 400,0\r\n0 stroke 0,40 0,160 240,160\r\n"
      + "12 erase 1\r\n20 undo\r\n"
    write_file("lesson", tuesday)
    write_file("other", tuesday.replace("240,160", "240,161"))
    write_file("stream", "an old file\n")
    sent = run_command("encode lesson -a 2 -o stream")
    expect sent.exit_code == 0 and sent.stdout == "" and sent.stderr.contains("exact")

    corner = "stroke 2 (3/3 points, error 0.00): 0,40 0,160 240,160"
    expect run_command("list stream --at 11.999") == printed([
      "At 11.999 s, after 21 bytes: 2 strokes, 5/8 points, error at least 0.00",
      "stroke 1 (2/5 points, error at least 0.00): 0,0 400,0",
      corner,
    ])
    expect run_command("list stream --lesson lesson") == printed([
      "At the end, after 42 bytes: 2 strokes, 8/8 points, error 0.00",
      corner,
      "stroke 3 (5/5 points, error 0.00): 0,0 100,2 200,0 300,9 400,0",
    ])

    caption = "At 15.000 s, after 23 bytes: 1 stroke, 3/3 points, error 0.00"
    expect run_command("draw stream --at 15 --width 10") == printed(["⡄", "⡇", "⠉⠉⠉⠉⠉⠉", caption])
    expect run_command("svg stream --at 15") == printed([
      `<svg xmlns="http://www.w3.org/2000/svg" width="960" height="486" viewBox="-30 -30 960 486">`,
      `<rect x="-30" y="-30" width="960" height="486" fill="white"/>`,
      `<g fill="none" stroke="#1b3a6b" stroke-width="3" stroke-linecap="round" stroke-linejoin="round">`,
      "<path d='M0.0,90.0 L0.0,90.0 0.0,360.0 540.0,360.0'/>",
      "</g>",
      `<g font-family="sans-serif" font-size="15" fill="#555">`,
      "<text y='404'>{caption}</text>",
      "</g>",
      "</svg>",
    ])

    expect run_command("list stream --at 1 --lesson other")
      == failure(1, "the stream wasn't made from that lesson")
    expect run_command("encode lesson -a 2 -o ./lesson") == failure(2, "--out is the lesson itself")
    expect read_file("lesson") == tuesday
  })
}
