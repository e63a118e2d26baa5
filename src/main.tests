// These tests run the real main on a simulated machine.
import server/scenarios {
  CommandResult, check_all_or_nothing, read_file, read_file_bytes, run_command,
}

const sample = """
  0 stroke 0,0 100,2 200,0 300,9 400,0
  1 stroke 0,50 200,58 400,50
  2 stroke 7,100
  5 erase 2
  """

fn with_tool(scene: fn()) {
  scenarios.run(main, autostart: false, files: [("lesson", sample)], scene)
}

fn failure(exit_code: Int, message: Str) -> CommandResult {
  CommandResult { exit_code, stderr: "whiteboard: {message}\n" }
}

test "encode writes a stream, from a file or from standard input" with scenarios {
  with_tool(() => {
    done = CommandResult {
      stderr: "3 strokes in 40 bytes: all there by 5.100 s, and exact by 5.100 s\n",
    }

    expect run_command("encode lesson --allowance 10 --out a") == done
    expect run_command("encode - -a 10 -o b", input: sample) == done
    expect read_file_bytes("a") == encoder.encode(lesson.parse(sample), 10).stream
    expect read_file_bytes("b") == read_file_bytes("a")
  })
}

test "encode says what's wrong, and writes nothing" with scenarios {
  with_tool(() => {
    expect run_command("encode - -a 10 -o out", input: "0 stroke 1,1\n1 erase 2")
      == failure(1, "line 2: can't erase a stroke that hasn't been drawn")
    expect run_command("encode missing -a 10 -o out")
      == failure(2, `"missing": no such file or folder`)
    expect run_command("encode lesson -a 10 -o ./lesson")
      == failure(2, "--out is the lesson itself")
    expect run_command("encode lesson -a 10 -o no/out")
      == failure(3, `"no/out": no such file or folder`)
    expect run_command("encode lesson -a 0 -o out").exit_code == 2
    expect read_file("out") is none and read_file("lesson") == sample
  })
}

test "whatever fails, the stream is saved whole or not at all" with scenarios {
  with_tool(() => check_all_or_nothing("encode lesson -a 10 -o out"))
}
