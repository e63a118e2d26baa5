// Runs lessons that have `undo` through both kinds of stream.
import server/scenarios { read_file, read_file_bytes, run_command, write_file }
import ../main { failure, printed, with_tool }

const slips = """
  1 stroke 0,0 10,0
  2 stroke 0,5 10,5
  3 stroke 0,9 5,20 10,9

  # a slip
  4 undo
  5 stroke 7,7
  6 undo 2 # strokes 4 and 2
  7 stroke 1,1 2,2 3,3
  30 erase 1
  """

fn with_both_streams(text: Str, scene: fn()) {
  with_tool(() => {
    write_file("lesson", text)
    plain = run_command("encode lesson -a 100 -o stream")
    expect plain.exit_code == 0 and plain.stdout == "" and plain.stderr.contains("exact")
    sturdy = run_command("encode lesson -a 500 --repeat 50 -o sturdy")
    expect sturdy.exit_code == 0 and sturdy.stdout == "" and sturdy.stderr.contains("again")
    scene()
  })
}

test "pupils see a stroke until it's undone" with scenarios {
  with_both_streams(slips, () => {
    first = "stroke 1 (2/2 points, error 0.00): 0,0 10,0"
    second = "stroke 2 (2/2 points, error 0.00): 0,5 10,5"
    fifth = "stroke 5 (3/3 points, error 0.00): 1,1 2,2 3,3"
    expect run_command("list stream --at 3.5") == printed([
      "At 3.500 s, after 30 bytes: 3 strokes, 7/7 points, error 0.00",
      first,
      second,
      "stroke 3 (3/3 points, error 0.00): 0,9 5,20 10,9",
    ])
    expect run_command("list stream --at 6 --lesson lesson") == printed([
      "At 6.000 s, after 40 bytes: 3 strokes, 5/5 points, error 0.00",
      "Still to arrive: 0 strokes and 2 erasures",
      first,
      second,
      "stroke 4 (1/1 points, error 0.00): 7,7",
    ])
    expect run_command("list stream --lesson lesson")
      == printed(["At the end, after 55 bytes: 1 stroke, 3/3 points, error 0.00", fifth])
    expect run_command("list sturdy --at 20 --miss 3.5-10 --lesson lesson") == printed([
      "At 20.000 s, after 10000 bytes: 2 strokes, 5/5 points, error 0.00",
      first,
      fifth,
    ])
  })
}

test "undoing strokes gives the same bytes as erasing them, plain or sturdy" with scenarios {
  with_both_streams(slips, () => {
    write_file("erased", slips.replace("undo 2", "erase 4 2").replace("undo", "erase 3"))
    expect run_command("encode erased -a 100 -o a").exit_code == 0
    expect run_command("encode erased -a 500 --repeat 50 -o b").exit_code == 0
    expect read_file_bytes("a") == read_file_bytes("stream")
    expect read_file_bytes("b") == read_file_bytes("sturdy")
  })
}

test "an undone erasure's strokes are still to arrive, and then arrive as new ones" with scenarios {
  with_both_streams(
    "1 stroke 0,0 200,8 400,0\n2 stroke 5,5\n3 erase 2 1\n4 undo\n9 stroke 7,7",
    () => {
      stream = each("stream", "sturdy")
      for command in ["list", "draw", "svg"] {
        expect run_command("{command} {stream} --at 4 --lesson lesson").stdout
          .contains("Still to arrive: 2 strokes and 0 erasures")
      }

      expect run_command("list {stream} --lesson lesson").stdout.lines()[1..] == [
        "stroke 3 (3/3 points, error 0.00): 0,0 200,8 400,0",
        "stroke 4 (1/1 points, error 0.00): 5,5",
        "stroke 5 (1/1 points, error 0.00): 7,7",
      ]
    },
  )
}

test "a pupil who misses an erasure and its undo doesn't keep the stroke twice" with scenarios {
  with_both_streams("1 stroke 5,5\n3 erase 1\n4 undo\n9 stroke 7,7", () => {
    expect run_command("list sturdy --at 5 --miss 2-5 --lesson lesson") == printed([
      "At 5.000 s, after 2500 bytes: 1 stroke, 1/1 points, error 0.00",
      "Catching up",
      "Still to arrive: 1 stroke and 1 erasure",
      "stroke 1 (1/1 points, error 0.00): 5,5",
    ])
    expect run_command("list sturdy --at 8 --miss 2-5 --lesson lesson") == printed([
      "At 8.000 s, after 4000 bytes: 1 stroke, 1/1 points, error 0.00",
      "stroke 2 (1/1 points, error 0.00): 5,5",
    ])
  })
}

test "a bad undo is reported with its line, and nothing is written" with scenarios {
  with_tool(() => {
    command = "encode - -a 100 -o out"
    expect run_command(command, input: "1 stroke 0,0\n2 stroke 5,5\n3 undo\n4 undo 2\n")
      == failure(1, "line 4: there's nothing to undo that far back")
    expect run_command(command, input: "1 stroke 0,0\n2 undo 0\n") == failure(
      1,
      "line 2: expected at most one count after `undo`, which is a whole number from 1 up",
    )
    expect read_file("out") is none
  })
}
