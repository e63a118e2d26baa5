// Runs the views with `--miss`.
import server/scenarios { CommandResult, run_command, write_file }
import ../main { failure, printed, pythagoras, with_tool }
import ./sturdy { long_sample, stroke_1, stroke_2, with_sturdy_stream }

test "--miss shows a pupil who heard nothing at those times" with scenarios {
  with_sturdy_stream(_ => {
    expect run_command("list stream --at 19 --miss 0-20 --lesson lesson") == printed([
      "At 19.000 s, after 9500 bytes: 0 strokes, 0/0 points, error 0.00",
      "Catching up",
      "Still to arrive: 2 strokes and 0 erasures",
    ])
    expect run_command("list stream --at 19 --miss 0-4.5,10-20 --lesson lesson") == printed([
      "At 19.000 s, after 9500 bytes: 2 strokes, 8/8 points, error 0.00",
      "Catching up",
      "Still to arrive: 1 stroke and 1 erasure",
      stroke_1,
      stroke_2,
    ])
    expect run_command("list stream --at 30 --miss 0-4.5,10-20 --lesson lesson") == printed([
      "At 30.000 s, after 15000 bytes: 2 strokes, 7/7 points, error 0.00",
      stroke_2,
      "stroke 3 (4/4 points, error 0.00): 100,0 101,10 100,20 100,30",
    ])
    expect run_command("{each("draw", "svg")} stream --at 19 --miss 0-20").stdout
      .contains("Catching up")
  })
}

test "a second --miss adds to the first" with scenarios {
  with_tool(() => {
    expect run_command("encode - -a 20 --repeat 25 -o stream", input: pythagoras).exit_code == 0
    expect run_command("list stream --at 100 --miss 0-50 --miss 200-210").stdout.lines()[..2]
      == ["At 100.000 s, after 2000 bytes: 10 strokes, 67/140 points, error 6.83", "Catching up"]
  })
}

// Each outage joins the one before it by a comma, or else has a --miss of its own.
test "outages mean the same in every view, however they're split among options" (
  outages: [(u8, u8, Bool); 4],
) with scenarios {
  var joined = "--miss 0-3", split = "--miss 0-3"
  for (start, length, is_apart) in outages {
    times = "{start % 62}-{start % 62 + length % 9}.5"
    joined += ",{times}"
    split += if is_apart { " --miss {times}" } else { ",{times}" }
  }

  with_tool(() => {
    expect run_command("encode - -a 20 --repeat 50 -o stream", input: long_sample).exit_code == 0
    for command in ["list", "draw", "svg"] {
      for at in [2, 15, 61] {
        shown = run_command("{command} stream --at {at} {joined}")
        expect shown.stdout.contains("At {at}.000 s")
        expect run_command("{command} stream --at {at} {split}") == shown
      }
    }
  })
}

test "a pupil who joins a fast link at the printed time gets every stroke" with scenarios {
  with_tool(() => {
    sent = run_command("encode - -a 20000 --repeat 25 -o stream", input: pythagoras)
    expect sent.stderr.contains("exact by 17.809 s")
    expect run_command("list stream --miss 0-17.809").stdout
      .lines()[0]
      .ends_with("22 strokes, 620/620 points, error 0.00")
  })
}

test "a pupil whose fast link comes back at the printed time gets every stroke" with scenarios {
  with_tool(() => {
    line = List.filled_by(60, x => "{x},0").join(" ")
    write_file("lesson", "0 stroke {line}\n1 stroke 5,5\n")
    sent = run_command("encode lesson -a 50000 --repeat 25 -o stream")
    expect sent.stderr.contains("all there by 1.001 s, and exact by 1.001 s")
    expect run_command("list stream --at 1.003 --miss 1-1.001") == printed([
      "At 1.003 s, after 50150 bytes: 2 strokes, 61/61 points, error 0.00",
      "stroke 1 (60/60 points, error 0.00): {line}",
      "stroke 2 (1/1 points, error 0.00): 5,5",
    ])
  })
}

test "a rough shape shows once both its halves are heard, in either order" with scenarios {
  with_tool(() => {
    zigzag = "0,0 0,90 30,0 30,90 60,0 60,90 90,0 90,90"
    dots = List.filled_by(10, i => "{4 * i + 4} stroke 9,0\n").join("")
    write_file("lesson", "1 stroke {zigzag}\n{dots}")
    expect run_command("encode lesson -a 12 --repeat 50 -o stream").stderr.contains("again")

    cases: List<(Str, List<Int>, Str)> = [
      ("--miss 0-10 --miss 13-20", [2, 4, 6, 7], "5 strokes, 12/12"),
      ("--miss 0-12,21-22", [2, 3, 4, 5, 6, 7], "7 strokes, 14/14"),
    ]
    for (miss, numbers, counts) in cases {
      var lines = "At 25.000 s, after 300 bytes: {counts} points, error 0.00\nCatching up\n"
      lines += "stroke 1 (8/8 points, error 0.00): {zigzag}\n"
      for number in numbers { lines += "stroke {number} (1/1 points, error 0.00): 9,0\n" }
      expect run_command("list stream --at 25 {miss}") == CommandResult { stdout: lines }
    }
  })
}

test "a pupil who misses the end is cut short" with scenarios {
  with_sturdy_stream(_ => {
    expect run_command("list stream --at 13 --miss 0-99") == CommandResult {
      ..failure(1, "the stream is cut short"),
      stdout: "At 13.000 s, after 6500 bytes: 0 strokes, 0/0 points, error 0.00\nCatching up\n",
    }
  })
}

test "--miss needs rising times and a sturdy stream" with scenarios {
  with_sturdy_stream(_ => {
    refused = run_command("list stream --miss {each("2-2", "1-2,4-3", "5")}")
    expect refused.exit_code == 2 and refused.stdout == "" and refused.stderr.contains("--miss")

    // A plain stream that's whole, one that's cut short, and one that breaks the format.
    for plain in [concat(["WB1", [20, 0]]), concat(["WB1", [20]]), concat(["WB1", [20, 2]])] {
      expect run_command("list - --miss 1-2", input: plain)
        == failure(2, "--miss needs a stream made with --repeat")
    }

    expect run_command("list lesson --miss 1-2") == failure(1, "that isn't a whiteboard stream")
  })
}
