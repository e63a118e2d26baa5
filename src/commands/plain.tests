// Runs `list`, `draw` and `svg` on plain streams.
import server/scenarios { CommandResult, read_file_bytes, run_command }
import ../main { failure, printed, with_tool }

fn with_stream(scene: fn()) {
  with_tool(() => {
    expect run_command("encode lesson -a 10 -o stream").exit_code == 0
    scene()
  })
}

test "list shows the board at any moment" with scenarios {
  with_stream(() => {
    expect run_command("list stream --at 0")
      == printed(["At 0.000 s, after 0 bytes: 0 strokes, 0/0 points, error 0.00"])
    expect run_command("list stream --at 2.1 --lesson lesson") == printed([
      "At 2.100 s, after 18 bytes: 2 strokes, 4/8 points, error 9.00",
      "Still to arrive: 1 stroke and 0 erasures",
      "stroke 1 (2/5 points, error 9.00): 0,0 400,0",
      "stroke 2 (2/3 points, error 8.00): 0,50 400,50",
    ])
    expect run_command("list stream") == printed([
      "At the end, after 40 bytes: 2 strokes, 6/6 points, error 0.00",
      "stroke 1 (5/5 points, error 0.00): 0,0 100,2 200,0 300,9 400,0",
      "stroke 3 (1/1 points, error 0.00): 7,100",
    ])
  })
}

test "list shows what there is of a stream that's cut short, and says so" with scenarios {
  with_stream(() => {
    stream = read_file_bytes("stream") else panic("encode wrote it")
    shown = printed([
      "At the end, after 10 bytes: 1 stroke, 2/5 points, error at least 0.00",
      "stroke 1 (2/5 points, error at least 0.00): 0,0 400,0",
    ])
    expect run_command("list -", input: stream[..12])
      == CommandResult { ..failure(1, "the stream is cut short"), stdout: shown.stdout }
  })
}

test "list says what's wrong" with scenarios {
  with_stream(() => {
    expect run_command("list lesson") == failure(1, "that isn't a whiteboard stream")
    expect run_command("list -", input: concat(["WB1", [10, 3, 1, 36, 0]]))
      == failure(1, "the stream refers to a stroke that it hasn't sent")
    expect run_command("list - --lesson lesson", input: concat(["WB1", [10, 0]]))
      == failure(1, "the stream wasn't made from that lesson")
    expect run_command("list stream --at -1").exit_code == 2
  })
}

test "draw shows a picture above the same caption" with scenarios {
  with_stream(() => {
    expect run_command("draw stream --at 2.1 --lesson lesson --width 10") == printed([
      "⠭⠭⠭⠭⠭⠭⠭⠭⠭⠭",
      "",
      "At 2.100 s, after 18 bytes: 2 strokes, 4/8 points, error 9.00",
      "Still to arrive: 1 stroke and 0 erasures",
    ])
  })
}

test "svg has a path for each visible stroke, and the caption" with scenarios {
  with_stream(() => {
    picture = run_command("svg stream").stdout
    expect picture.starts_with("<svg ") and picture.ends_with("</svg>\n")
    expect picture.lines().filter(line => line.starts_with("<path")) == [
      "<path d='M0.0,0.0 L0.0,0.0 225.0,4.5 450.0,0.0 675.0,20.3 900.0,0.0'/>",
      "<path d='M15.8,225.0 L15.8,225.0'/>",
    ]
    expect picture.contains(">At the end, after 40 bytes: 2 strokes, 6/6 points, error 0.00<")
    expect run_command("svg -", input: concat(["WB1", [10, 0]])).stdout.contains("0 strokes")
  })
}

test "each view has the same caption for a moment, with the lesson and without" with scenarios {
  with_stream(() => {
    options = each("--at 2.1", "--at 2.1 --lesson lesson", "--at 5 --lesson lesson")
    listed = run_command("list stream {options}").stdout
    picture = run_command("{each("draw", "svg")} stream {options}").stdout
    for line in listed.lines() { expect line.starts_with("stroke ") or picture.contains(line) }
  })
}

test "a stream that stops part way through a refinement is shown without it" with scenarios {
  with_tool(() => {
    shown = printed([
      "At the end, after 8 bytes: 1 stroke, 2/3 points, error at least 0.00",
      "stroke 1 (2/3 points, error at least 0.00): 0,0 2,0",
    ])
    expect run_command("list -", input: concat(["WB1", [10, 5, 36, 1, 52, 3, 1]]))
      == CommandResult { ..failure(1, "the stream is cut short"), stdout: shown.stdout }
  })
}
