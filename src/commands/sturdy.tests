// Runs `encode --repeat`, and the views of its streams.
import server/scenarios { CommandResult, read_file, read_file_bytes, run_command, write_file }
import ../main { failure, printed, with_tool }

test "a sturdy stream has a byte for each slot, and its summary has a third time" with scenarios {
  with_tool(() => {
    // The header takes 8 bytes, the stroke's ends 12, and its middle point 10. Then come a tally,
    // the ends, a tally, the middle and the end.
    expect run_command(
      "encode - -a 10 --repeat 50 -o out",
      input: "0 stroke 0,0 200,8 400,0",
    ).stderr
      == "1 stroke in 76 bytes: all there by 2.000 s, and exact by 3.000 s, and sent again by 7.600 s\n"
    expect read_file_bytes("out")?.size == 76
  })
}

test "--repeat is a whole number from 10 to 90" with scenarios {
  with_tool(() => {
    refused = run_command("encode lesson -a 20 --repeat {each("9", "91", "50.5", "half")} -o out")
    expect refused.exit_code == 2 and refused.stderr.contains("--repeat") and refused.stdout == ""
    expect read_file("out") is none
    expect run_command("encode lesson -a 20 --repeat {each(10, 90)} -o out").exit_code == 0
  })
}

test "a sturdy stream that would be too long isn't written" with scenarios {
  with_tool(() => {
    expect run_command("encode - -a 1000 --repeat 10 -o out", input: "1000000 stroke 0,0\n")
      == failure(2, "the stream would be too long: over 100,000,000 bytes")
    expect read_file("out") is none
  })
}

pub const long_sample = """
  1 stroke 0,0 10,1 20,0 30,1 40,0
  2 stroke 0,50 20,70 40,50
  12 erase 1
  14 stroke 100,0 101,10 100,20 100,30
  60 stroke 5,5
  """

pub const stroke_1 = "stroke 1 (5/5 points, error 0.00): 0,0 10,1 20,0 30,1 40,0"
pub const stroke_2 = "stroke 2 (3/3 points, error 0.00): 0,50 20,70 40,50"

pub fn with_sturdy_stream(scene: fn([u8])) {
  with_tool(() => {
    write_file("lesson", long_sample)
    sent = run_command("encode lesson -a 500 --repeat 50 -o stream")
    expect sent.exit_code == 0 and sent.stdout == "" and sent.stderr.contains("again")
    scene(read_file_bytes("stream") else panic("encode wrote it"))
  })
}

test "list recognizes a sturdy stream, whatever its first bytes are" with scenarios {
  with_sturdy_stream(stream => {
    shown = printed(["At 13.000 s, after 6500 bytes: 1 stroke, 3/3 points, error 0.00", stroke_2])
    expect run_command("list stream --at 13") == shown

    // The last two read as a whole plain stream with more after it, and as one that's cut short.
    starts: List<List<u8>> = [[0], concat(["WB1", [20, 0]]), concat(["WB1", [20, 253, 255, 127]])]
    for start in starts {
      expect run_command("list - --at 13", input: start + stream[start.size..]) == shown
    }
  })
}

test "a caption says 1 byte, and otherwise bytes" with scenarios {
  with_tool(() => {
    expect run_command("encode - -a 20 --repeat 25 -o stream", input: long_sample).exit_code == 0
    (at, count) =
      each(("0", "0 bytes"), ("0.05", "1 byte"), ("0.1", "2 bytes"), ("50.05", "1001 bytes"))
    for command in ["list", "draw", "svg"] {
      expect run_command("{command} stream --at {at}").stdout.contains("after {count}:")
    }
  })
}

test "each view says that a pupil is catching up, and then what's still to arrive" with scenarios {
  with_sturdy_stream(stream => {
    write_file("heard", concat([stream[..5000], List.filled(5000, u8(0)), stream[10_000..]]))
    caption: List<Str> = [
      "At 19.000 s, after 9500 bytes: 2 strokes, 8/8 points, error 0.00",
      "Catching up",
      "Still to arrive: 1 stroke and 1 erasure",
    ]
    options = "heard --at 19 --lesson lesson"
    expect run_command("list {options}") == printed(caption + [stroke_1, stroke_2])
    expect run_command("draw {options}").stdout.ends_with(printed(caption).stdout)

    picture = run_command("svg {options}").stdout
    expect caption.all(line => picture.contains(">{line}<"))
    expect picture.contains("<text y='688'>Still") and picture.contains(`height="748"`)
  })
}

test "a recording is refused if nothing is sound, and cut short without its end" with scenarios {
  with_sturdy_stream(stream => {
    expect run_command("list -", input: List.filled(stream.size, u8(0)))
      == failure(1, "that isn't a whiteboard stream")

    cut_short = failure(1, "the stream is cut short")
    caption = "At the end, after 6500 bytes: 1 stroke, 3/3 points, error 0.00"
    expect run_command("list -", input: stream[..6500])
      == CommandResult { ..cut_short, stdout: printed([caption, "Catching up", stroke_2]).stdout }
    expect run_command("list - --at 0.5", input: stream[..6500]) == CommandResult {
      ..cut_short,
      stdout: "At 0.500 s, after 250 bytes: 0 strokes, 0/0 points, error 0.00\n",
    }

    // Only the first stroke is heard, so there's no telling what slot a moment is.
    lone = concat([List.filled(500, u8(0)), stream[500..512]])
    expect run_command("list -", input: lone).stdout.contains("stroke 1 (2/5 points")
    expect run_command("list - --at 1", input: lone) == cut_short
  })
}

test "another lesson is refused for a sturdy stream, whatever the moment" with scenarios {
  with_sturdy_stream(_ => {
    write_file("other", long_sample.replace("5,5", "5,6"))
    expect run_command("list stream --at 1 --lesson other")
      == failure(1, "the stream wasn't made from that lesson")
  })
}
