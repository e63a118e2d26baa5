// Runs the views on a recording that's made over an older one.
import codec
import server/scenarios { read_file_bytes, run_command, write_file }
import ../main { failure, printed, with_tool }
import ./sturdy { stroke_2, with_sturdy_stream }

const mixes = "the recording mixes two streams"

// Yesterday's stroke 2 is in slot 504, and today's is in the closing copy. The dots are noise.
fn reused_recording() -> List<u8> {
  frames: List<(Size, Str)> = [
    (32, "0801007150730262"),
    (173, "080901714f7d396a"),
    (333, "0b0401240054147a53473c"),
    (382, "080901710f011a5f"),
    (504, "0b0401240054147d330a4e"),
    (619, "0c0c01687000540841521e36"),
    (822, "0c0c01680000541431437421"),
    (834, "0c1401403c0054142e2d1316"),
    (854, "081a03711b2d4e15"),
  ]
  var bytes = List<u8>()
  for (slot, hex) in frames {
    bytes.grow_to(slot, '.')
    bytes += codec.from_hex(hex) else panic("the frames are in hex")
  }

  bytes
}

test "a recording with yesterday's stroke in it is refused, unless that's missed" with scenarios {
  with_tool(() => {
    write_file("recording", reused_recording())
    write_file("today", "1 stroke 0,0 10,10\n5 stroke 20,0 30,10\n7 stroke 0,30 10,40\n")
    for command in ["list", "draw", "svg"] {
      for options in ["", " --at 1", " --lesson today", " --lesson lesson", " --miss 1-2"] {
        expect run_command("{command} recording{options}") == failure(1, mixes)
      }
    }

    expect run_command("list recording --miss 4-6{each("", " --lesson today")}") == printed([
      "At the end, after 862 bytes: 3 strokes, 6/6 points, error 0.00",
      "stroke 1 (2/2 points, error 0.00): 0,0 10,10",
      "stroke 2 (2/2 points, error 0.00): 20,0 30,10",
      "stroke 3 (2/2 points, error 0.00): 0,30 10,40",
    ])
  })
}

test "yesterday's allowance is a mix, unless it's missed or comes after the end" with scenarios {
  with_sturdy_stream(stream => {
    expect run_command("encode lesson -a {each(200, 900)} --repeat 50 -o old").exit_code == 0
    older = read_file_bytes("old") else panic("encode wrote it")
    write_file("late", older[..2000] + stream[2000..])
    expect run_command("list late") == failure(1, mixes)
    expect run_command("list late --miss 0-3") == failure(1, mixes)

    write_file("longer", stream + older[min(stream.size, older.size)..])
    shown = printed(["At 13.000 s, after 6500 bytes: 1 stroke, 3/3 points, error 0.00", stroke_2])
    expect run_command("list late --at 13 --miss 0-4 --lesson lesson") == shown
    expect run_command("list longer --at 13 --miss 0-4") == shown
    expect run_command("list longer --at 13") == shown
  })
}
