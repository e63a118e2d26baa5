// Tells the two kinds of stream apart.
import ./link
import ./playback { Playback }
import ./sturdy/recording { Recording }

// It takes playing a plain stream to its end to recognize it, so that playback is kept.
pub type Stream = plain(whole: Playback) | sturdy(Recording)

// Only a sturdy stream can be shown with some of it missed.
pub data NotSturdy {}

// With `needs_sturdy`, a plain stream is refused as that, even if it also breaks the format.
pub fn recognize(bytes: [u8], needs_sturdy: Bool) -> Stream {
  // A sturdy stream's first bytes may be anything, so only a whole plain stream is sure to be one.
  whole = playback.play(bytes, none) catch e {
    if recording.open(bytes) is some(sturdy) { return :sturdy(sturdy) }
    if needs_sturdy and bytes.starts_with(link.magic) { fail NotSturdy {} }
    fail e
  }

  if whole.is_cut_short and recording.open(bytes) is some(sturdy) { return :sturdy(sturdy) }
  if needs_sturdy { fail NotSturdy {} }
  :plain(whole)
}
