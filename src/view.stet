// What a pupil sees at one moment, and how far that is from what the teacher drew.
import ./geometry { Bounds }
import ./lag { Lag }
import ./lesson { Lesson, Seconds, WrongLesson }
import ./measure { VisibleStroke }
import ./plain_witness
import ./playback { Playback }
import ./stream
import ./sturdy/hearing
import ./sturdy/outages { Outages }
import ./sturdy/recording { Recording }

pub data View {
  moment: Seconds?,  // None once the whole stream has arrived.
  strokes: List<VisibleStroke>,
  bytes_received: Size,
  lag: Lag?,       // Only the lesson can tell this.
  frame: Bounds?,  // Around the whole stream's strokes, so that different moments line up.
  is_cut_short: Bool,

  // The pupil has missed some of a sturdy stream, and isn't yet sure which strokes are on the
  // board.
  is_catching_up: Bool = false,
}

// Errors are measured against `lesson`, or without one, against all that the stream ever delivers.
pub fn at(bytes: [u8], moment: Seconds?, lesson: Lesson?, missed: Outages? = none) -> View {
  match stream.recognize(bytes, needs_sturdy: missed is not none) {
    :plain(whole) => of_plain(bytes, whole, moment, lesson)
    :sturdy(recording) => of_sturdy(recording, moment, lesson, missed)
  }
}

fn of_plain(bytes: [u8], whole: Playback, moment: Seconds?, lesson: Lesson?) -> View {
  now = playback.play(bytes, moment)
  if lesson is some(known) and not plain_witness.could_tell(whole, known) { fail WrongLesson {} }

  View {
    moment,
    strokes: measure.visible_strokes(now.board.strokes, whole.board.strokes, lesson),
    bytes_received: now.bytes_received,
    lag: lesson.map(known => lag.of_plain(known, now, moment)),
    frame: geometry.bounds(whole.board.strokes.flat_map(stroke => stroke.points())),
    is_cut_short: whole.is_cut_short,
  }
}

fn of_sturdy(sturdy: Recording, moment: Seconds?, lesson: Lesson?, missed: Outages?) -> View {
  heard = hearing.play(sturdy, moment, lesson, missed)
  View {
    moment,
    strokes: measure.visible_strokes(heard.now.inks, heard.whole.inks, lesson),
    bytes_received: heard.bytes_received,
    lag: lesson.map(known => lag.of_sturdy(known, heard.now, moment)),
    frame: geometry.bounds(heard.whole.inks.flat_map(ink => ink.marks().map(mark => mark.point))),
    is_cut_short: heard.is_cut_short,
    is_catching_up: not heard.now.is_sure,
  }
}
