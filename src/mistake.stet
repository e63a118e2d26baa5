// What can be wrong with a line of a lesson. lesson_file.stet finds mistakes in how it's written,
// and teacher.stet in what it asks for.

pub table Mistake | message: Str {
  not_utf8        | "the line isn't UTF-8"
  bad_time        | "expected a time from 0 to 1000000000 seconds, with at most 3 decimal places"
  out_of_order    | "the time is earlier than the one before it"
  bad_action      | "expected `stroke`, `erase` or `undo` after the time"
  no_points       | "a stroke needs at least one point"
  bad_point       | "expected a point such as 10,-20, made of two 32-bit integers"
  no_number       | "expected the numbers of the strokes to erase, which count from 1"
  not_drawn       | "can't erase a stroke that hasn't been drawn"
  already_erased  | "can't erase a stroke that's already erased"
  bad_count       | "expected at most one count after `undo`, which is a whole number from 1 up"
  nothing_to_undo | "there's nothing to undo that far back"
}
