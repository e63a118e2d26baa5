// Points on the board. X grows to the right, and Y grows downward.

pub data Point { x: i32, y: i32 }

pub Point is Shown {
  fn text(self) -> Text { "{@x},{@y}" }
}

// The points of one stroke, in the order that the pen visited them.
pub type Points = List<Point> where it.size > 0
