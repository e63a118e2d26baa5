import ./encoder
import ./lesson { WrongLesson }
import ./lesson_file
import ./view { at, sample_stream, text }

test "another lesson is refused for a plain stream" {
  other = each(
    "",
    text + "\n30 stroke 1,1",
    text.replace("200,8", "200,7"),
    text.replace("200,8 ", ""),
    text.replace("erase 1", "erase 2"),
    text.replace("0 stroke", "19 stroke"),
  )
  expect at(sample_stream(), 16, lesson_file.parse(other)) fails WrongLesson {}
}

test "even a stream that's cut short can't have an erasure that its lesson lacks" {
  other = lesson_file.parse(text.replace("20 erase 1", ""))
  expect at(sample_stream()[..21], none, other) fails WrongLesson {}
}

test "a lesson that ends with the same board is refused if it got there another way" {
  sent = "0 stroke 1,1\n1 stroke 2,2\n10 erase 1\n20 erase 2"
  other = each(
    "0 stroke 1,1\n1 stroke 2,2\n10 erase 2\n20 erase 1",
    "0 stroke 1,1\n0.5 erase 1\n1 stroke 2,2\n20 erase 2",
    "0 stroke 1,1\n1 stroke 2,2\n50 erase 1\n60 erase 2",
    "0 stroke 1,1\n8 stroke 2,2\n10 erase 1\n20 erase 2",
  )
  stream = encoder.encode(lesson_file.parse(sent), 10).stream
  expect at(stream, 15, lesson_file.parse(other)) fails WrongLesson {}
}

test "a pupil may have an erasure at the moment that it's made, and no sooner" {
  expect at(sample_stream(), none, lesson_file.parse(text.replace("20 erase", "21 erase"))) succeeds
  expect at(
    sample_stream(),
    none,
    lesson_file.parse(text.replace("20 erase", "21.001 erase")),
  ) fails WrongLesson {}
}
