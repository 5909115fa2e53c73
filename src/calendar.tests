import ./samples { date, january }

expect Span.read("8:30-24:00") == Span { start: 510, end: 1440 }

test "a span reads back from its text" (span: Span) { expect Span.read("{span}") == span }

test "a span that's malformed, empty or overnight is refused" {
  text = each(
    "",
    "08:00",
    "8-13",
    "08:0-13:00",
    "08:60-13:00",
    "08:00-24:01",
    "09:00-09:00",
    "22:00-06:00",
  )
  expect Span.read(text) is none
}

test "a week runs from Monday to Sunday, even over the new year" {
  expect week_of(date("2026-12-28")) == week_of(january(3))
  expect week_of(january(4)) == week_of(january(3)) + 1
}
