// Sample values that the tests share.
import time { Date }
import ./calendar { Span }

// A day of January 2027, whose Mondays are the 4th, 11th, 18th and 25th.
pub fn january(day: Int) -> Date { Date.of(2027, 1, day) else panic("January has that day") }

pub fn date(text: Str) -> Date { Date.read(text) else panic("that's a date") }

pub fn span(text: Str) -> Span { Span.read(text) else panic("that's a span") }
