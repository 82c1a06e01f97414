// Values and helpers that the tests of several modules use.
import time { Date, Offset }
import ./deadlines { Relief }
import ./rows { BadLine }
import ./zones { Zone }

pub fn moment(text: Str) -> Moment { time.parse(text) else panic("that isn't a timestamp") }

pub fn date(text: Str) -> Date { Date.parse(text) else panic("that isn't a date") }

pub fn accepted(day: Str) -> Frozen<Relief> { Frozen.of(Relief { accepted_on: date(day) }) }

pub fn vacated(day: Str) -> Frozen<Relief> { Frozen.of(Relief { vacated_on: date(day) }) }

// A zone whose clocks change once.
pub fn changing_zone(before: Offset, at: Str, after: Offset) -> Zone {
  var zone = Zone(before, moment(at))
  expect zone.extend(after, none)
  zone
}

// New York through 2027, when its clocks change on March 14 and November 7.
pub fn new_york() -> Zone {
  var zone = Zone(-300, moment("2027-03-14T07:00:00Z"))
  expect zone.extend(-240, moment("2027-11-07T06:00:00Z"))
  expect zone.extend(-300, moment("2028-03-12T07:00:00Z"))
  zone
}

// Returns the line and the message with which a table is refused.
pub fn refusal_of(parse: fn() fails BadLine) -> Text {
  parse() catch e { return "{e.line}: {e.message}" }
  "not refused"
}
