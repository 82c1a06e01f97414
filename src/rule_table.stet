// Reads the rule table of zones, and refuses a date that it doesn't cover.
import csv
import time { Date, Offset }
import ./rows { BadLine, Name }
import ./zones { Zone }

data ZoneRow { zone: Name, offset: Text, from: Moment?, until: Moment? }
ZoneRow is csv.Csv

// Reads an offset such as -05:00.
fn parse_offset(text: Str) -> Offset? {
  [sign, _, _, ':', _, _] = text.bytes else return none
  if sign is not '+' | '-' { return none }
  clock = try time.TimeOfDay.parse(text.bytes[1..])
  minutes = clock.hour * 60 + clock.minute
  if sign == '-' { -minutes } else { minutes }
}

pub fn parse_zones(contents: [u8]) -> Map<Text, Frozen<Zone>> {
  zones_of(rows.read_all<ZoneRow>(contents, optional: ["from"]))
}

spec fn ZoneRow.has_ended(self, moment: Moment) -> Bool { @until is some(end) and end <= moment }

// The row at `at` is the first of its zone that hasn't ended by `moment`.
spec fn is_in_force(table: [(Int, ZoneRow)], at: Int, moment: Moment) -> Bool {
  0 <= at < table.size and not table[at].1.has_ended(moment) and every i in 0..at {
    table[i].1.zone != table[at].1.zone or table[i].1.has_ended(moment)
  }
}

// Going by the first `count` rows, the zone ends when all its rows have, and until then it has the
// offset of the one that's in force.
spec fn follows_its_rows(name: Str, zone: Zone, table: [(Int, ZoneRow)], count: Int) -> Bool {
  0 <= count <= table.size and every moment: Moment {
    zone_has_ended = zone.end is some(end) and end <= moment
    rows_have_ended = every i in 0..count {
      table[i].1.zone != name or table[i].1.has_ended(moment)
    }

    zone_has_ended == rows_have_ended and every i in 0..count {
      if table[i].1.zone == name and is_in_force(table, i, moment) {
        parse_offset(table[i].1.offset) == zone.offset_at(moment)
      }
    }
  }
}

// The zone starts at the `from` of the first of its rows.
spec fn starts_with_its_rows(name: Str, zone: Zone, table: [(Int, ZoneRow)]) -> Bool {
  table.find_where(((_, row)) => row.zone == name) is some(at) and zone.start == table[at].1.from
}

fn zones_of(table: [(Int, ZoneRow)]) -> Map<Text, Frozen<Zone>> {
  claim if succeeds {
    every (_, row) in table { result.has(row.zone) }
  }

  claim if succeeds {
    every name, zone in result { follows_its_rows(name, zone, table, table.size) }
  }

  claim if succeeds {
    every name, zone in result { starts_with_its_rows(name, zone, table) }
  }

  var by_name = Map<Text, Zone>()
  for at, (line, row) in table {
    invariant every i in 0..at { by_name.has(table[i].1.zone) }
    invariant every name, zone in by_name { follows_its_rows(name, zone, table, at) }
    invariant every name, zone in by_name { starts_with_its_rows(name, zone, table) }

    offset = parse_offset(row.offset)
      else fail BadLine { line, message: "offset: expected one such as -05:00" }
    if edit by_name.get(row.zone) is some(zone) {
      if row.from is not none and row.from != zone.end {
        fail BadLine {
          line,
          message: "from: has to be blank, or when the last row for {row.zone} ends",
        }
      }

      if not zone.extend(offset, row.until) {
        fail BadLine { line, message: "this has to end later than the last row for {row.zone}" }
      }
    } else {
      if row.from is some(start) and row.until is some(end) and end <= start {
        fail BadLine { line, message: "from: has to be before until" }
      }

      by_name[row.zone] = Zone(offset, row.until, row.from)
    }
  }

  Map.of_pairs(by_name.map((name, zone) => (copy name, Frozen.of(zone))))
}

// Fails unless the rule table covers the days from `first` to `last`.
pub fn check_covered(line: Int, zone_name: Str, zone: Zone, first: Date, last: Date) {
  if zone.ends_too_soon_for(last) {
    fail BadLine {
      line,
      message: "the rule table for {zone_name} has to reach 01:00 on the day after {last}",
    }
  }

  if zone.begins_too_late_for(first) {
    fail BadLine { line, message: "the rule table begins too late for {first} in {zone_name}" }
  }
}
