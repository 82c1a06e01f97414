// Reads the clerk's two files: the rule table of zones, and the docket.
import csv
import time { Date, Offset }
import ./cases { Case, Deadline }
import ./names
import ./rows { BadLine, Name }
import ./zones { Zone }

data ZoneRow { zone: Name, offset: Text, from: Moment?, until: Moment? }
ZoneRow is csv.Csv

data DocketRow { case: Name, zone: Name, document: Name, due: Date, opens: Date? }
DocketRow is csv.Csv

// Reads an offset such as -05:00.
fn parse_offset(text: Str) -> Offset? {
  [sign, _, _, ':', _, _] = text.bytes else return none
  if sign is not '+' | '-' { return none }
  clock = try time.TimeOfDay.parse(text.bytes[1..])
  minutes = clock.hour * 60 + clock.minute
  if sign == '-' { -minutes } else { minutes }
}

pub fn parse_zones(contents: [u8]) -> Map<Text, Frozen<Zone>> {
  zones_of(rows.read_all<ZoneRow>(contents, optional: ["from"]))
}

spec fn ZoneRow.has_ended(self, moment: Moment) -> Bool { @until is some(end) and end <= moment }

// The row at `at` is the first of its zone that hasn't ended by `moment`.
spec fn is_in_force(table: [(Int, ZoneRow)], at: Int, moment: Moment) -> Bool {
  0 <= at < table.size and not table[at].1.has_ended(moment) and every i in 0..at {
    table[i].1.zone != table[at].1.zone or table[i].1.has_ended(moment)
  }
}

// Going by the first `count` rows, the zone ends when all its rows have, and until then it has the
// offset of the one that's in force.
spec fn follows_its_rows(name: Str, zone: Zone, table: [(Int, ZoneRow)], count: Int) -> Bool {
  0 <= count <= table.size and every moment: Moment {
    zone_has_ended = zone.end is some(end) and end <= moment
    rows_have_ended = every i in 0..count {
      table[i].1.zone != name or table[i].1.has_ended(moment)
    }

    zone_has_ended == rows_have_ended and every i in 0..count {
      if table[i].1.zone == name and is_in_force(table, i, moment) {
        parse_offset(table[i].1.offset) == zone.offset_at(moment)
      }
    }
  }
}

// The zone starts at the `from` of the first of its rows.
spec fn starts_with_its_rows(name: Str, zone: Zone, table: [(Int, ZoneRow)]) -> Bool {
  table.find_where(((_, row)) => row.zone == name) is some(at) and zone.start == table[at].1.from
}

fn zones_of(table: [(Int, ZoneRow)]) -> Map<Text, Frozen<Zone>> {
  claim if succeeds {
    every (_, row) in table { result.has(row.zone) }
  }

  claim if succeeds {
    every name, zone in result { follows_its_rows(name, zone, table, table.size) }
  }

  claim if succeeds {
    every name, zone in result { starts_with_its_rows(name, zone, table) }
  }

  var by_name = Map<Text, Zone>()
  for at, (line, row) in table {
    invariant every i in 0..at { by_name.has(table[i].1.zone) }
    invariant every name, zone in by_name { follows_its_rows(name, zone, table, at) }
    invariant every name, zone in by_name { starts_with_its_rows(name, zone, table) }

    offset = parse_offset(row.offset)
      else fail BadLine { line, message: "offset: expected one such as -05:00" }
    if edit by_name.get(row.zone) is some(zone) {
      if row.from is not none and row.from != zone.end {
        fail BadLine {
          line,
          message: "from: has to be blank, or when the last row for {row.zone} ends",
        }
      }

      if not zone.extend(offset, row.until) {
        fail BadLine { line, message: "this has to end later than the last row for {row.zone}" }
      }
    } else {
      if row.from is some(start) and row.until is some(end) and end <= start {
        fail BadLine { line, message: "from: has to be before until" }
      }

      by_name[row.zone] = Zone(offset, row.until, row.from)
    }
  }

  Map.of_pairs(by_name.map((name, zone) => (copy name, Frozen.of(zone))))
}

// A case before any filing. Its deadlines are still in the docket's order, which decides ties.
pub data Draft { zone_name: Text, zone: Frozen<Zone>, owed: List<Deadline> = [] }

pub spec fn Draft.has_no_filings(self) -> Bool {
  every deadline in @owed { deadline.filed_at is none }
}

// Returns the cases by number, in the order in which the docket first names them.
pub fn parse_docket(contents: [u8], known_zones: Map<Text, Frozen<Zone>>) -> Map<Text, Draft> {
  drafts_of(rows.read_all<DocketRow>(contents, optional: ["opens"]), known_zones)
}

// How many of the rows give this case this deadline, with nothing filed or ordered.
spec fn times_listed(docket: [(Int, DocketRow)], number: Str, owed: Deadline) -> Int {
  docket.count(((_, row)) => {
    row.case == number
      and row.document == owed.document
      and row.due == owed.due
      and row.opens == owed.opens
      and owed.relief is none
      and owed.filed_at is none
  })
}

spec fn DocketRow.is_covered_by(self, zone: Zone) -> Bool {
  zone.covers(@due) and not (@opens is some(opens) and zone.begins_too_late_for(opens))
}

// The row opens by its due date, and after the due date of each one for its case and document that
// opens earlier.
spec fn DocketRow.opens_in_turn(self, docket: [(Int, DocketRow)]) -> Bool {
  opens = @opens else return true
  opens <= @due and every (_, other) in docket {
    other.case != @case
      or other.document != @document
      or other.opens is some(theirs) and opens <= theirs
      or other.due < opens
  }
}

// The rows spell one case number in two ways, or one document of a case.
spec fn DocketRow.is_respelling_of(self, other: DocketRow) -> Bool {
  if @case == other.case {
    @document != other.document and names.are_same(@document, other.document)
  } else {
    names.are_same(@case, other.case)
  }
}

pub spec fn have_their_own_keys(drafts: Map<Text, Draft>) -> Bool {
  every a, _ in drafts {
    every b, _ in drafts { a == b or names.key(a) != names.key(b) }
  }
}

// Fails unless the rule table covers the days from `first` to `last`.
pub fn check_covered(line: Int, zone_name: Str, zone: Zone, first: Date, last: Date) {
  if zone.ends_too_soon_for(last) {
    fail BadLine {
      line,
      message: "the rule table for {zone_name} has to reach 01:00 on the day after {last}",
    }
  }

  if zone.begins_too_late_for(first) {
    fail BadLine { line, message: "the rule table begins too late for {first} in {zone_name}" }
  }
}

// `owed` has all of the case's deadlines. A row mustn't open while an earlier one can still be met,
// or it would take that one's timely filings.
fn check_opens(line: Int, row: DocketRow, owed: [Deadline]) {
  claim succeeds
    == if row.opens is some(date) {
      date <= row.due and every other in owed {
        other.document != row.document
          or other.opens is some(theirs) and date <= theirs
          or other.due < date
      }
    } else {
      true
    }

  opens = row.opens else return
  if opens > row.due {
    fail BadLine { line, message: "this opens on {opens}, after it's due on {row.due}" }
  }

  day = opens.day_number()
  for other in owed {
    if opens <= other.due and other.first_day() < day and other.document == row.document {
      fail BadLine {
        line,
        message: "this has to open after {other.due}, when an earlier {row.document} is due",
      }
    }
  }
}

// Receipts are matched whatever their letter case, so they couldn't tell two spellings apart.
fn check_letter_case(line: Int, name: Str, first_spelling: Str) {
  if name != first_spelling {
    fail BadLine { line, message: "{name} differs from {first_spelling} only in letter case" }
  }
}

fn drafts_of(docket: [(Int, DocketRow)], known_zones: Map<Text, Frozen<Zone>>) -> Map<Text, Draft> {
  // A docket is refused just if the rule table doesn't cover a row, a case is in two zones, a name
  // has two spellings, or a row opens out of turn.
  claim succeeds == every (_, row) in docket {
    known_zones.get(row.zone) is some(zone)
      and row.is_covered_by(zone)
      and every (_, other) in docket { other.case != row.case or other.zone == row.zone }
      and every (_, other) in docket { not row.is_respelling_of(other) }
      and row.opens_in_turn(docket)
  }

  claim if succeeds { have_their_own_keys(result) }

  // Each row is one deadline of its case, judged in the zone that it names, and there are no
  // others.
  claim if succeeds {
    every (_, row) in docket {
      result.get(row.case) is some(draft) and known_zones.get(row.zone) == draft.zone
    }
  }

  claim if succeeds {
    every number, draft in result {
      draft.has_no_filings() and every owed: Deadline {
        draft.owed.count_of(owed) == times_listed(docket, number, owed)
      }
    }
  }

  var drafts = Map<Text, Draft>()
  var numbers = Map<Text, Str>()  // These two have each name's first spelling.
  var documents = Map<(Str, Text), Str>()
  for at, (line, row) in docket {
    invariant every i in 0..at {
      drafts.get(docket[i].1.case) is some(draft)
        and draft.zone_name == docket[i].1.zone
        and docket[i].1.is_covered_by(draft.zone)
    }

    invariant every number, draft in drafts {
      known_zones.get(draft.zone_name) == draft.zone
        and any i in 0..at { docket[i].1.case == number }
    }

    invariant every number, draft in drafts {
      every owed: Deadline {
        draft.owed.count_of(owed) == times_listed(docket[..at], number, owed)
      }
    }

    invariant every i in 0..at {
      numbers.get(names.key(docket[i].1.case)) == docket[i].1.case[..]
        and documents.get((docket[i].1.case[..], names.key(docket[i].1.document)))
          == docket[i].1.document[..]
    }

    invariant every key, number in numbers {
      key == names.key(number) and any i in 0..at { docket[i].1.case == number }
    }

    invariant every key, document in documents {
      key.1 == names.key(document) and any i in 0..at {
        docket[i].1.case == key.0 and docket[i].1.document == document
      }
    }

    zone = known_zones.get(row.zone)
      else fail BadLine { line, message: "the rule table has no zone {row.zone}" }
    check_covered(line, row.zone, zone, min(row.opens else row.due, row.due), row.due)

    check_letter_case(line, row.case, numbers.get_or_insert(names.key(row.case), row.case))
    document_key = (row.case[..], names.key(row.document))
    check_letter_case(line, row.document, documents.get_or_insert(document_key, row.document))

    edit draft = drafts.get_or_insert(row.case, Draft { zone_name: row.zone, zone })
    if draft.zone_name != row.zone {
      fail BadLine { line, message: "case {row.case} is already in the zone {draft.zone_name}" }
    }

    draft.owed.push(Deadline { document: row.document, due: row.due, opens: row.opens })
  }

  prove every (_, row) in docket {
    drafts[row.case].owed.has(Deadline { document: row.document, due: row.due, opens: row.opens })
  }

  prove every number, draft in drafts {
    every owed in draft.owed { times_listed(docket, number, owed) > 0 }
  }

  for at, (line, row) in docket {
    invariant every i in 0..at { docket[i].1.opens_in_turn(docket) }

    check_opens(line, row, drafts[row.case].owed)
  }

  drafts
}

// Returns the cases by the keys of their numbers, in the same order.
pub fn cases_of(drafts: Map<Text, Draft>) -> Map<Text, Case> {
  proved require every _, draft in drafts { draft.has_no_filings() }
  proved require have_their_own_keys(drafts)

  // Each draft becomes one case, with the same zone and deadlines, and there are no others.
  claim every number, _ in drafts {
    result.get(names.key(number)) is some(case) and case.number == number
  }

  claim every key, case in result {
    key == names.key(case.number)
      and drafts.get(case.number) is some(draft)
      and case.zone == draft.zone
      and case.has_no_filings()
      and case.is_up_to_date()
      and every owed: Deadline { case.deadlines.count_of(owed) == draft.owed.count_of(owed) }
  }

  Map.of_pairs(
    drafts.map((number, draft) => (names.key(number), Case(number, draft.zone, draft.owed)))
  )
}
