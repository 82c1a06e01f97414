// Reads the docket's file, and refuses one whose rows don't fit the rule table or each other.
import csv
import time { Date }
import ./deadlines { Deadline }
import ./drafts { Draft, have_their_own_keys }
import ./names
import ./rows { BadLine, Name }
import ./rule_table
import ./zones { Zone }

data DocketRow { case: Name, zone: Name, document: Name, due: Date, opens: Date? }
DocketRow is csv.Csv

// Returns the cases by number, in the order in which the docket first names them.
pub fn parse_docket(contents: [u8], known_zones: Map<Text, Frozen<Zone>>) -> Map<Text, Draft> {
  drafts_of(rows.read_all<DocketRow>(contents, optional: ["opens"]), known_zones)
}

fn drafts_of(docket: [(Int, DocketRow)], known_zones: Map<Text, Frozen<Zone>>) -> Map<Text, Draft> {
  // A docket is refused just if the rule table doesn't cover a row, a case is in two zones, a name
  // has two spellings, or a row opens out of turn.
  claim succeeds == every (_, row) in docket {
    known_zones.get(row.zone) is some(zone)
      and row.is_covered_by(zone)
      and every (_, other) in docket { other.case != row.case or other.zone == row.zone }
      and every (_, other) in docket { not row.is_respelling_of(other) }
      and row.opens_in_turn(docket)
  }

  claim if succeeds { have_their_own_keys(result) }

  // Each row is one deadline of its case, judged in the zone that it names, and there are no
  // others.
  claim if succeeds {
    every (_, row) in docket {
      result.get(row.case) is some(draft) and known_zones.get(row.zone) == draft.zone
    }
  }

  claim if succeeds {
    every number, draft in result {
      draft.has_no_filings() and every owed: Deadline {
        draft.owed.count_of(owed) == times_listed(docket, number, owed)
      }
    }
  }

  check_rows(docket, known_zones)
  drafts = group_by_case(docket, known_zones)

  prove every (_, row) in docket { drafts[row.case].owed.has(row.deadline()) }
  prove every number, draft in drafts {
    every owed in draft.owed { times_listed(docket, number, owed) > 0 }
  }

  for at, (line, row) in docket {
    invariant every i in 0..at { docket[i].1.opens_in_turn(docket) }

    check_opens(line, row, drafts[row.case].owed)
  }

  drafts
}

spec fn DocketRow.is_covered_by(self, zone: Zone) -> Bool {
  zone.covers(@due) and not (@opens is some(opens) and zone.begins_too_late_for(opens))
}

// The rows spell one case number in two ways, or one document of a case.
spec fn DocketRow.is_respelling_of(self, other: DocketRow) -> Bool {
  if @case == other.case {
    @document != other.document and names.are_same(@document, other.document)
  } else {
    names.are_same(@case, other.case)
  }
}

// Fails at the first row that doesn't fit the rule table, or the rows above it.
fn check_rows(docket: [(Int, DocketRow)], known_zones: Map<Text, Frozen<Zone>>) {
  claim succeeds == every (_, row) in docket {
    known_zones.get(row.zone) is some(zone)
      and row.is_covered_by(zone)
      and every (_, other) in docket { other.case != row.case or other.zone == row.zone }
      and every (_, other) in docket { not row.is_respelling_of(other) }
  }

  case_firsts = first_alike(docket.map(((_, row)) => names.key(row.case)))
  document_firsts = first_alike(docket.map(((_, row)) => (row.case[..], names.key(row.document))))
  for at, (line, row) in docket {
    invariant every i in 0..at {
      known_zones.get(docket[i].1.zone) is some(zone)
        and docket[i].1.is_covered_by(zone)
        and docket[i].1.case == docket[case_firsts[i]].1.case
        and docket[i].1.zone == docket[case_firsts[i]].1.zone
        and docket[i].1.document == docket[document_firsts[i]].1.document
    }

    zone = known_zones.get(row.zone)
      else fail BadLine { line, message: "the rule table has no zone {row.zone}" }
    rule_table.check_covered(line, row.zone, zone, min(row.opens else row.due, row.due), row.due)

    first = docket[case_firsts[at]].1
    check_letter_case(line, row.case, first.case)
    check_letter_case(line, row.document, docket[document_firsts[at]].1.document)
    if row.zone != first.zone {
      fail BadLine { line, message: "case {row.case} is already in the zone {first.zone}" }
    }
  }
}

// For each key, the position of the first one that's equal to it.
fn first_alike<K: Key + Copy>(keys: [K]) -> List<Size> {
  claim result.size == keys.size
  claim every i in 0..keys.size { result[i] <= i and keys[result[i]] == keys[i] }
  claim every i in 0..keys.size {
    every j in 0..keys.size { keys[i] != keys[j] or result[i] == result[j] }
  }

  var by_key = Map<K, Size>(), firsts = List<Size>()
  for at, key in keys {
    invariant firsts.size == at
    invariant every i in 0..at { firsts[i] <= i and by_key.get(keys[i]) == firsts[i] }
    invariant every each, first in by_key { first < at and keys[first] == each }

    firsts.push(by_key.get_or_insert(key, at))
  }

  firsts
}

// Receipts are matched whatever their letter case, so they couldn't tell two spellings apart.
fn check_letter_case(line: Int, name: Str, first_spelling: Str) {
  if name != first_spelling {
    fail BadLine { line, message: "{name} differs from {first_spelling} only in letter case" }
  }
}

// How many of the rows give this case this deadline, with nothing filed or ordered.
spec fn times_listed(docket: [(Int, DocketRow)], number: Str, owed: Deadline) -> Int {
  docket.count(((_, row)) => {
    row.case == number
      and row.document == owed.document
      and row.due == owed.due
      and row.opens == owed.opens
      and owed.relief is none
      and owed.filed_at is none
  })
}

fn DocketRow.deadline(self) -> Deadline {
  Deadline { document: @document, due: @due, opens: @opens }
}

// Each case gets the zone that its first row names.
fn group_by_case(
  docket: [(Int, DocketRow)],
  known_zones: Map<Text, Frozen<Zone>>,
) -> Map<Text, Draft> {
  proved require every (_, row) in docket { known_zones.has(row.zone) }

  claim every (_, row) in docket { result.has(row.case) }
  claim every number, draft in result {
    any (_, row) in docket {
      row.case == number and known_zones.get(row.zone) == draft.zone
    }
  }

  claim every number, draft in result {
    every owed: Deadline {
      draft.owed.count_of(owed) == times_listed(docket, number, owed)
    }
  }

  var drafts = Map<Text, Draft>()
  for at, (_, row) in docket {
    invariant every i in 0..at { drafts.has(docket[i].1.case) }
    invariant every number, draft in drafts {
      any i in 0..at {
        docket[i].1.case == number and known_zones.get(docket[i].1.zone) == draft.zone
      }
    }

    invariant every number, draft in drafts {
      every owed: Deadline {
        draft.owed.count_of(owed) == times_listed(docket[..at], number, owed)
      }
    }

    edit draft = drafts.get_or_insert_by(row.case, () => Draft {
      zone_name: row.zone,
      zone: known_zones[row.zone],
    })

    draft.owed.push(row.deadline())
  }

  drafts
}

// The row opens by its due date, and after the due date of each one for its case and document that
// opens earlier.
spec fn DocketRow.opens_in_turn(self, docket: [(Int, DocketRow)]) -> Bool {
  opens = @opens else return true
  opens <= @due and every (_, other) in docket {
    other.case != @case
      or other.document != @document
      or other.opens is some(theirs) and opens <= theirs
      or other.due < opens
  }
}

// `owed` has all of the case's deadlines. A row mustn't open while an earlier one can still be met,
// or it would take that one's timely filings.
fn check_opens(line: Int, row: DocketRow, owed: [Deadline]) {
  claim succeeds
    == if row.opens is some(date) {
      date <= row.due and every other in owed {
        other.document != row.document
          or other.opens is some(theirs) and date <= theirs
          or other.due < date
      }
    } else {
      true
    }

  opens = row.opens else return
  if opens > row.due {
    fail BadLine { line, message: "this opens on {opens}, after it's due on {row.due}" }
  }

  day = opens.day_number()
  for other in owed {
    if opens <= other.due and other.first_day() < day and other.document == row.document {
      fail BadLine {
        line,
        message: "this has to open after {other.due}, when an earlier {row.document} is due",
      }
    }
  }
}
