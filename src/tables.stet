// Reads the clerk's two files: the rule table of zones, and the docket.
import csv
import time { Date, Offset }
import ./cases { Case }
import ./rows { BadLine, Name }
import ./zones { Zone }

data ZoneRow { zone: Name, offset: Text, until: Moment? }
ZoneRow is csv.Csv

data DocketRow { case: Name, zone: Name, document: Name, due: Date }
DocketRow is csv.Csv

// Reads an offset such as -05:00.
fn parse_offset(text: Str) -> Offset? {
  [sign, _, _, ':', _, _] = text.bytes else return none
  if sign is not '+' | '-' { return none }
  clock = try time.TimeOfDay.parse(text.bytes[1..])
  minutes = clock.hour * 60 + clock.minute
  if sign == '-' { -minutes } else { minutes }
}

pub fn parse_zones(contents: [u8]) -> Map<Text, Frozen<Zone>> {
  var by_name = Map<Text, Zone>()
  for (line, row) in rows.read_all<ZoneRow>(contents) {
    offset = parse_offset(row.offset)
      else fail BadLine { line, message: "offset: expected one such as -05:00" }
    if edit by_name.get(row.zone) is some(zone) {
      if not zone.extend(offset, row.until) {
        fail BadLine { line, message: "this has to end later than the last row for {row.zone}" }
      }
    } else {
      by_name[row.zone] = Zone(offset, row.until)
    }
  }

  Map.of_pairs(by_name.map((name, zone) => (copy name, Frozen.of(zone))))
}

type Draft { zone_name: Text, zone: Frozen<Zone>, owed: List<(Text, Date)> = [] }

// Returns the cases by number, in the order in which the docket first names them.
pub fn parse_docket(contents: [u8], known_zones: Map<Text, Frozen<Zone>>) -> Map<Text, Case> {
  claim if succeeds {
    every _, case in result { case.has_no_filings() }
  }

  var drafts = Map<Text, Draft>()
  for (line, row) in rows.read_all<DocketRow>(contents) {
    zone = known_zones.get(row.zone)
      else fail BadLine { line, message: "the rule table has no zone {row.zone}" }
    if not zone.covers(row.due) {
      fail BadLine { line, message: "the rule table for {row.zone} ends before {row.due} does" }
    }

    edit draft = drafts.get_or_insert(row.case, Draft { zone_name: row.zone, zone })
    if draft.zone_name != row.zone {
      fail BadLine { line, message: "case {row.case} is already in the zone {draft.zone_name}" }
    }

    draft.owed.push((row.document, row.due))
  }

  Map.of_pairs(drafts.map((number, draft) => (copy number, Case(draft.zone, draft.owed))))
}
