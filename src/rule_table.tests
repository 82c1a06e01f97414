import ./samples { new_york, refusal_of }

pub const zone_table = """
  zone,offset,until
  New_York,-05:00,2027-03-14T07:00:00Z
  Guam,+10:00,
  New_York,-04:00,2027-11-07T06:00:00Z
  New_York,-05:00,2028-03-12T07:00:00Z
  """

test parse_offset {
  "-05:00"    => -300
  "-03:30"    => -210
  "+05:45"    => 345
  "+24:00"    => none
  "005:00"    => none
  "-5"        => none
  "-05:00:00" => none
}

test "every offset reads as its minutes" {
  for minutes in 0..24 * 60 {
    clock = "{(minutes / 60).zero_pad(2)}:{(minutes % 60).zero_pad(2)}"
    expect parse_offset("+{clock}") == minutes and parse_offset("-{clock}") == -minutes
  }
}

test "a zone's rows needn't be together" {
  expect parse_zones(zone_table)
    == Map.of_pairs([("New_York", Frozen.of(new_york())), ("Guam", Frozen.of(Zone(600, none)))])
}

fn zones_refusal(lines: Str) -> Text {
  refusal_of(() => { _ = parse_zones("zone,offset,until\n{lines}") })
}

test zones_refusal {
  "A,EST,"                       => "2: offset: expected one such as -05:00"
  "A,-05:00,2027-03-14T02:00:00" => "2: until: must be a date and time, such as 2026-01-02T03:04:05Z"
  "A,-05:00,\nA,-04:00,"         => "3: this has to end later than the last row for A"
  "A,-05:00,2027-03-14T07:00:00Z\nA,-04:00,2027-03-14T07:00:00Z" => "3: this has to end later than the last row for A"
}

test "a table needs its header" {
  expect refusal_of(() => { _ = parse_zones("") }) == "1: the file is empty"
  expect refusal_of(() => { _ = parse_zones("Guam,+10:00,") })
    == "1: expected a header with the columns zone,offset,until"
}

// Each row is `zone,from,until`, with the times as days of January 2027.
fn from_refusal(lines: [(Str, Int?, Int?)]) -> Text {
  var table = "zone,offset,from,until\n"
  for (zone, from, until) in lines {
    cells = [from, until].map(cell => cell.map(day => "2027-01-{day}T00:00:00Z") else "")
    table.add("{zone},+00:00,{cells.join(",")}\n")
  }

  refusal_of(() => { _ = parse_zones(table) })
}

test from_refusal {
  [("A", 10, none)]                => "not refused"
  [("A", 10, 10)]                  => "2: from: has to be before until"
  [("A", 11, 10)]                  => "2: from: has to be before until"
  [("A", 10, 12), ("B", 13, 14), ("A", 12, 15), ("A", none, none)] => "not refused"
  [("A", 10, 12), ("A", 11, 15)]   => "3: from: has to be blank, or when the last row for A ends"
  [("A", none, 12), ("A", 13, 15)] => "3: from: has to be blank, or when the last row for A ends"
  [("A", 10, none), ("A", 12, 15)] => "3: from: has to be blank, or when the last row for A ends"
  [("A", 10, 12), ("A", 12, 12)]   => "3: this has to end later than the last row for A"
}

test "a from has to be a time, and only a first row's starts its zone" {
  expect refusal_of(() => {
    _ = parse_zones("zone,offset,from,until\nA,+00:00,2027-01-10,")
  }) == "2: from: must be a date and time, such as 2026-01-02T03:04:05Z"

  table = "zone,offset,from,until\nA,+00:00,,2027-01-10T00:00:00Z\nA,+01:00,2027-01-10T00:00:00Z,"
  expect parse_zones(table)["A"].start is none
}
