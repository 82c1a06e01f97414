import ./samples { date, new_york }

const zone_table = """
  zone,offset,until
  New_York,-05:00,2027-03-14T07:00:00Z
  Guam,+10:00,
  New_York,-04:00,2027-11-07T06:00:00Z
  New_York,-05:00,2028-03-12T07:00:00Z
  """

// Returns the line and the message with which a table is refused.
fn refusal(parse: fn() fails BadLine) -> Text {
  parse() catch e { return "{e.line}: {e.message}" }
  "not refused"
}

fn zones_refusal(lines: Str) -> Text {
  refusal(() => { _ = parse_zones("zone,offset,until\n{lines}") })
}

fn docket_refusal(lines: Str) -> Text {
  refusal(() => {
    _ = parse_docket("case,zone,document,due\n{lines}", parse_zones(zone_table))
  })
}

test parse_offset {
  "-05:00"    => -300
  "-03:30"    => -210
  "+05:45"    => 345
  "+24:00"    => none
  "005:00"    => none
  "-5"        => none
  "-05:00:00" => none
}

test "every offset reads as its minutes" {
  for minutes in 0..24 * 60 {
    clock = "{(minutes / 60).zero_pad(2)}:{(minutes % 60).zero_pad(2)}"
    expect parse_offset("+{clock}") == minutes and parse_offset("-{clock}") == -minutes
  }
}

test "a zone's rows needn't be together" {
  expect parse_zones(zone_table)
    == Map.of_pairs([("New_York", Frozen.of(new_york())), ("Guam", Frozen.of(Zone(600, none)))])
}

test zones_refusal {
  "A,EST,"                       => "2: offset: expected one such as -05:00"
  "A,-05:00,2027-03-14T02:00:00" => "2: until: must be a date and time, such as 2026-01-02T03:04:05Z"
  "A,-05:00,\nA,-04:00,"         => "3: this has to end later than the last row for A"
  "A,-05:00,2027-03-14T07:00:00Z\nA,-04:00,2027-03-14T07:00:00Z" => "3: this has to end later than the last row for A"
}

test "a docket may be a spreadsheet's export, with its rows and columns in any order" {
  docket = "\u{feff}due,case,note,document,zone\r\n2027-04-01,1,,\"Brief, Opening\",Guam\r\n"
    + ",,,,\r\n\r\n2027-03-01, 1 ,urgent,Answer,Guam\r\n"
  by_number = cases_of(parse_docket(docket, parse_zones(zone_table)))
  expect by_number.keys() == ["1"]
  expect by_number["1"].deadlines == [
    cases.Deadline { document: "Answer", due: date("2027-03-01") },
    cases.Deadline { document: "Brief, Opening", due: date("2027-04-01") },
  ]
}

test docket_refusal {
  ""                             => "not refused"
  "1,Mars,Answer,2027-03-01"     => "2: the rule table has no zone Mars"
  "1,New_York,Answer,2028-03-12" => "2: the rule table for New_York has to reach 01:00 on the day after 2028-03-12"
  "1,Guam,Answer,2027-03-01\n1,New_York,Reply,2027-04-01" => "3: case 1 is already in the zone Guam"
  "1,Guam,Answer,2027-02-29"     => "2: due: must be a date, such as 2026-01-02"
  "1,Guam, ,2027-03-01"          => "2: document: can't be blank"
  "1,Guam,Answer"                => "2: a row has a different number of cells than the header"
  "1,Guam,\"Answer,2027-03-01"   => "2: a quote isn't closed"
}

test "a table needs its header" {
  expect refusal(() => { _ = parse_zones("") }) == "1: the file is empty"
  expect refusal(() => { _ = parse_zones("Guam,+10:00,") })
    == "1: expected a header with the columns zone,offset,until"
}

test "opens may be blank or spaced like any other column, but not repeated" {
  zones = parse_zones(zone_table)
  docket = " opens ,case,zone,document,due\n 2027-02-01 ,1,Guam,A,2027-03-01\n"
    + " ,1,Guam,B,2027-03-01\n\"\",1,Guam,C,2027-03-01\n"
  expect cases_of(parse_docket(docket, zones))["1"].deadlines.map(deadline => deadline.opens)
    == [date("2027-02-01"), none, none]
  expect refusal(() => {
    _ = parse_docket("case,zone,document,due,opens,opens", zones)
  }) == "1: the header has more than one column called opens"

  expect refusal(() => { _ = parse_docket("case,zone,document,opens", zones) })
    == "1: expected a header with the columns case,zone,document,due"
}

// Each row is `case,document,opens,due`.
fn opens_refusal(lines: [Str]) -> Text {
  docket = "zone,case,document,opens,due\n" + lines.map(line => "Guam,{line}\n").join("")
  refusal(() => { _ = parse_docket(docket, parse_zones(zone_table)) })
}

test opens_refusal {
  ["1,A,2027-02-29,2027-03-01"]                              => "2: opens: must be a date, such as 2026-01-02"
  ["1,A,2027-03-01,2027-03-01"]                              => "not refused"
  ["1,A,2027-03-02,2027-03-01"]                              => "2: this opens on 2027-03-02, after it's due on 2027-03-01"
  ["1,A,,2027-01-31", "1,A,2027-02-01,2027-02-28"]           => "not refused"
  ["1,A,2027-01-31,2027-02-28", "1,A,,2027-01-31"]           => "2: this has to open after 2027-01-31, when an earlier A is due"
  ["1,A,,2027-03-31", "1,A,2027-02-01,2027-02-28"]           => "3: this has to open after 2027-03-31, when an earlier A is due"
  ["1,A,2027-01-01,2027-01-31", "1,A,2027-01-01,2027-02-28"] => "not refused"
  ["1,A,,2027-03-31", "1,B,2027-02-01,2027-02-28", "2,A,2027-02-01,2027-02-28"] => "not refused"
}

// Each row is `case,document`.
fn spelling_refusal(lines: [Str]) -> Text {
  opens_refusal(lines.map(line => "{line},,2027-03-01").map(row => row[..]))
}

test spelling_refusal {
  ["a,X", "a,X", "b,X", "A,Y", "A,Y"] => "5: A differs from a only in letter case"
  ["a,Xy", "b,xY", "a,Z", "a,xY"]     => "5: xY differs from Xy only in letter case"
  ["a,X", "a,x", "A,X"]               => "3: x differs from X only in letter case"
  ["a,X", "b,x", "x,A"]               => "not refused"
  ["é,É", "É,É", "é,é"]               => "not refused"
  ["a,[", "a,\{", "@,X", "`,X"]       => "not refused"
}

test "a zone and a column have to be named in their own letter case" {
  expect docket_refusal("1,GUAM,Answer,2027-03-01") == "2: the rule table has no zone GUAM"
  expect refusal(() => {
    _ = parse_docket("CASE,zone,document,due", parse_zones(zone_table))
  }) == "1: expected a header with the columns case,zone,document,due"
}

test "a misspelled opens is named, even if the header is wrong in other ways too" {
  expect refusal(() => {
    _ = parse_docket("Case,Zone,Document,Due,Opens", parse_zones(zone_table))
  }) == "1: the heading of column 5 has to be exactly \"opens\""
}

// Each row is `zone,from,until`, with the times as days of January 2027.
fn from_refusal(lines: [(Str, Int?, Int?)]) -> Text {
  var table = "zone,offset,from,until\n"
  for (zone, from, until) in lines {
    cells = [from, until].map(cell => cell.map(day => "2027-01-{day}T00:00:00Z") else "")
    table.add("{zone},+00:00,{cells.join(",")}\n")
  }

  refusal(() => { _ = parse_zones(table) })
}

test from_refusal {
  [("A", 10, none)]                => "not refused"
  [("A", 10, 10)]                  => "2: from: has to be before until"
  [("A", 11, 10)]                  => "2: from: has to be before until"
  [("A", 10, 12), ("B", 13, 14), ("A", 12, 15), ("A", none, none)] => "not refused"
  [("A", 10, 12), ("A", 11, 15)]   => "3: from: has to be blank, or when the last row for A ends"
  [("A", none, 12), ("A", 13, 15)] => "3: from: has to be blank, or when the last row for A ends"
  [("A", 10, none), ("A", 12, 15)] => "3: from: has to be blank, or when the last row for A ends"
  [("A", 10, 12), ("A", 12, 12)]   => "3: this has to end later than the last row for A"
}

test "a from has to be a time, and only a first row's starts its zone" {
  expect refusal(() => {
    _ = parse_zones("zone,offset,from,until\nA,+00:00,2027-01-10,")
  }) == "2: from: must be a date and time, such as 2026-01-02T03:04:05Z"

  table = "zone,offset,from,until\nA,+00:00,,2027-01-10T00:00:00Z\nA,+01:00,2027-01-10T00:00:00Z,"
  expect parse_zones(table)["A"].start is none
}
