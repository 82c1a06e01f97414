import ./drafts { cases_of }
import ./rule_table { parse_zones, zone_table }
import ./samples { date, refusal_of }

test "a docket may be a spreadsheet's export, with its rows and columns in any order" {
  docket = "\u{feff}due,case,note,document,zone\r\n2027-04-01,1,,\"Brief, Opening\",Guam\r\n"
    + ",,,,\r\n\r\n2027-03-01, 1 ,urgent,Answer,Guam\r\n"
  by_key = cases_of(parse_docket(docket, parse_zones(zone_table)))
  expect by_key.keys() == ["1"]
  expect by_key["1"].deadlines == [
    Deadline { document: "Answer", due: date("2027-03-01") },
    Deadline { document: "Brief, Opening", due: date("2027-04-01") },
  ]
}

fn docket_refusal(lines: Str) -> Text {
  refusal_of(() => {
    _ = parse_docket("case,zone,document,due\n{lines}", parse_zones(zone_table))
  })
}

test docket_refusal {
  ""                             => "not refused"
  "1,Mars,Answer,2027-03-01"     => "2: the rule table has no zone Mars"
  "1,New_York,Answer,2028-03-12" => "2: the rule table for New_York has to reach 01:00 on the day after 2028-03-12"
  "1,Guam,Answer,2027-03-01\n1,New_York,Reply,2027-04-01" => "3: case 1 is already in the zone Guam"
  "1,Guam,Answer,2027-02-29"     => "2: due: must be a date, such as 2026-01-02"
  "1,Guam, ,2027-03-01"          => "2: document: can't be blank"
  "1,Guam,Answer"                => "2: a row has a different number of cells than the header"
  "1,Guam,\"Answer,2027-03-01"   => "2: a quote isn't closed"
}

test "opens may be blank or spaced like any other column, but not repeated" {
  zones = parse_zones(zone_table)
  docket = " opens ,case,zone,document,due\n 2027-02-01 ,1,Guam,A,2027-03-01\n"
    + " ,1,Guam,B,2027-03-01\n\"\",1,Guam,C,2027-03-01\n"
  expect cases_of(parse_docket(docket, zones))["1"].deadlines.map(deadline => deadline.opens)
    == [date("2027-02-01"), none, none]
  expect refusal_of(() => {
    _ = parse_docket("case,zone,document,due,opens,opens", zones)
  }) == "1: the header has more than one column called opens"

  expect refusal_of(() => { _ = parse_docket("case,zone,document,opens", zones) })
    == "1: expected a header with the columns case,zone,document,due"
}

// Each row is `case,document,opens,due`.
fn opens_refusal(lines: [Str]) -> Text {
  docket = "zone,case,document,opens,due\n" + lines.map(line => "Guam,{line}\n").join("")
  refusal_of(() => { _ = parse_docket(docket, parse_zones(zone_table)) })
}

test opens_refusal {
  ["1,A,2027-02-29,2027-03-01"]                              => "2: opens: must be a date, such as 2026-01-02"
  ["1,A,2027-03-01,2027-03-01"]                              => "not refused"
  ["1,A,2027-03-02,2027-03-01"]                              => "2: this opens on 2027-03-02, after it's due on 2027-03-01"
  ["1,A,,2027-01-31", "1,A,2027-02-01,2027-02-28"]           => "not refused"
  ["1,A,2027-01-31,2027-02-28", "1,A,,2027-01-31"]           => "2: this has to open after 2027-01-31, when an earlier A is due"
  ["1,A,,2027-03-31", "1,A,2027-02-01,2027-02-28"]           => "3: this has to open after 2027-03-31, when an earlier A is due"
  ["1,A,2027-01-01,2027-01-31", "1,A,2027-01-01,2027-02-28"] => "not refused"
  ["1,A,,2027-03-31", "1,B,2027-02-01,2027-02-28", "2,A,2027-02-01,2027-02-28"] => "not refused"
}

// Each row is `case,document`.
fn spelling_refusal(lines: [Str]) -> Text {
  opens_refusal(lines.map(line => "{line},,2027-03-01").map(row => row[..]))
}

test spelling_refusal {
  ["a,X", "a,X", "b,X", "A,Y", "A,Y"] => "5: A differs from a only in letter case"
  ["a,Xy", "b,xY", "a,Z", "a,xY"]     => "5: xY differs from Xy only in letter case"
  ["a,X", "a,x", "A,X"]               => "3: x differs from X only in letter case"
  ["a,X", "b,x", "x,A"]               => "not refused"
  ["é,É", "É,É", "é,é"]               => "not refused"
  ["a,[", "a,\{", "@,X", "`,X"]       => "not refused"
}

test "a zone and a column have to be named in their own letter case" {
  expect docket_refusal("1,GUAM,Answer,2027-03-01") == "2: the rule table has no zone GUAM"
  expect refusal_of(() => {
    _ = parse_docket("CASE,zone,document,due", parse_zones(zone_table))
  }) == "1: expected a header with the columns case,zone,document,due"
}

test "a misspelled opens is named, even if the header is wrong in other ways too" {
  expect refusal_of(() => {
    _ = parse_docket("Case,Zone,Document,Due,Opens", parse_zones(zone_table))
  }) == "1: the heading of column 5 has to be exactly \"opens\""
}

// Each row is `case,zone,document,opens,due`, and most have several faults.
fn first_fault(lines: [Str]) -> Text {
  docket = "case,zone,document,opens,due\na,Guam,X,,2027-03-01\n" + lines.join("\n")
  refusal_of(() => { _ = parse_docket(docket, parse_zones(zone_table)) })
}

test first_fault {
  ["A,Mars,x,,2027-03-01"]                                   => "3: the rule table has no zone Mars"
  ["A,New_York,x,,2029-03-01"]                               => "3: the rule table for New_York has to reach 01:00 on the day after 2029-03-01"
  ["A,New_York,x,,2027-03-01"]                               => "3: A differs from a only in letter case"
  ["a,New_York,x,,2027-03-01"]                               => "3: x differs from X only in letter case"
  ["a,New_York,X,,2027-03-01", "A,Mars,X,,2027-03-01"]       => "3: case a is already in the zone Guam"
  ["a,Guam,Y,2027-03-02,2027-03-01", "A,Guam,X,,2027-03-01"] => "4: A differs from a only in letter case"
}
