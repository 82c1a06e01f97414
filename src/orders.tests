import ./docket_table
import ./samples { date, refusal_of, vacated }

// The rule table covers the due dates from January 1 to December 30.
const zone_table = "zone,offset,from,until\nUTC,+00:00,2027-01-01T00:00:00Z,2028-01-01T00:00:00Z"
const docket = """
  case,zone,document,due,opens
  1,UTC,Report,2027-01-31,
  1,UTC,Report,2027-02-28,2027-02-15
  1,UTC,Brief,2027-03-01,
  2,UTC,Report,2027-01-31,
  """

fn sample_drafts() -> Map<Text, Draft> {
  docket_table.parse_docket(docket, rule_table.parse_zones(zone_table))
}

fn file_of(lines: [Text]) -> Text {
  "case,document,due,order,entered,new_due\n" + lines.join("\n")
}

fn file_refusal(contents: Str) -> Text {
  refusal_of(() => { _ = parse_orders(contents, sample_drafts()) })
}

test file_refusal {
  ""                                        => "1: the file is empty"
  "case,document,due,order,entered"         => "1: expected a header with the columns case,document,due,order,entered,new_due"
  "case,document,due,order,entered,new_due" => "not refused"
  "new_due,entered,judge,order,due,document,case\r\n\r\n ,2027-02-01,Lee, vacated ,2027-03-01,Brief,1" => "not refused"
}

fn refusal(lines: [Text]) -> Text { file_refusal(file_of(lines)) }

test refusal {
  ["1,Brief,2027-03-01,vacated,,"]                      => "2: entered: must be a date, such as 2026-01-02"
  ["1,Brief,2027-03-01,moved,2027-02-01,soon"]          => "2: new_due: must be a date, such as 2026-01-02"
  ["1,Brief,2027-03-01,Vacated,2027-02-01,"]            => "2: order: expected moved, vacated or accepted"
  ["1,Brief,2027-03-01,moved,2027-02-01,"]              => "2: new_due: a move needs one"
  ["1,Brief,2027-03-01,vacated,2027-02-01,2027-03-02"]  => "2: new_due: has to be blank, unless the order is a move"
  ["1,Brief,2027-03-01,accepted,2027-02-01,2027-03-02"] => "2: new_due: has to be blank, unless the order is a move"
  ["3,Brief,2027-03-01,vacated,2027-02-01,"]            => "2: the docket has no Brief due on 2027-03-01 in case 3"
  ["2,Brief,2027-03-01,vacated,2027-02-01,"]            => "2: the docket has no Brief due on 2027-03-01 in case 2"
  ["1,Brief,2027-01-31,vacated,2027-02-01,"]            => "2: the docket has no Brief due on 2027-01-31 in case 1"
}

// Each order is for January's report in case 1, and is given as `order,entered,new_due`.
fn january_refusal(orders: [Str]) -> Text {
  refusal(orders.map(order => "1,Report,2027-01-31,{order}"))
}

test january_refusal {
  ["vacated,2027-01-05,", "accepted,2027-01-06,", "vacated,2027-01-05,"] => "4: another order for this deadline was entered on 2027-01-05"
  ["moved,2027-01-05,2027-03-01", "moved,2027-01-05,2027-02-01"] => "3: another order for this deadline was entered on 2027-01-05"
  ["moved,2027-01-05,2027-02-14"]                                => "not refused"
  ["moved,2027-01-05,2027-02-15"]                                => "2: new_due: has to be before 2027-02-15, when a later Report opens"
  ["moved,2027-01-06,2027-02-14", "moved,2027-01-05,9999-12-31"] => "not refused"
  ["vacated,2027-01-06,", "moved,2027-01-05,2027-02-15"]         => "3: new_due: has to be before 2027-02-15, when a later Report opens"
  ["moved,1990-01-01,2027-01-01"]                                => "not refused"
  ["moved,2027-01-05,2026-12-31"]                                => "2: the rule table begins too late for 2026-12-31 in UTC"
  ["moved,2027-01-05,2027-12-31"]                                => "2: the rule table for UTC has to reach 01:00 on the day after 2027-12-31"
  ["vacated,2027-01-01,", "accepted,2027-12-30,"]                => "not refused"
  ["accepted,2026-12-31,"]                                       => "2: the rule table begins too late for 2026-12-31 in UTC"
  ["vacated,2027-01-05,", "vacated,2027-12-31,"]                 => "3: the rule table for UTC has to reach 01:00 on the day after 2027-12-31"
}

test "a deadline can be moved to the day when it opens, and no earlier" {
  expect refusal(["1,Report,2027-02-28,moved,2027-02-01,2027-02-15"]) == "not refused"
  expect refusal(["1,Report,2027-02-28,moved,2027-02-01,2027-02-14"])
    == "2: new_due: can't be before 2027-02-15, when this deadline opens"
}

test "orders of one day for other deadlines don't clash, and nor does another's opens" {
  expect refusal([
    "1,Report,2027-01-31,vacated,2027-01-05,",
    "1,Report,2027-02-28,vacated,2027-01-05,",
    "1,Brief,2027-03-01,moved,2027-01-05,2027-02-20",
    "2,Report,2027-01-31,moved,2027-01-05,2027-02-20",
  ]) == "not refused"
}

fn drafts_after(lines: [Text]) -> Map<Text, Draft> {
  apply(sample_drafts(), parse_orders(file_of(lines), sample_drafts()))
}

// Each order is for the brief, and is given as `order,entered,new_due`.
fn brief_after(orders: [Str]) -> Text {
  lines = orders.map(order => "1,Brief,2027-03-01,{order}")
  drafts = drafts_after(lines)
  expect drafts_after(lines.reversed()) == drafts

  brief = drafts["1"].owed[2]
  "due {brief.due}"
    + (brief.vacated_on().map(day => ", vacated {day}") else "")
    + (brief.accepted_on().map(day => ", accepted {day}") else "")
}

test brief_after {
  [] => "due 2027-03-01"
  ["moved,2027-02-01,2027-04-01", "moved,2027-02-02,2027-02-20"] => "due 2027-02-20"
  ["vacated,2027-02-01,", "vacated,2027-02-02,"] => "due 2027-03-01, vacated 2027-02-01"
  ["vacated,2027-02-01,", "moved,2027-02-02,2027-03-01"] => "due 2027-03-01"
  ["vacated,2027-02-01,", "moved,2027-02-02,2027-04-01", "vacated,2027-02-03,"] => "due 2027-04-01, vacated 2027-02-03"
  ["accepted,2027-03-05,", "accepted,2027-03-09,"] => "due 2027-03-01, accepted 2027-03-09"
  ["accepted,2027-03-05,", "moved,2027-03-06,2027-03-02"] => "due 2027-03-02, accepted 2027-03-05"
  ["vacated,2027-03-05,", "accepted,2027-03-06,"] => "due 2027-03-01, vacated 2027-03-05, accepted 2027-03-06"
}

test "an order doesn't touch a deadline that was moved to the date that it names" {
  drafts = docket_table.parse_docket(
    "case,zone,document,due\n1,UTC,Report,2027-01-31\n1,UTC,Report,2027-02-28",
    rule_table.parse_zones(zone_table),
  )
  file = file_of([
    "1,Report,2027-01-31,moved,2027-01-05,2027-02-28",
    "1,Report,2027-02-28,vacated,2027-01-06,",
  ])
  expect apply(drafts, parse_orders(file, drafts))["1"].owed == [
    Deadline { document: "Report", due: date("2027-02-28") },
    Deadline { document: "Report", due: date("2027-02-28"), relief: vacated("2027-01-06") },
  ]
}

// The ways to need March 13 from the rule table: a docket's date, and its orders.
table Need | due: Str     | order: Str                    | file: Str = "orders" {
  deadline | "2027-03-13" | "moved,2027-03-01,2027-03-02" | "docket"
  moved_to | "2027-03-01" | "moved,2027-03-01,2027-03-13"
  vacated  | "2027-03-01" | "vacated,2027-03-13,"
  accepted | "2027-03-01" | "accepted,2027-03-13,"
}

// The rule table ends at `end`, which is a time on the court's clock.
fn Need.refusal(self, offset: Str, end: Str) -> Text {
  zones = rule_table.parse_zones("zone,offset,until\nZ,{offset},{end}{offset}")
  drafts = docket_table.parse_docket("case,zone,document,due\n1,Z,A,{@due}", zones) catch e {
    return "docket: {e.message}"
  }

  _ = parse_orders(file_of(["1,A,{@due},{@order}"]), drafts) catch e {
    return "orders: {e.message}"
  }

  "not refused"
}

test "a rule table that ends too soon is told the very time that would be enough" {
  need = each(Need.all)
  offset = each("-05:00", "-03:30", "+00:00", "+14:00")
  for day in 12..=15 {
    for clock in ["00:00:00", "00:30:00", "00:59:59.999999", "01:00:00", "12:00:00", "23:59:59"] {
      end = "2027-03-{day}T{clock}"
      expect need.refusal(offset, end)
        == if end < "2027-03-14T01:00:00" {
          "{need.file}: the rule table for Z has to reach 01:00 on the day after 2027-03-13"
        } else {
          "not refused"
        }
    }
  }
}
