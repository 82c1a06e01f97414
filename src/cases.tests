import time { Date }
import ./deadlines { Status }
import ./samples { accepted, changing_zone, date, moment, new_york, vacated }

fn case_owing(owed: [(Text, Text)]) -> Case {
  Case(
    "1",
    Frozen.of(new_york()),
    owed.map(((document, due)) => Deadline { document, due: date(due) }),
  )
}

fn Case.file(edit self, document: Str, filed_at: Str) -> Moment? {
  left_over = @mark(document, moment(filed_at))
  @advance()
  left_over
}

fn Case.next_due(self) -> Date? { @next_deadline()?.due }

test "a case moves on to its earliest unmet deadline" {
  var case =
    case_owing([("Reply", "2027-03-20"), ("Answer", "2027-03-14"), ("Brief", "2027-04-01")])
  expect case.next_due() == date("2027-03-14")
  expect case.file("Reply", "2027-03-10T12:00:00Z") is none
  expect case.next_due() == date("2027-03-14")
  expect case.file("Answer", "2027-03-15T03:59:59Z") is none
  expect case.next_due() == date("2027-04-01")
  expect case.file("Brief", "2027-03-16T12:00:00Z") is none
  expect case.next_due() is none
}

test "a late filing closes its deadline, and doesn't pass for the next one" {
  var case = case_owing([("Report", "2027-01-31"), ("Report", "2027-02-28")])
  expect case.file("Report", "2027-02-01T05:00:00Z") is none
  expect case.deadlines.map(deadline => deadline.filed_at is not none) == [true, false]
  expect case.next_due() == date("2027-01-31")
}

test "a filing that arrives after a later one takes its place" {
  var case = case_owing([("Report", "2027-01-31"), ("Report", "2027-02-28")])
  expect case.file("Report", "2027-02-20T12:00:00Z") is none
  expect case.file("Report", "2027-01-20T12:00:00Z") is none
  expect case.next_due() is none
  expect case.file("Report", "2027-02-10T12:00:00Z") == moment("2027-02-20T12:00:00Z")
}

test "a filing that isn't owed is left over" {
  var case = case_owing([("Answer", "2027-03-14")])
  expect case.file("Letter", "2027-03-10T12:00:00Z") == moment("2027-03-10T12:00:00Z")
  expect case.next_due() == date("2027-03-14")
}

test "a timely filing keeps its place from an earlier late one, when a day ends twice" {
  st_johns = changing_zone(-150, "2010-11-07T02:31:00Z", -210)
  var case =
    Case("1", Frozen.of(st_johns), [Deadline { document: "Answer", due: date("2010-11-06") }])
  expect case.file("Answer", "2010-11-07T03:00:00Z") is none
  expect case.file("Answer", "2010-11-07T02:30:30Z") == moment("2010-11-07T02:30:30Z")
  expect case.next_due() is none
}

// An answer is due on March 10, and an order of the 15th accepts it. A reply is due later.
fn after_acceptance(filings: [Str]) -> (Status, Date?) {
  answer = Deadline { document: "Answer", due: date("2027-03-10"), relief: accepted("2027-03-15") }
  reply = Deadline { document: "Reply", due: date("2027-04-01") }
  var case = Case("1", Frozen.of(new_york()), [answer, reply])
  for filed_at in filings { _ = case.file("Answer", filed_at) }
  (case.deadlines[0].status(case.zone, moment("2027-03-17T12:00:00Z")), case.next_due())
}

test after_acceptance {
  []                       => (:missed, date("2027-03-10"))
  ["2027-03-11T04:59:59Z"] => (:met, date("2027-04-01"))
  ["2027-03-11T05:00:00Z"] => (:accepted, date("2027-04-01"))
  ["2027-03-16T03:59:59Z"] => (:accepted, date("2027-04-01"))
  ["2027-03-16T04:00:00Z"] => (:missed, date("2027-03-10"))
  ["2027-03-16T04:00:00Z", "2027-03-16T03:59:59Z"] => (:accepted, date("2027-04-01"))
}

// Reports are due on January 31 and February 28, and an order of February 5 vacates one of them.
// Each filing is a day and a time in 2027, in UTC. The answer has each report's status and filing.
fn after_vacating(which: Int, filings: [Str]) -> Text {
  var owed =
    ["2027-01-31", "2027-02-28"].map(due => Deadline { document: "Report", due: date(due) })
  owed[which].relief = vacated("2027-02-05")
  var case = Case("1", Frozen.of(new_york()), owed)
  for filed_at in filings { _ = case.file("Report", "2027-{filed_at}:00Z") }
  case.deadlines
    .map(each => {
      status = each.status(case.zone, moment("2027-02-20T12:00:00Z"))
      if each.filed_at is some(at) { "{status.name} {"{at}"[5..16]}" } else { copy status.name }
    })
    .join(", ")
}

test after_vacating {
  0, []                             => "vacated, pending"
  0, ["01-30T15:00"]                => "met 01-30T15:00, pending"
  0, ["02-06T04:59"]                => "vacated 02-06T04:59, pending"
  0, ["02-06T05:00"]                => "vacated, met 02-06T05:00"
  0, ["02-03T15:00", "02-02T15:00"] => "vacated 02-02T15:00, met 02-03T15:00"
  1, ["02-03T15:00", "01-30T15:00"] => "met 01-30T15:00, met 02-03T15:00"
  1, ["02-10T15:00", "01-30T15:00"] => "met 01-30T15:00, vacated"
}

test "a case doesn't wait on a vacated deadline, even before its first receipt" {
  answer = Deadline { document: "Answer", due: date("2027-03-10"), relief: vacated("2027-03-01") }
  reply = Deadline { document: "Reply", due: date("2027-04-01") }
  expect Case("1", Frozen.of(new_york()), [reply, answer]).next_due() == date("2027-04-01")
}
