import ./samples { accepted, date, moment, new_york, vacated }

// A case owes an answer on March 13, a brief on the 14th and a reply on the 20th. Each of `filed`
// is a document and the March day on which it was filed, and `today` is a day in March too.
fn next_shown(filed: [(Text, Int)], today: Int) -> Text {
  owed: List<Deadline> = [
    Deadline { document: "Answer", due: date("2027-03-13") },
    Deadline { document: "Brief", due: date("2027-03-14") },
    Deadline { document: "Reply", due: date("2027-03-20") },
  ]
  var case = Case("1", Frozen.of(new_york()), owed)
  for (document, day) in filed { _ = case.mark(document, moment("2027-03-{day}T17:00:00Z")) }
  case.advance()
  next_rows(case, moment("2027-03-{today}T17:00:00Z")).map(row => row.join(" ")).join("; ")
}

test next_shown {
  [], 13                             => "1 Answer 2027-03-13 pending"
  [("Answer", 13)], 14               => "1 Brief 2027-03-14 pending"
  [("Answer", 13), ("Brief", 14), ("Reply", 20)], 21 => "1 (all met)"
  [("Answer", 13), ("Brief", 14), ("Reply", 21)], 21 => "1 Reply 2027-03-20 missed"
  [("Brief", 14), ("Reply", 14)], 14 => "1 Answer 2027-03-13 missed"
  [("Answer", 14)], 14               => "1 Answer 2027-03-13 missed; 1 Brief 2027-03-14 pending"
  [], 15                             => "1 Answer 2027-03-13 missed; 1 Reply 2027-03-20 pending"
  [], 21                             => "1 Answer 2027-03-13 missed"
}

test "a case whose late filing was accepted has nothing due, but isn't all met" {
  answer = Deadline { document: "Answer", due: date("2027-03-13"), relief: accepted("2027-03-15") }
  var case = Case("1", Frozen.of(new_york()), [answer])
  expect case.mark("Answer", moment("2027-03-14T17:00:00Z")) is none
  case.advance()
  expect next_rows(case, moment("2027-03-16T17:00:00Z")) == [["1", "(nothing due)"]]
}

// January's report was vacated on January 20, and February's opens on February 15. The last of the
// filings, which are days in 2027, is left over.
fn reason_after(days: [Str]) -> Text {
  owed: List<Deadline> = [
    Deadline { document: "Report", due: date("2027-01-31"), relief: vacated("2027-01-20") },
    Deadline { document: "Report", due: date("2027-02-28"), opens: date("2027-02-15") },
  ]
  var case = Case("1", Frozen.of(new_york()), owed)
  left_over = days.filter_map(day => case.mark("Report", moment("2027-{day}T17:00:00Z")))
  expect left_over.size == 1
  receipt = Receipt { case_number: "1", document: "Report", filed_at: left_over[0] }
  unmatched_reason(Map.of_pairs([("1", case)]), receipt)
}

test reason_after {
  ["01-21"]          => "vacated"
  ["01-20", "01-21"] => "already filed"
  ["02-15", "02-16"] => "already filed"
}
