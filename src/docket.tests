import concurrency_check { Call, Timing }
import cores
import time { Date }
import ./samples { date, moment, new_york }

// There are few of each, so that generated receipts often clash. Case c isn't on the docket, and
// no case owes a letter.
type CaseName = a | b | c
type Document = answer | report | letter

// The filing times in order, with their dates in New York worked out by hand.
table Time       | utc: Str               | local_date: Str {
  march_13_noon  | "2027-03-13T17:00:00Z" | "2027-03-13"
  march_13_last  | "2027-03-14T04:59:59Z" | "2027-03-13"
  march_14_first | "2027-03-14T05:00:00Z" | "2027-03-14"
  march_14_last  | "2027-03-15T03:59:59Z" | "2027-03-14"
  march_15_first | "2027-03-15T04:00:00Z" | "2027-03-15"
}

data Filing { case: CaseName, document: Document, at: Time, is_in_capitals: Bool = false }

const owed: List<(CaseName, Document, Text)> = [
  (:a, :report, "2027-03-13"),
  (:a, :answer, "2027-03-14"),
  (:a, :report, "2027-03-14"),
  (:a, :report, "2027-03-15"),
  (:b, :answer, "2027-03-13"),
]

fn Filing.receipt(self) -> Receipt {
  spelled = [@case.name, @document.name].map(name => if @is_in_capitals {
    name.upper_ascii()
  } else {
    copy name
  })

  Receipt { case_number: spelled[0], document: spelled[1], filed_at: moment(@at.utc) }
}

fn sample_docket() -> Docket {
  Docket(Map.of([CaseName.a, :b], case => {
    rows = owed
      .filter(row => row.0 == case)
      .map(row => Deadline { document: row.1.name, due: date(row.2) })
    (copy case.name, Case(case.name, Frozen.of(new_york()), rows))
  }))
}

// A docket in a form that both the model and the real one can give.
data View {
  filings: List<(Moment?, Bool)> = [],  // When each deadline was closed, and whether it's met.
  next: Map<Text, (Text, Date)> = Map(),
  unmatched: Set<Receipt> = Set(),
  unmatched_count: Int = 0,
  repeat_count: Int = 0,
}

fn view_of(seen: Snapshot) -> View {
  var view = View {
    unmatched: Set.of(seen.unmatched),
    unmatched_count: seen.unmatched.size,
    repeat_count: seen.repeat_count,
  }

  for case_key, case in seen.cases {
    view.filings.append(case.deadlines.map(each => (each.filed_at, each.is_met(case.zone))))
    if case.next_deadline() is some(next) { view.next[case_key] = (next.document, next.due) }
  }

  view
}

// The model takes all the filings at once, so it can't depend on their order. Each deadline in
// turn takes the earliest filing of its document that's left. One that came in both spellings is
// shown in capitals.
fn model_view(filings: [Filing]) -> View {
  distinct = Set.of(filings.map(filing => {
    Filing { ..filing, is_in_capitals: filings.has(Filing { ..filing, is_in_capitals: true }) }
  }))

  var left = distinct.keys().sorted_by(filing => Int(filing.at))
  var view = View { repeat_count: filings.size - left.size }
  for (case, document, due) in owed {
    found = left.find_where(filing => filing.case == case and filing.document == document)
    filing = if found is some(at) { some(left.remove(at)) } else { none }
    is_met = filing is some(made) and date(made.at.local_date) <= date(due)
    view.filings.push((filing.map(made => moment(made.at.utc)), is_met))
    if not is_met and not view.next.has(case.name) {
      view.next[case.name] = (copy document.name, date(due))
    }
  }

  view.unmatched = Set.of(left.map(filing => filing.receipt()))
  view.unmatched_count = left.size
  view
}

test "after each receipt, in any order, the docket agrees with the model" (filings: List<Filing>) {
  with SharedDocket = sample_docket() {
    for at, filing in filings {
      ingest(filing.receipt())
      expect view_of(snapshot()) == model_view(filings[..at + 1])
    }
  }
}

test "the shared docket ends up as the one that the proofs are about" (filings: List<Filing>) {
  receipts = filings.map(filing => filing.receipt())
  with SharedDocket = sample_docket() {
    for receipt in receipts { ingest(receipt) }
    expect snapshot() == sample_docket().after(receipts).snapshot()
  }
}

test "a receipt that arrives twice doesn't meet a second deadline" {
  with SharedDocket = sample_docket() {
    receipt = Filing { case: :a, document: :report, at: :march_13_noon }.receipt()
    ingest(receipt)
    once = snapshot()
    ingest(receipt)
    expect snapshot() == Snapshot { ..once, repeat_count: 1 }
  }
}

type Request = ingest(Filing) | look
type Answer = ingested | saw(View)
type Requests = List<Request> where it.size <= 4

fn answer(request: Request) -> Answer {
  :ingest(filing) = request else return :saw(view_of(snapshot()))
  ingest(filing.receipt())
  :ingested
}

fn fits_model(edit filings: List<Filing>, call: Call<Request, Answer>) -> Bool {
  :ingest(filing) = call.request else return call.result == :saw(model_view(filings))
  filings.push(filing)
  call.result == :ingested
}

// Runs each caller on a core of its own, and looks once more when they've all finished.
fn expect_some_order_explains(callers: [List<Request>]) {
  with SharedDocket = sample_docket() {
    var records = cores.map(callers, requests => {
      requests.map(request => concurrency_check.call(request, Timing {}, answer))
    })

    records.push([concurrency_check.call(Request.look, Timing {}, answer)])
    calls = concurrency_check.merge(records)
    expect calls.all(call => call.result is not none)
    expect concurrency_check.find_violation(List<Filing>(), calls, fits_model) is none
  }
}

test "ingesters and readers act as if they took turns" (
  first: Requests,
  second: Requests,
  third: Requests,
) {
  expect_some_order_explains([first, second, third])
}

test "a reader never sees half a step, while two feeds race with the same receipts" {
  feed: List<Request> = [
    :ingest(Filing { case: :a, document: :report, at: :march_13_last }),
    :ingest(Filing { case: :b, document: :answer, at: :march_13_noon }),
  ]
  simulate(only: [], () => expect_some_order_explains([feed, feed, [:look, :look, :look]]))
}

test "two feeds that race with one receipt in two spellings meet only one deadline" {
  feeds: List<List<Request>> = [false, true].map(is_in_capitals => [
    :ingest(Filing { case: :a, document: :report, at: :march_13_last, is_in_capitals }),
    :ingest(Filing { case: :a, document: :letter, at: :march_13_last, is_in_capitals }),
  ])
  simulate(only: [], () => expect_some_order_explains(feeds + [[:look, :look]]))
}
