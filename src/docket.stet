// All the cases, and the one step in which a receipt changes them.
import ./cases { Case, Deadline }
import ./names

part any_order

pub data Receipt { case_number: Text, document: Text, filed_at: Moment }
Receipt is Ordered

// Receipts that have the same key are the same receipt.
fn Receipt.key(self) -> Receipt {
  Receipt {
    case_number: names.key(@case_number),
    document: names.key(@document),
    filed_at: @filed_at,
  }
}

// What a reader sees: the whole docket at one instant. Receipts are as their feeds spelled them.
pub data Snapshot { cases: Map<Text, Case>, unmatched: List<Receipt>, repeat_count: Int }

pub type Docket {
  cases: Map<Text, Case>,               // By the keys of their numbers.
  seen: Map<Receipt, Receipt> = Map(),  // Each key, with the spelling of it that sorts first.
  unmatched: List<Receipt> = [],        // These are keys.
  repeat_count: Int = 0,
}
  // Each receipt that has arrived is in the ledger exactly once, and no other is there at all.
  claim every receipt: Receipt {
    @deadlines_closed_by(receipt) + @unmatched.count_of(receipt) == Int(@seen.has(receipt))
  }
  // A receipt is unmatched only if every deadline that it belongs to was closed by an earlier
  // filing, or vacated on an earlier day.
  claim every receipt in @unmatched {
    if @cases.get(receipt.case_number) is some(case) {
      case.has_no_room_for(receipt.document, receipt.filed_at)
    }
  }
  // No deadline is added, dropped or moved, and one that was met stays met.
  claim every method { (old self).is_kept_by(self) }

spec fn Docket.is_kept_by(self, later: Docket) -> Bool {
  later.cases.keys() == @cases.keys() and every number, case in @cases {
    later.cases.get(number) is some(later_case) and case.is_kept_by(later_case)
  }
}

spec fn Docket.is_up_to_date(self) -> Bool {
  every _, case in @cases { case.is_up_to_date() }
}

spec fn Docket.deadlines_closed_by(self, receipt: Receipt) -> Int {
  case = @cases.get(receipt.case_number) else return 0
  case.uses_of(receipt.document, receipt.filed_at)
}

// The harm to rule out: a deadline is shown as unmet while a timely receipt that belongs to it is
// set aside.
pub proof fn no_timely_receipt_goes_to_waste(docket: Docket, receipt: Receipt, deadline: Deadline) {
  require docket.unmatched.has(receipt)

  claim if docket.cases.get(receipt.case_number) is some(case)
      and case.deadlines.has(deadline)
      and case.belongs_to(deadline, receipt.document, receipt.filed_at) {
    deadline.is_met(case.zone)
      or deadline.was_vacated_before(case.zone, receipt.filed_at)
      or not case.zone.is_timely(receipt.filed_at, deadline.due)
  }
}

pub fn Docket.new(take cases: Map<Text, Case>) -> Docket {
  proved require every _, case in cases { case.has_no_filings() and case.is_up_to_date() }

  claim identical(result.cases, old cases)
  claim result.seen.is_empty() and result.repeat_count == 0
  claim result.is_up_to_date()

  Docket { cases }
}

fn Docket.mark(edit self, receipt: Receipt) {
  // A receipt is remembered for good, and marks nothing the second time.
  claim every other: Receipt {
    @seen.has(other) == (other == receipt or (old @seen).has(other))
  }

  claim if (old @seen).has(receipt) {
    identical(@cases, old @cases) and @unmatched == old @unmatched
  }

  claim @repeat_count == old @repeat_count + Int((old @seen).has(receipt))

  // No receipt is lost or used twice: a new one adds one closed deadline or one unmatched receipt.
  claim if not (old @seen).has(receipt) {
    @closed_count(receipt.case_number) + @unmatched.size
      == (old self).closed_count(receipt.case_number) + old @unmatched.size + 1
  }

  // It never touches another case.
  claim every other: Text {
    other == receipt.case_number or @cases.get(other) == (old @cases).get(other)
  }

  key = receipt.key()
  if edit @seen.get(key) is some(spelling) {
    if receipt < spelling { spelling = receipt }  // So it doesn't matter which came first.
    @repeat_count += 1
    return
  }

  @seen[key] = receipt
  edit case = @cases.get(key.case_number) else {
    @unmatched.push(key)
    return
  }

  if case.mark(key.document, key.filed_at) is some(filed_at) {
    @unmatched.push(Receipt { ..key, filed_at })
  }
}

spec fn Docket.closed_count(self, case_number: Str) -> Int {
  if @cases.get(case_number) is some(case) { case.closed_count() } else { 0 }
}

fn Docket.advance(edit self, case_number: Str) {
  claim if (old @cases).get(case_number) is some(before) {
    @cases.get(case_number) is some(case)
      and case.is_up_to_date()
      and case.deadlines == before.deadlines
  }

  claim every other: Text {
    other == case_number or @cases.get(other) == (old @cases).get(other)
  }

  claim identical(self, Docket { ..old self, cases: @cases })

  if edit @cases.get(names.key(case_number)) is some(case) { case.advance() }
}

fn Docket.snapshot(self) -> Snapshot {
  claim identical(result.cases, @cases)
  claim result.unmatched == @unmatched and result.repeat_count == @repeat_count

  unmatched = @unmatched.map(key => @seen[key])
  Snapshot { cases: @cases, unmatched, repeat_count: @repeat_count }
}

pub locked port SharedDocket = Docket { mark, advance, snapshot }

// Any number of cores may call this at once. The block keeps readers out between the two calls,
// when a case may still be waiting on a deadline that has been met.
pub fn ingest(receipt: Receipt) {
  // These are the steps of `Docket.after`, since a proof can't follow the docket through its lock.
  claim SharedDocket.mark.calls.size == 1 and SharedDocket.mark(receipt) called
  claim after SharedDocket.mark returned _ { SharedDocket.advance(receipt.case_number) called }

  atomic SharedDocket {
    SharedDocket.mark(receipt)
    SharedDocket.advance(receipt.case_number)
  }
}

pub fn snapshot() -> Snapshot { SharedDocket.snapshot() }

// What `ingest` makes of a docket, one receipt after another. Only proofs and tests call this.
pub fn Docket.after(self, receipts: [Receipt]) -> Docket {
  // Once a receipt has been taken in, every case's next deadline is its earliest unmet one.
  claim if @is_up_to_date() { result.is_up_to_date() }
  claim @is_kept_by(result)

  // Every receipt is taken in, and counts as either new or a repeat.
  claim every receipt: Receipt {
    result.seen.has(receipt) == (@seen.has(receipt) or receipts.has(receipt))
  }

  claim result.seen.size + result.repeat_count == @seen.size + @repeat_count + receipts.size

  var docket = copy self
  for at, receipt in receipts {
    invariant docket.seen.size + docket.repeat_count == @seen.size + @repeat_count + at
    invariant @is_kept_by(docket)

    docket.mark(receipt)
    docket.advance(receipt.case_number)
  }

  docket
}
