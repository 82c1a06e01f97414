// All the cases, and the one step in which a receipt changes them.
import ./cases { Case }
import ./deadlines { Deadline }
import ./names

part any_order

pub data Receipt { case_number: Text, document: Text, filed_at: Moment }
Receipt is Ordered

// Receipts that have the same key are the same receipt.
fn Receipt.key(self) -> Receipt {
  Receipt {
    case_number: names.key(@case_number),
    document: names.key(@document),
    filed_at: @filed_at,
  }
}

// What a reader sees: the whole docket at one instant. Receipts are as their feeds spelled them.
pub data Snapshot { cases: Map<Text, Case>, unmatched: List<Receipt>, repeat_count: Int }

pub type Docket {
  cases: Map<Text, Case>,               // By the keys of their numbers.
  seen: Map<Receipt, Receipt> = Map(),  // Each key, with the spelling of it that sorts first.
  unmatched: List<Receipt> = [],        // These are keys.
  repeat_count: Int = 0,
}
  claim every key, case in @cases { key == names.key(case.number) }
  claim every key, spelling in @seen { key == spelling.key() }
  // Each receipt that has arrived is in the ledger exactly once, and no other is there at all.
  claim every key: Receipt {
    @deadlines_closed_by(key) + @unmatched.count_of(key) == Int(@seen.has(key))
  }
  // A receipt is unmatched only if every deadline that it belongs to was closed by an earlier
  // filing, or vacated on an earlier day.
  claim every key in @unmatched {
    if @cases.get(key.case_number) is some(case) {
      case.has_no_room_for(key.document, key.filed_at)
    }
  }
  // No deadline is added, dropped or moved, and one that was met stays met.
  claim every method { (old self).is_kept_by(self) }

spec fn Docket.is_kept_by(self, later: Docket) -> Bool {
  later.cases.keys() == @cases.keys() and every number, case in @cases {
    later.cases.get(number) is some(later_case) and case.is_kept_by(later_case)
  }
}

spec fn Docket.is_up_to_date(self) -> Bool {
  every _, case in @cases { case.is_up_to_date() }
}

spec fn Docket.deadlines_closed_by(self, key: Receipt) -> Int {
  case = @cases.get(key.case_number) else return 0
  case.uses_of(key.document, key.filed_at)
}

// The harm to rule out: a deadline is shown as unmet while a timely receipt that belongs to it is
// set aside, in whatever letter case.
pub proof fn no_timely_receipt_goes_to_waste(
  docket: Docket,
  receipt: Receipt,
  case: Case,
  deadline: Deadline,
) {
  require docket.cases.values().has(case)

  claim if docket.snapshot().unmatched.has(receipt)
      and names.are_same(case.number, receipt.case_number)
      and case.deadlines.has(deadline)
      and case.belongs_to(deadline, receipt.document, receipt.filed_at) {
    deadline.is_met(case.zone)
      or deadline.was_vacated_before(case.zone, receipt.filed_at)
      or not case.zone.is_timely(receipt.filed_at, deadline.due)
  }

  if docket.snapshot().unmatched.has(receipt) and names.are_same(case.number, receipt.case_number) {
    key = receipt.key()
    prove case.has_no_room_for(key.document, key.filed_at)
    prove case.has_no_room_for(receipt.document, receipt.filed_at)
  }
}

// The harm to rule out: a deadline has a filing that no receipt for its case and document gave it.
pub proof fn only_its_own_receipt_answers_a_deadline(
  start: Docket,
  receipts: [Receipt],
  case: Case,
  deadline: Deadline,
) {
  require start.seen.is_empty(), case.deadlines.has(deadline)

  claim if start.after(receipts) returns docket
      and docket.cases.values().has(case)
      and deadline.filed_at is some(filed_at) {
    any receipt in receipts {
      receipt.filed_at == filed_at
        and names.are_same(receipt.case_number, case.number)
        and names.are_same(receipt.document, deadline.document)
    }
  }

  if start.after(receipts) returns docket
      and docket.cases.values().has(case)
      and deadline.filed_at is some(filed_at) {
    key = Receipt { case_number: case.number, document: deadline.document, filed_at }.key()
    prove receipts.has(docket.seen[key])  // This is the receipt.
  }
}

pub fn Docket.new(take cases: Map<Text, Case>) -> Docket {
  proved require every key, case in cases { key == names.key(case.number) }
  proved require every _, case in cases { case.has_no_filings() and case.is_up_to_date() }

  claim identical(result.cases, old cases)
  claim result.seen.is_empty() and result.repeat_count == 0
  claim result.is_up_to_date()

  Docket { cases }
}

fn Docket.mark(edit self, receipt: Receipt) {
  spec own = receipt.key()

  // A receipt is remembered for good, and marks nothing the second time, however it's spelled.
  claim @seen.get(own) == min((old @seen).get(own) else receipt, receipt)
  claim every other: Receipt { other == own or @seen.get(other) == (old @seen).get(other) }

  claim if (old @seen).has(own) {
    identical(@cases, old @cases) and @unmatched == old @unmatched
  }

  claim @repeat_count == old @repeat_count + Int((old @seen).has(own))

  claim @seen.size == (old @seen).size + Int(not (old @seen).has(own))

  // It never touches another case.
  claim every other: Text {
    other == own.case_number or @cases.get(other) == (old @cases).get(other)
  }

  key = receipt.key()
  if edit @seen.get(key) is some(spelling) {
    if receipt < spelling { spelling = receipt }  // So it doesn't matter which came first.
    @repeat_count += 1
    return
  }

  prove names.key(key.document) == key.document
  @seen[key] = receipt
  edit case = @cases.get(key.case_number) else {
    @unmatched.push(key)
    return
  }

  if case.mark(key.document, key.filed_at) is some(filed_at) {
    @unmatched.push(Receipt { ..key, filed_at })
  }
}

fn Docket.advance(edit self, case_number: Str) {
  claim if (old @cases).get(names.key(case_number)) is some(before) {
    @cases.get(names.key(case_number)) is some(case)
      and case.is_up_to_date()
      and case.deadlines == before.deadlines
  }

  claim every other: Text {
    other == names.key(case_number) or @cases.get(other) == (old @cases).get(other)
  }

  claim identical(self, Docket { ..old self, cases: @cases })

  if edit @cases.get(names.key(case_number)) is some(case) { case.advance() }
}

fn Docket.snapshot(self) -> Snapshot {
  claim identical(result.cases, @cases)
  claim result.unmatched.size == @unmatched.size and result.repeat_count == @repeat_count
  claim every i, key in @unmatched { @seen.get(key) == result.unmatched[i] }

  unmatched = @unmatched.map(key => @seen[key])
  Snapshot { cases: @cases, unmatched, repeat_count: @repeat_count }
}

pub locked port SharedDocket = Docket { mark, advance, snapshot }

// Any number of cores may call this at once. The block keeps readers out between the two calls,
// when a case may still be waiting on a deadline that has been met.
pub fn ingest(receipt: Receipt) {
  // These are the steps of `Docket.after`, since a proof can't follow the docket through its lock.
  claim SharedDocket.mark.calls.size == 1 and SharedDocket.mark(receipt) called
  claim after SharedDocket.mark returned _ { SharedDocket.advance(receipt.case_number) called }

  atomic SharedDocket {
    SharedDocket.mark(receipt)
    SharedDocket.advance(receipt.case_number)
  }
}

pub fn snapshot() -> Snapshot { SharedDocket.snapshot() }

// It has seen what `start` had and `receipts`, and no others, each in its first spelling by text.
spec fn Docket.has_seen(self, start: Docket, receipts: [Receipt]) -> Bool {
  (every key, spelling in @seen { start.seen.get(key) == spelling or receipts.has(spelling) })
    and (every key, earlier in start.seen {
      @seen.get(key) is some(spelling) and spelling <= earlier
    })
    and every receipt in receipts {
      @seen.get(receipt.key()) is some(spelling) and spelling <= receipt
    }
}

// One step of `Docket.after`, apart so that the loop needs only these claims.
fn Docket.after_one(self, receipt: Receipt) -> Docket {
  claim if @is_up_to_date() { result.is_up_to_date() }
  claim @is_kept_by(result)
  claim result.seen.get(receipt.key()) == min(@seen.get(receipt.key()) else receipt, receipt)
  claim every other: Receipt {
    other == receipt.key() or result.seen.get(other) == @seen.get(other)
  }

  claim result.seen.size + result.repeat_count == @seen.size + @repeat_count + 1

  var docket = copy self
  docket.mark(receipt)
  docket.advance(receipt.case_number)
  docket
}

// What `ingest` makes of a docket, one receipt after another. Only proofs and tests call this.
pub fn Docket.after(self, receipts: [Receipt]) -> Docket {
  // Once a receipt has been taken in, every case's next deadline is its earliest unmet one.
  claim if @is_up_to_date() { result.is_up_to_date() }
  claim @is_kept_by(result)

  // Every receipt is taken in, and counts as either new or a repeat.
  claim result.has_seen(self, receipts)
  claim result.seen.size + result.repeat_count == @seen.size + @repeat_count + receipts.size

  var docket = copy self
  for at, receipt in receipts {
    invariant docket.seen.size + docket.repeat_count == @seen.size + @repeat_count + at
    invariant @is_kept_by(docket)
    invariant if @is_up_to_date() { docket.is_up_to_date() }
    invariant docket.has_seen(self, receipts[..at])

    docket = docket.after_one(receipt)
  }

  docket
}
