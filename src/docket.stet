// All the cases, and the one step in which a receipt changes them.
import ./cases { Case }
import ./deadlines { Deadline }
import ./names { NameKey }

part any_order

// A receipt as its feed spelled it.
pub data Receipt { case_number: Text, document: Text, filed_at: Moment }
Receipt is Ordered

// Receipts that have the same key are the same receipt.
data ReceiptKey { case_key: NameKey, document_key: NameKey, filed_at: Moment }

fn Receipt.key(self) -> ReceiptKey {
  ReceiptKey {
    case_key: names.key(@case_number),
    document_key: names.key(@document),
    filed_at: @filed_at,
  }
}

// What a reader sees: the whole docket at one instant.
pub data Snapshot { cases: Map<NameKey, Case>, unmatched: List<Receipt>, repeat_count: Int }

pub type Docket {
  cases: Map<NameKey, Case>,
  // Each receipt that has arrived, in the spelling of it that sorts first.
  spellings: Map<ReceiptKey, Receipt> = Map(),
  unmatched_keys: List<ReceiptKey> = [],
  repeat_count: Int = 0,
}
  claim every case_key, case in @cases { case_key == names.key(case.number) }
  claim every key, spelling in @spellings { key == spelling.key() }
  // Each receipt that has arrived is in the ledger exactly once, and no other is there at all.
  claim every key: ReceiptKey {
    @deadlines_closed_by(key) + @unmatched_keys.count_of(key) == Int(@spellings.has(key))
  }
  // A receipt is unmatched only if every deadline that it belongs to was closed by an earlier
  // filing, or vacated on an earlier day.
  claim every key in @unmatched_keys {
    if @cases.get(key.case_key) is some(case) {
      case.has_no_room_for(key.document_key, key.filed_at)
    }
  }
  // No deadline is added, dropped or moved, and one that was met stays met.
  claim every method { (old self).is_kept_by(self) }

spec fn Docket.is_kept_by(self, later: Docket) -> Bool {
  later.cases.keys() == @cases.keys() and every case_key, case in @cases {
    later.cases.get(case_key) is some(later_case) and case.is_kept_by(later_case)
  }
}

spec fn Docket.is_up_to_date(self) -> Bool {
  every _, case in @cases { case.is_up_to_date() }
}

spec fn Docket.deadlines_closed_by(self, key: ReceiptKey) -> Int {
  case = @cases.get(key.case_key) else return 0
  case.uses_of(key.document_key, key.filed_at)
}

// The harm to rule out: a deadline is shown as unmet while a timely receipt that belongs to it is
// set aside, in whatever letter case.
pub proof fn no_timely_receipt_goes_to_waste(
  docket: Docket,
  receipt: Receipt,
  case: Case,
  deadline: Deadline,
) {
  require docket.cases.values().has(case)

  claim if docket.snapshot().unmatched.has(receipt)
      and names.are_same(case.number, receipt.case_number)
      and case.deadlines.has(deadline)
      and case.belongs_to(deadline, receipt.document, receipt.filed_at) {
    deadline.is_met(case.zone)
      or deadline.was_vacated_before(case.zone, receipt.filed_at)
      or not case.zone.is_timely(receipt.filed_at, deadline.due)
  }

  if docket.snapshot().unmatched.has(receipt) and names.are_same(case.number, receipt.case_number) {
    key = receipt.key()
    prove case.has_no_room_for(key.document_key, key.filed_at)
    prove case.has_no_room_for(receipt.document, receipt.filed_at)
  }
}

// The harm to rule out: a deadline has a filing that no receipt for its case and document gave it.
pub proof fn only_its_own_receipt_answers_a_deadline(
  start: Docket,
  receipts: [Receipt],
  case: Case,
  deadline: Deadline,
) {
  require start.spellings.is_empty(), case.deadlines.has(deadline)

  claim if start.after(receipts) returns docket
      and docket.cases.values().has(case)
      and deadline.filed_at is some(filed_at) {
    any receipt in receipts {
      receipt.filed_at == filed_at
        and names.are_same(receipt.case_number, case.number)
        and names.are_same(receipt.document, deadline.document)
    }
  }

  if start.after(receipts) returns docket
      and docket.cases.values().has(case)
      and deadline.filed_at is some(filed_at) {
    key = Receipt { case_number: case.number, document: deadline.document, filed_at }.key()
    prove receipts.has(docket.spellings[key])  // This is the receipt.
  }
}

pub fn Docket.new(take cases: Map<NameKey, Case>) -> Docket {
  proved require every case_key, case in cases { case_key == names.key(case.number) }
  proved require every _, case in cases { case.has_no_filings() and case.is_up_to_date() }

  claim identical(result.cases, old cases)
  claim result.spellings.is_empty() and result.repeat_count == 0
  claim result.is_up_to_date()

  Docket { cases }
}

fn Docket.mark(edit self, receipt: Receipt) {
  spec own_key = receipt.key()

  // A receipt is remembered for good, and marks nothing the second time, however it's spelled.
  claim @spellings.get(own_key) == min((old @spellings).get(own_key) else receipt, receipt)
  claim every other: ReceiptKey {
    other == own_key or @spellings.get(other) == (old @spellings).get(other)
  }

  claim if (old @spellings).has(own_key) {
    identical(@cases, old @cases) and @unmatched_keys == old @unmatched_keys
  }

  claim @repeat_count == old @repeat_count + Int((old @spellings).has(own_key))

  claim @spellings.size == (old @spellings).size + Int(not (old @spellings).has(own_key))

  // It never touches another case.
  claim every other: NameKey {
    other == own_key.case_key or @cases.get(other) == (old @cases).get(other)
  }

  key = receipt.key()
  if edit @spellings.get(key) is some(spelling) {
    if receipt < spelling { spelling = receipt }  // So it doesn't matter which came first.
    @repeat_count += 1
    return
  }

  prove names.key(key.document_key) == key.document_key
  @spellings[key] = receipt
  edit case = @cases.get(key.case_key) else {
    @unmatched_keys.push(key)
    return
  }

  if case.mark(key.document_key, key.filed_at) is some(filed_at) {
    @unmatched_keys.push(ReceiptKey { ..key, filed_at })
  }
}

fn Docket.advance(edit self, case_number: Str) {
  claim if (old @cases).get(names.key(case_number)) is some(before) {
    @cases.get(names.key(case_number)) is some(case)
      and case.is_up_to_date()
      and case.deadlines == before.deadlines
  }

  claim every other: NameKey {
    other == names.key(case_number) or @cases.get(other) == (old @cases).get(other)
  }

  claim identical(self, Docket { ..old self, cases: @cases })

  if edit @cases.get(names.key(case_number)) is some(case) { case.advance() }
}

fn Docket.snapshot(self) -> Snapshot {
  claim identical(result.cases, @cases)
  claim result.unmatched.size == @unmatched_keys.size and result.repeat_count == @repeat_count
  claim every i, key in @unmatched_keys { @spellings.get(key) == result.unmatched[i] }

  unmatched = @unmatched_keys.map(key => @spellings[key])
  Snapshot { cases: @cases, unmatched, repeat_count: @repeat_count }
}

pub locked port SharedDocket = Docket { mark, advance, snapshot }

// Any number of cores may call this at once. The block keeps readers out between the two calls,
// when a case may still be waiting on a deadline that has been met.
pub fn ingest(receipt: Receipt) {
  // These are the steps of `Docket.after`, since a proof can't follow the docket through its lock.
  claim SharedDocket.mark.calls.size == 1 and SharedDocket.mark(receipt) called
  claim after SharedDocket.mark returned _ { SharedDocket.advance(receipt.case_number) called }

  atomic SharedDocket {
    SharedDocket.mark(receipt)
    SharedDocket.advance(receipt.case_number)
  }
}

pub fn snapshot() -> Snapshot { SharedDocket.snapshot() }

// It has seen what `start` had and `receipts`, and no others, each in its first spelling by text.
spec fn Docket.has_seen(self, start: Docket, receipts: [Receipt]) -> Bool {
  (every key, spelling in @spellings {
    start.spellings.get(key) == spelling or receipts.has(spelling)
  })
    and (every key, earlier in start.spellings {
      @spellings.get(key) is some(spelling) and spelling <= earlier
    })
    and every receipt in receipts {
      @spellings.get(receipt.key()) is some(spelling) and spelling <= receipt
    }
}

// One step of `Docket.after`, apart so that the loop needs only these claims.
fn Docket.after_one(self, receipt: Receipt) -> Docket {
  claim if @is_up_to_date() { result.is_up_to_date() }
  claim @is_kept_by(result)
  claim result.spellings.get(receipt.key())
    == min(@spellings.get(receipt.key()) else receipt, receipt)
  claim every other: ReceiptKey {
    other == receipt.key() or result.spellings.get(other) == @spellings.get(other)
  }

  claim result.spellings.size + result.repeat_count == @spellings.size + @repeat_count + 1

  var docket = copy self
  docket.mark(receipt)
  docket.advance(receipt.case_number)
  docket
}

// What `ingest` makes of a docket, one receipt after another. Only proofs and tests call this.
pub fn Docket.after(self, receipts: [Receipt]) -> Docket {
  // Once a receipt has been taken in, every case's next deadline is its earliest unmet one.
  claim if @is_up_to_date() { result.is_up_to_date() }
  claim @is_kept_by(result)

  // Every receipt is taken in, and counts as either new or a repeat.
  claim result.has_seen(self, receipts)
  claim result.spellings.size + result.repeat_count
    == @spellings.size + @repeat_count + receipts.size

  var docket = copy self
  for at, receipt in receipts {
    invariant docket.spellings.size + docket.repeat_count == @spellings.size + @repeat_count + at
    invariant @is_kept_by(docket)
    invariant if @is_up_to_date() { docket.is_up_to_date() }
    invariant docket.has_seen(self, receipts[..at])

    docket = docket.after_one(receipt)
  }

  docket
}
