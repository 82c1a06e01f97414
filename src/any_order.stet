// Why the order in which receipts arrive doesn't matter: a docket's claims leave only one place for
// each receipt, so two that have seen the same receipts agree.
part of docket

// The same receipts, in any order and with any repeats, give each deadline the same filing and each
// case the same next deadline, and leave the same receipts unmatched, in the same spellings.
pub proof fn order_does_not_matter(start: Docket, some_order: [Receipt], other_order: [Receipt]) {
  require start.is_up_to_date()
  require every receipt: Receipt { some_order.has(receipt) == other_order.has(receipt) }

  claim if start.after(some_order) returns a and start.after(other_order) returns b {
    a.cases.keys() == b.cases.keys()
      and a.cases == b.cases
      and is_permutation(a.unmatched_keys, b.unmatched_keys)
      and a.spellings == b.spellings
      and a.repeat_count - some_order.size == b.repeat_count - other_order.size
  }

  if start.after(some_order) returns a and start.after(other_order) returns b {
    spellings_are_no_later(start, a, some_order, b, other_order)
    spellings_are_no_later(start, b, other_order, a, some_order)
    prove a.spellings == b.spellings
    dockets_agree(start, a, b)
  }
}

// The harm to rule out: a receipt's letter case changes what it answers, or leaves it unmatched.
pub proof fn letter_case_does_not_matter(start: Docket, receipts: [Receipt], respelled: [Receipt]) {
  require start.is_up_to_date(), respelled.size == receipts.size
  require every i, receipt in receipts {
    names.are_same(respelled[i].case_number, receipt.case_number)
      and names.are_same(respelled[i].document, receipt.document)
      and respelled[i].filed_at == receipt.filed_at
  }

  claim if start.after(receipts) returns a and start.after(respelled) returns b {
    a.cases == b.cases
      and is_permutation(a.unmatched_keys, b.unmatched_keys)
      and a.repeat_count == b.repeat_count
  }

  if start.after(receipts) returns a and start.after(respelled) returns b {
    prove saw_the_same(a, b)
    prove a.spellings.size == b.spellings.size
    dockets_agree(start, a, b)
  }
}

proof fn spellings_are_no_later(
  start: Docket,
  a: Docket,
  ours: [Receipt],
  b: Docket,
  theirs: [Receipt],
) {
  require a.has_seen(start, ours), b.has_seen(start, theirs)
  require every receipt in ours { theirs.has(receipt) }

  claim every key, spelling in a.spellings {
    b.spellings.get(key) is some(other) and other <= spelling
  }
}

spec fn saw_the_same(a: Docket, b: Docket) -> Bool {
  every key: ReceiptKey { a.spellings.has(key) == b.spellings.has(key) }
}

proof fn dockets_agree(start: Docket, a: Docket, b: Docket) {
  require start.is_kept_by(a), start.is_kept_by(b), a.is_up_to_date(), b.is_up_to_date()
  require saw_the_same(a, b)

  claim a.cases == b.cases
  claim is_permutation(a.unmatched_keys, b.unmatched_keys)

  prove every case_key, _ in start.cases { a.cases[case_key] == b.cases[case_key] } by {
    filings_agree(a, b, case_key, a.cases[case_key].deadlines.size)
    prove a.cases[case_key].deadlines == b.cases[case_key].deadlines
    prove a.cases[case_key].next == b.cases[case_key].next
  }
}

// Both dockets have this case, with the same deadlines.
spec fn owe_the_same(a: Docket, b: Docket, case_key: NameKey) -> Bool {
  a.cases.get(case_key) is some(ours)
    and b.cases.get(case_key) is some(theirs)
    and ours.number == theirs.number
    and ours.zone == theirs.zone
    and ours.deadlines.size == theirs.deadlines.size
    and every i, deadline in ours.deadlines { theirs.deadlines[i].has_the_terms_of(deadline) }
}

// The case's first `count` deadlines have the same filings in both dockets.
proof fn filings_agree(a: Docket, b: Docket, case_key: NameKey, count: Int) {
  require owe_the_same(a, b, case_key), saw_the_same(a, b)
  require 0 <= count <= a.cases[case_key].deadlines.size
  decreases count

  claim every i in 0..count {
    a.cases[case_key].deadlines[i] == b.cases[case_key].deadlines[i]
  }

  if count > 0 {
    filings_agree(a, b, case_key, count - 1)
    next_filing_is_no_later(a, b, case_key, count - 1)
    next_filing_is_no_later(b, a, case_key, count - 1)
  }
}

// The filing that `a` has at `at` is in `b` too, and can't be at an earlier deadline, or `a` would
// have used it twice. Wherever else it is, what `b` has at `at` is no later.
proof fn next_filing_is_no_later(a: Docket, b: Docket, case_key: NameKey, at: Int) {
  require owe_the_same(a, b, case_key), saw_the_same(a, b)
  require 0 <= at < a.cases[case_key].deadlines.size
  require every i in 0..at {
    a.cases[case_key].deadlines[i] == b.cases[case_key].deadlines[i]
  }

  claim if a.cases[case_key].deadlines[at].filed_at is some(filed_at) {
    b.cases[case_key].deadlines[at].was_closed_by(b.cases[case_key].zone, filed_at)
  }

  ours = a.cases[case_key]
  theirs = b.cases[case_key]
  document_key = names.key(ours.deadlines[at].document)
  if ours.deadlines[at].filed_at is some(filed_at) {
    key = ReceiptKey { case_key, document_key, filed_at }
    prove ours.belongs_to(ours.deadlines[at], document_key, filed_at)
    prove theirs.belongs_to(theirs.deadlines[at], document_key, filed_at)
    prove a.deadlines_closed_by(key) == 1

    // It's used once, so no earlier deadline has it.
    prove every i in 0..at {
      not ours.deadlines[i].is_for(document_key) or ours.deadlines[i].filed_at != filed_at
    }

    prove every i in at..theirs.deadlines.size {
      if theirs.deadlines[i].is_for(document_key) and theirs.deadlines[i].filed_at == filed_at {
        theirs.deadlines[i].first_day() == theirs.deadlines[at].first_day()
          and theirs.deadlines[at].was_closed_by(theirs.zone, filed_at)
      }
    }

    prove if b.unmatched_keys.has(key) { theirs.deadlines[at].was_closed_by(theirs.zone, filed_at) }
    prove b.unmatched_keys.has(key) or b.deadlines_closed_by(key) == 1
  }
}
