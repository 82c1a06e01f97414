// Why the order in which receipts arrive doesn't matter: a docket's claims leave only one place for
// each receipt, so two that have seen the same receipts agree.
part of docket

// The same receipts, in any order and with any repeats, give each deadline the same filing and each
// case the same next deadline, and leave the same receipts unmatched, in the same spellings.
pub proof fn order_does_not_matter(start: Docket, some_order: [Receipt], other_order: [Receipt]) {
  require start.is_up_to_date()
  require every receipt: Receipt { some_order.has(receipt) == other_order.has(receipt) }

  claim if start.after(some_order) returns a and start.after(other_order) returns b {
    a.cases.keys() == b.cases.keys()
      and a.cases == b.cases
      and is_permutation(a.unmatched, b.unmatched)
      and a.seen == b.seen
      and a.repeat_count - some_order.size == b.repeat_count - other_order.size
  }

  if start.after(some_order) returns a and start.after(other_order) returns b {
    spellings_are_no_later(start, a, some_order, b, other_order)
    spellings_are_no_later(start, b, other_order, a, some_order)
    prove a.seen == b.seen
    dockets_agree(start, a, b)
  }
}

// The harm to rule out: a receipt's letter case changes what it answers, or leaves it unmatched.
pub proof fn letter_case_does_not_matter(start: Docket, receipts: [Receipt], respelled: [Receipt]) {
  require start.is_up_to_date(), respelled.size == receipts.size
  require every i, receipt in receipts {
    names.are_same(respelled[i].case_number, receipt.case_number)
      and names.are_same(respelled[i].document, receipt.document)
      and respelled[i].filed_at == receipt.filed_at
  }

  claim if start.after(receipts) returns a and start.after(respelled) returns b {
    a.cases == b.cases
      and is_permutation(a.unmatched, b.unmatched)
      and a.repeat_count == b.repeat_count
  }

  if start.after(receipts) returns a and start.after(respelled) returns b {
    prove saw_the_same(a, b)
    prove a.seen.size == b.seen.size
    dockets_agree(start, a, b)
  }
}

proof fn spellings_are_no_later(
  start: Docket,
  a: Docket,
  ours: [Receipt],
  b: Docket,
  theirs: [Receipt],
) {
  require a.has_seen(start, ours), b.has_seen(start, theirs)
  require every receipt in ours { theirs.has(receipt) }

  claim every key, spelling in a.seen { b.seen.get(key) is some(other) and other <= spelling }
}

spec fn saw_the_same(a: Docket, b: Docket) -> Bool {
  every key: Receipt { a.seen.has(key) == b.seen.has(key) }
}

proof fn dockets_agree(start: Docket, a: Docket, b: Docket) {
  require start.is_kept_by(a), start.is_kept_by(b), a.is_up_to_date(), b.is_up_to_date()
  require saw_the_same(a, b)

  claim a.cases == b.cases
  claim is_permutation(a.unmatched, b.unmatched)

  prove every number, _ in start.cases { a.cases[number] == b.cases[number] } by {
    filings_agree(a, b, number, a.cases[number].deadlines.size)
    prove a.cases[number].deadlines == b.cases[number].deadlines
    prove a.cases[number].next == b.cases[number].next
  }
}

// Both dockets have this case, with the same deadlines.
spec fn owe_the_same(a: Docket, b: Docket, number: Text) -> Bool {
  a.cases.get(number) is some(ours)
    and b.cases.get(number) is some(theirs)
    and ours.number == theirs.number
    and ours.zone == theirs.zone
    and ours.deadlines.size == theirs.deadlines.size
    and every i, deadline in ours.deadlines { theirs.deadlines[i].has_the_terms_of(deadline) }
}

// The case's first `count` deadlines have the same filings in both dockets.
proof fn filings_agree(a: Docket, b: Docket, number: Text, count: Int) {
  require owe_the_same(a, b, number), saw_the_same(a, b)
  require 0 <= count <= a.cases[number].deadlines.size
  decreases count

  claim every i in 0..count { a.cases[number].deadlines[i] == b.cases[number].deadlines[i] }

  if count > 0 {
    filings_agree(a, b, number, count - 1)
    next_filing_is_no_later(a, b, number, count - 1)
    next_filing_is_no_later(b, a, number, count - 1)
  }
}

// The filing that `a` has at `at` is in `b` too, and can't be at an earlier deadline, or `a` would
// have used it twice. Wherever else it is, what `b` has at `at` is no later.
proof fn next_filing_is_no_later(a: Docket, b: Docket, number: Text, at: Int) {
  require owe_the_same(a, b, number), saw_the_same(a, b)
  require 0 <= at < a.cases[number].deadlines.size
  require every i in 0..at { a.cases[number].deadlines[i] == b.cases[number].deadlines[i] }

  claim if a.cases[number].deadlines[at].filed_at is some(filed_at) {
    b.cases[number].deadlines[at].was_closed_by(b.cases[number].zone, filed_at)
  }

  ours = a.cases[number]
  theirs = b.cases[number]
  document = names.key(ours.deadlines[at].document)
  if ours.deadlines[at].filed_at is some(filed_at) {
    receipt = Receipt { case_number: number, document, filed_at }
    prove ours.belongs_to(ours.deadlines[at], document, filed_at)
    prove theirs.belongs_to(theirs.deadlines[at], document, filed_at)
    prove a.deadlines_closed_by(receipt) == 1

    // It's used once, so no earlier deadline has it.
    prove every i in 0..at {
      not ours.deadlines[i].is_for(document) or ours.deadlines[i].filed_at != filed_at
    }

    prove every i in at..theirs.deadlines.size {
      if theirs.deadlines[i].is_for(document) and theirs.deadlines[i].filed_at == filed_at {
        theirs.deadlines[i].first_day() == theirs.deadlines[at].first_day()
          and theirs.deadlines[at].was_closed_by(theirs.zone, filed_at)
      }
    }

    prove if b.unmatched.has(receipt) { theirs.deadlines[at].was_closed_by(theirs.zone, filed_at) }
    prove b.unmatched.has(receipt) or b.deadlines_closed_by(receipt) == 1
  }
}
