// One case: its deadlines, which of them a filing belongs to, and which is next.
import ./deadlines { Deadline, before_any_date }
import ./names { NameKey }
import ./zones { Zone }

part marking

pub type Case {
  pub readonly number: Text,  // As the docket spells it.
  pub readonly zone: Frozen<Zone>,
  pub readonly deadlines: List<Deadline>,
  pub readonly next: Size = 0,  // A position in `deadlines`, or its size if none is unmet.
  has_opens: Bool,  // If not, a filing needn't search for the deadlines that opened last.
  has_vacated: Bool,  // If not, a filing that's left over needn't search for a vacated one.
}
  claim @has_opens == @deadlines.any(deadline => deadline.opens is not none)
  claim @has_vacated == @deadlines.any(deadline => deadline.vacated_on() is not none)
  claim @next <= @deadlines.size
  claim every i in 0..@deadlines.size {
    every j in i..@deadlines.size {
      @deadlines[i].due.day_number() <= @deadlines[j].due.day_number()
    }
  }
  // A case never moves past an unmet deadline.
  claim every i in 0..@next { not @deadlines[i].is_unmet(@zone) }
  claim in_filing_order(@zone, @deadlines)
  // A filing only ever answers a deadline that it belongs to.
  claim every deadline in @deadlines {
    if deadline.filed_at is some(moment) { @belongs_to(deadline, deadline.document, moment) }
  }
  // A vacated deadline has no filing from after the order's day.
  claim every deadline in @deadlines {
    if deadline.filed_at is some(moment) { not deadline.was_vacated_before(@zone, moment) }
  }

// Of deadlines that share filings, the first one due gets the first that it can take, and so on.
spec fn in_filing_order(zone: Zone, deadlines: [Deadline]) -> Bool {
  every j in 0..deadlines.size {
    every i in 0..j {
      if deadlines[i].shares_filings_with(deadlines[j]) and deadlines[j].filed_at is some(later) {
        deadlines[i].has_no_room_for(zone, later)
      }
    }
  }
}

// `owed` may be in any order.
pub fn Case.new(take number: Text, take zone: Frozen<Zone>, owed: [Deadline]) -> Case {
  proved require every deadline in owed { deadline.filed_at is none }

  claim result.number == old number and result.zone == old zone
  claim result.deadlines.size == owed.size

  // The deadlines are exactly those owed, and those of one day keep their order.
  claim every deadline: Deadline {
    result.deadlines.count_of(deadline) == owed.count_of(deadline)
  }

  claim keeps_ties(result.deadlines, owed, (a, b) => a.due.day_number() < b.due.day_number())

  claim result.has_no_filings()
  claim result.is_up_to_date()

  deadlines = owed.sorted_by(deadline => deadline.due.day_number())
  has_opens = deadlines.any(deadline => deadline.opens is not none)
  has_vacated = deadlines.any(deadline => deadline.vacated_on() is not none)
  var case = Case { number, zone, deadlines, has_opens, has_vacated }
  case.advance()  // The first ones may have been vacated.
  case
}

pub fn Case.next_deadline(self) -> read Deadline? { @deadlines.get(@next) }

// The next deadline is the earliest unmet one: it's unmet, and none before it is.
pub spec fn Case.is_up_to_date(self) -> Bool {
  @next == @deadlines.size or @deadlines[@next].is_unmet(@zone)
}

// Moves the case on to its earliest unmet deadline.
pub fn Case.advance(edit self) {
  claim @number == old @number and @deadlines == old @deadlines and @zone == old @zone
  claim @is_up_to_date()

  // No unmet deadline is due before the next one.
  claim every deadline in @deadlines {
    if deadline.is_unmet(@zone) {
      @next < @deadlines.size and @deadlines[@next].due <= deadline.due
    }
  }

  while @next < @deadlines.size and not @deadlines[@next].is_unmet(@zone) { @next += 1 }
}

// A filing belongs to those of the deadlines that are open to it which opened last.
pub spec fn Case.belongs_to(self, deadline: Deadline, document: Str, filed_at: Moment) -> Bool {
  deadline.is_open_to(@zone, document, filed_at) and every other in @deadlines {
    not other.is_open_to(@zone, document, filed_at) or other.first_day() <= deadline.first_day()
  }
}

// The harm to rule out: a filing answers a deadline before the court's clock shows its first day,
// or once it shows the first day of a later one.
pub proof fn no_filing_answers_out_of_turn(case: Case, deadline: Deadline, other: Deadline) {
  require case.deadlines.has(deadline), case.deadlines.has(other)

  claim if deadline.filed_at is some(filed_at) and deadline.opens is some(opens) {
    case.zone.clock_since(opens, filed_at) >= 0
  }

  claim if deadline.filed_at is some(filed_at)
      and other.is_for(deadline.document)
      and other.opens is some(theirs)
      and case.zone.clock_since(theirs, filed_at) >= 0 {
    deadline.opens is some(ours) and theirs <= ours
  }
}

// The first day of the deadlines that a filing belongs to, if there are any.
fn Case.opening_for(self, document: Str, filed_at: Moment) -> Int {
  claim every deadline in @deadlines {
    @belongs_to(deadline, document, filed_at)
      == (deadline.is_for(document) and deadline.first_day() == result)
  }

  var latest = before_any_date
  if not @has_opens { return latest }
  day = @zone.day_at(filed_at)
  for at, deadline in @deadlines {
    invariant before_any_date <= latest <= day
    invariant every i in 0..at {
      not @deadlines[i].is_open_to(@zone, document, filed_at) or @deadlines[i].first_day() <= latest
    }

    invariant latest == before_any_date or any i in 0..at {
      @deadlines[i].is_for(document) and @deadlines[i].first_day() == latest
    }

    if deadline.is_for(document) and latest < deadline.first_day() <= day {
      latest = deadline.first_day()
    }
  }

  latest
}

// Whether the filing belongs to a vacated deadline that has none.
pub fn Case.has_vacated_place_for(self, document: Str, filed_at: Moment) -> Bool {
  claim result == any deadline in @deadlines {
    @belongs_to(deadline, document, filed_at)
      and deadline.vacated_on() is not none
      and deadline.filed_at is none
  }

  if not @has_vacated { return false }
  opening = @opening_for(document, filed_at)
  @deadlines.any(deadline => {
    deadline.vacated_on() is not none
      and deadline.filed_at is none
      and deadline.is_for(document)
      and deadline.first_day() == opening
  })
}

// The terms in which the docket and the drafts speak of a case.

pub spec fn Case.has_no_filings(self) -> Bool {
  every deadline in @deadlines { deadline.filed_at is none }
}

// Every deadline that the filing belongs to has one that's no later, or was vacated before it.
pub spec fn Case.has_no_room_for(self, document: Str, filed_at: Moment) -> Bool {
  every deadline in @deadlines {
    not @belongs_to(deadline, document, filed_at) or deadline.has_no_room_for(@zone, filed_at)
  }
}

// How many deadlines this one filing has closed.
pub spec fn Case.uses_of(self, document_key: Str, filed_at: Moment) -> Int {
  @deadlines.count(
    deadline => names.key(deadline.document) == document_key and deadline.filed_at == filed_at
  )
}

// `later` is this case, with the same deadlines, and it still meets all that this one does.
pub spec fn Case.is_kept_by(self, later: Case) -> Bool {
  later.number == @number
    and later.zone == @zone
    and later.deadlines.size == @deadlines.size
    and every i, deadline in @deadlines {
      later.deadlines[i].has_the_terms_of(deadline)
        and (not deadline.is_met(@zone) or later.deadlines[i].is_met(@zone))
    }
}
