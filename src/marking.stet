// How a filing finds its deadline. The spec functions at the end are only for `mark`'s claims.
part of cases

// Gives a filing to the deadlines that it belongs to, so that the first filing answers the first
// one due, the second the second, and so on. Feeds deliver filings in any order, so one may take a
// later filing's place, and push that on to the next deadline. A filing passes over a deadline that
// was vacated before it. Returns the filing that's left with no deadline, if there is one.
//
// This leaves `next` alone, so follow it with `advance` before anyone else reads the case.
pub fn Case.mark(edit self, document: Str, filed_at: Moment) -> Moment? {
  claim @number == old @number and @next == old @next and @zone == old @zone
  claim @deadlines.size == old @deadlines.size
  claim every i in 0..@deadlines.size {
    is_fair_change(@zone, (old @deadlines)[i], @deadlines[i], document, filed_at)
  }

  // One deadline is closed if any that the filing belongs to is waiting, and otherwise none is.
  claim (result is none)
    == any i in 0..@deadlines.size { (old self).is_waiting(i, document, filed_at) }

  // No filing is lost, made up or used twice, and only one that has no place is left over.
  claim every key: NameKey {
    every moment: Moment {
      @uses_of(key, moment) + Int(key == names.key(document) and result == moment)
        == (old self).uses_of(key, moment) + Int(key == names.key(document) and filed_at == moment)
    }
  }

  claim if result is some(left_over) { @has_no_room_for(document, left_over) }
  claim every other: Text {
    every moment: Moment {
      not (old self).has_no_room_for(other, moment) or @has_no_room_for(other, moment)
    }
  }

  // A timely filing meets its deadline, unless an earlier one that shares it is still unmet.
  claim every i in 0..@deadlines.size {
    if (old self).has_its_turn(i, document, filed_at)
        and @zone.is_timely(filed_at, @deadlines[i].due) {
      @deadlines[i].is_met(@zone)
    }
  }

  opening = @opening_for(document, filed_at)
  var unplaced = filed_at
  for at, edit deadline in @deadlines {
    invariant @zone.day_at(filed_at) <= @zone.day_at(unplaced)
    invariant every i in at..@deadlines.size { @deadlines[i] == (old @deadlines)[i] }
    invariant every i in 0..at {
      is_fair_change(@zone, (old @deadlines)[i], @deadlines[i], document, filed_at)
    }

    // A filing that's pushed on belongs to the same deadlines as the one that took its place.
    invariant every each in old @deadlines {
      (old self).belongs_to(each, document, unplaced)
        == (each.is_for(document) and each.first_day() == opening)
    }

    invariant every i in 0..@deadlines.size {
      if @deadlines[i].filed_at is some(moment) {
        (old self).belongs_to((old @deadlines)[i], @deadlines[i].document, moment)
      }
    }

    invariant every i in 0..at {
      if (old @deadlines)[i].is_for(document)
          and (old @deadlines)[i].first_day() == opening
          and (old @deadlines)[i].filed_at is some(held) {
        @zone.day_at(held) <= @zone.day_at(unplaced)
      }
    }

    // A filing that's pushed on is never too late for a deadline that was waiting.
    invariant every i in 0..@deadlines.size {
      if (old self).is_waiting(i, document, filed_at) {
        at <= i and not @deadlines[i].was_vacated_before(@zone, unplaced)
      }
    }

    invariant in_filing_order(@zone, @deadlines)
    invariant every i in 0..at {
      not @deadlines[i].is_for(document)
        or @deadlines[i].first_day() != opening
        or @deadlines[i].has_no_room_for(@zone, unplaced)
    }

    invariant every i in 0..@deadlines.size {
      if (old self).has_its_turn(i, document, filed_at)
          and @zone.is_timely(filed_at, @deadlines[i].due) {
        if i < at {
          @deadlines[i].is_met(@zone)
        } else {
          @zone.is_timely(unplaced, @deadlines[i].due)
        }
      }
    }

    if not deadline.is_for(document) or deadline.first_day() != opening { continue }
    holder = deadline.filed_at else {
      if deadline.was_vacated_before(@zone, unplaced) { continue }
      prove (old self).is_waiting(at, document, filed_at)
      deadline.filed_at = unplaced
      return none
    }

    if comes_before(@zone, unplaced, holder) {
      deadline.filed_at = unplaced
      unplaced = holder
    }
  }

  unplaced
}

// Filings are ordered by local date first, since clocks that go back across midnight can make a
// later filing timely where an earlier one isn't.
fn comes_before(zone: Zone, a: Moment, b: Moment) -> Bool {
  (zone.day_at(a), a) < (zone.day_at(b), b)
}

// What one filing may do to one deadline.
spec fn is_fair_change(
  zone: Zone,
  before: Deadline,
  after: Deadline,
  document: Str,
  filed_at: Moment,
) -> Bool {
  after.has_the_terms_of(before)
    // It doesn't touch another document's deadline,
    and (before.is_for(document) or after.filed_at == before.filed_at)
    // or undo one that was met,
    and (not before.is_met(zone) or after.is_met(zone))
    // or trade a filing for a later one,
    and (if before.filed_at is some(moment) { after.was_closed_by(zone, moment) } else { true })
    // or meet one that it's late for.
    and (zone.is_timely(filed_at, before.due) or after.is_met(zone) == before.is_met(zone))
}

// The filing belongs to the deadline at `at`, which is still owed, and all the earlier ones that
// share it are met, or were vacated before it.
spec fn Case.has_its_turn(self, at: Int, document: Str, filed_at: Moment) -> Bool {
  0 <= at < @deadlines.size
    and @belongs_to(@deadlines[at], document, filed_at)
    and @deadlines[at].vacated_on() is none
    and every i in 0..at {
      not @deadlines[i].shares_filings_with(@deadlines[at])
        or @deadlines[i].is_met(@zone)
        or @deadlines[i].was_vacated_before(@zone, filed_at)
    }
}

// The filing belongs to the deadline at `at`, which has none. If that's vacated, it wasn't before
// this filing, or before one that this could push on to it.
spec fn Case.is_waiting(self, at: Int, document: Str, filed_at: Moment) -> Bool {
  0 <= at < @deadlines.size
    and @belongs_to(@deadlines[at], document, filed_at)
    and @deadlines[at].filed_at is none
    and not @deadlines[at].was_vacated_before(@zone, filed_at)
    and every i in 0..at {
      if @deadlines[i].shares_filings_with(@deadlines[at])
          and @deadlines[i].filed_at is some(held) {
        not @deadlines[at].was_vacated_before(@zone, held)
      }
    }
}
