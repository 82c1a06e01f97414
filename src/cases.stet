// One case: its deadlines, the filings that answer them, and which deadline is next.
import time { Date }
import ./names
import ./zones { Zone }

// What the court's orders have done for a deadline, apart from moving it.
pub data Relief {
  accepted_on: Date? = none,  // The court excuses a late filing that was made by this day.
  vacated_on: Date? = none,   // It's no longer owed, and takes no filing from after this day.
}

// A filing closes a deadline. It also meets the deadline if it's timely.
pub data Deadline {
  document: Text,
  due: Date,
  opens: Date? = none,
  relief: Frozen<Relief>? = none,  // A pointer, since few have any, and receipts scan them all.
  filed_at: Moment? = none,
}

pub fn Deadline.accepted_on(self) -> Date? { @relief?.accepted_on }

pub fn Deadline.vacated_on(self) -> Date? { @relief?.vacated_on }

pub fn Deadline.is_for(self, document: Str) -> Bool { names.are_same(@document, document) }

const before_any_date = Int.min_value()

// The first day on which a filing counts, in days since 1970.
pub fn Deadline.first_day(self) -> Int {
  if @opens is some(date) { date.day_number() } else { before_any_date }
}

pub fn Deadline.is_met(self, zone: Zone) -> Bool {
  @filed_at is some(moment) and zone.is_timely(moment, @due)
}

fn Deadline.is_excused(self, zone: Zone) -> Bool {
  // An order excuses a filing until the court's clock reaches 24:00 on the order's day.
  claim result
    == (@filed_at is some(moment)
      and @relief is some(relief)
      and relief.accepted_on is some(day)
      and zone.clock_since(day, moment) < 24 * 3600 * 1_000_000)

  @filed_at is some(moment) and @accepted_on() is some(day) and zone.is_timely(moment, day)
}

pub fn Deadline.is_unmet(self, zone: Zone) -> Bool {
  not @is_met(zone) and not @is_excused(zone) and @vacated_on() is none
}

pub fn Deadline.was_vacated_before(self, zone: Zone, filed_at: Moment) -> Bool {
  // A vacated deadline keeps its turn until the court's clock reaches 24:00 on the order's day.
  claim result
    == (@relief is some(relief)
      and relief.vacated_on is some(day)
      and zone.clock_since(day, filed_at) >= 24 * 3600 * 1_000_000)

  @vacated_on() is some(day) and not zone.is_timely(filed_at, day)
}

// They're the same deadline, whatever has been filed for each.
pub spec fn Deadline.has_the_terms_of(self, other: Deadline) -> Bool {
  @document == other.document
    and @due == other.due
    and @opens == other.opens
    and @relief == other.relief
}

pub type Status = met | missed | pending | accepted | vacated

pub fn Deadline.status(self, zone: Zone, now: Moment) -> Status {
  claim (result == :met) == @is_met(zone)
  claim (result == :accepted) == (not @is_met(zone) and @is_excused(zone))
  claim (result == :vacated)
    == (not @is_met(zone) and not @is_excused(zone) and @vacated_on() is not none)
  claim (result is :missed | :pending) == @is_unmet(zone)

  // A deadline is pending only while it's owed, nothing is filed, and a filing would be timely.
  claim (result == :pending)
    == (@vacated_on() is none and @filed_at is none and zone.is_timely(now, @due))

  if @is_met(zone) { return :met }
  if @is_excused(zone) { return :accepted }
  if @vacated_on() is not none { return :vacated }
  if @filed_at is none and zone.is_timely(now, @due) { :pending } else { :missed }
}

pub type Case {
  pub readonly number: Text,  // As the docket spells it.
  pub readonly zone: Frozen<Zone>,
  pub readonly deadlines: List<Deadline>,
  pub readonly next: Size = 0,  // A position in `deadlines`, or its size if none is unmet.
  has_opens: Bool,  // If not, a filing needn't search for the deadlines that opened last.
  has_vacated: Bool,  // If not, a filing that's left over needn't search for a vacated one.
}
  claim @has_opens == @deadlines.any(deadline => deadline.opens is not none)
  claim @has_vacated == @deadlines.any(deadline => deadline.vacated_on() is not none)
  claim @next <= @deadlines.size
  claim every i in 0..@deadlines.size {
    every j in i..@deadlines.size {
      @deadlines[i].due.day_number() <= @deadlines[j].due.day_number()
    }
  }
  // A case never moves past an unmet deadline.
  claim every i in 0..@next { not @deadlines[i].is_unmet(@zone) }
  claim in_filing_order(@zone, @deadlines)
  // A filing only ever answers a deadline that it belongs to.
  claim every deadline in @deadlines {
    if deadline.filed_at is some(moment) { @belongs_to(deadline, deadline.document, moment) }
  }
  // A vacated deadline has no filing from after the order's day.
  claim every deadline in @deadlines {
    if deadline.filed_at is some(moment) { not deadline.was_vacated_before(@zone, moment) }
  }

// The deadline is for the document, and is open on the filing's date by the court's clock.
pub fn Deadline.is_open_to(self, zone: Zone, document: Str, filed_at: Moment) -> Bool {
  @is_for(document) and @first_day() <= zone.day_at(filed_at)
}

// A filing belongs to those of the deadlines that are open to it which opened last.
pub spec fn Case.belongs_to(self, deadline: Deadline, document: Str, filed_at: Moment) -> Bool {
  deadline.is_open_to(@zone, document, filed_at) and every other in @deadlines {
    not other.is_open_to(@zone, document, filed_at) or other.first_day() <= deadline.first_day()
  }
}

// The harm to rule out: a filing answers a deadline before the court's clock shows its first day,
// or once it shows the first day of a later one.
pub proof fn no_filing_answers_out_of_turn(case: Case, deadline: Deadline, other: Deadline) {
  require case.deadlines.has(deadline), case.deadlines.has(other)

  claim if deadline.filed_at is some(filed_at) and deadline.opens is some(opens) {
    case.zone.clock_since(opens, filed_at) >= 0
  }

  claim if deadline.filed_at is some(filed_at)
      and other.is_for(deadline.document)
      and other.opens is some(theirs)
      and case.zone.clock_since(theirs, filed_at) >= 0 {
    deadline.opens is some(ours) and theirs <= ours
  }
}

// They're for one document and open together, so the same filings belong to both.
spec fn Deadline.shares_filings_with(self, other: Deadline) -> Bool {
  @is_for(other.document) and @first_day() == other.first_day()
}

// Of deadlines that share filings, the first one due gets the first that it can take, and so on.
spec fn in_filing_order(zone: Zone, deadlines: [Deadline]) -> Bool {
  every j in 0..deadlines.size {
    every i in 0..j {
      if deadlines[i].shares_filings_with(deadlines[j]) and deadlines[j].filed_at is some(later) {
        deadlines[i].has_no_room_for(zone, later)
      }
    }
  }
}

pub spec fn Case.has_no_filings(self) -> Bool {
  every deadline in @deadlines { deadline.filed_at is none }
}

// `owed` may be in any order.
pub fn Case.new(take number: Text, take zone: Frozen<Zone>, owed: [Deadline]) -> Case {
  proved require every deadline in owed { deadline.filed_at is none }

  claim result.number == old number and result.zone == old zone
  claim result.deadlines.size == owed.size

  // The deadlines are exactly those owed, and those of one day keep their order.
  claim every deadline: Deadline {
    result.deadlines.count_of(deadline) == owed.count_of(deadline)
  }

  claim keeps_ties(result.deadlines, owed, (a, b) => a.due.day_number() < b.due.day_number())

  claim result.has_no_filings()
  claim result.is_up_to_date()

  deadlines = owed.sorted_by(deadline => deadline.due.day_number())
  has_opens = deadlines.any(deadline => deadline.opens is not none)
  has_vacated = deadlines.any(deadline => deadline.vacated_on() is not none)
  var case = Case { number, zone, deadlines, has_opens, has_vacated }
  case.advance()  // The first ones may have been vacated.
  case
}

// The first day of the deadlines that a filing belongs to, if there are any.
fn Case.opening_for(self, document: Str, filed_at: Moment) -> Int {
  claim every deadline in @deadlines {
    @belongs_to(deadline, document, filed_at)
      == (deadline.is_for(document) and deadline.first_day() == result)
  }

  var latest = before_any_date
  if not @has_opens { return latest }
  day = @zone.day_at(filed_at)
  for at, deadline in @deadlines {
    invariant before_any_date <= latest <= day
    invariant every i in 0..at {
      not @deadlines[i].is_open_to(@zone, document, filed_at) or @deadlines[i].first_day() <= latest
    }

    invariant latest == before_any_date or any i in 0..at {
      @deadlines[i].is_for(document) and @deadlines[i].first_day() == latest
    }

    if deadline.is_for(document) and latest < deadline.first_day() <= day {
      latest = deadline.first_day()
    }
  }

  latest
}

// Whether the filing belongs to a vacated deadline that has none.
pub fn Case.has_vacated_place_for(self, document: Str, filed_at: Moment) -> Bool {
  claim result == any deadline in @deadlines {
    @belongs_to(deadline, document, filed_at)
      and deadline.vacated_on() is not none
      and deadline.filed_at is none
  }

  if not @has_vacated { return false }
  opening = @opening_for(document, filed_at)
  @deadlines.any(deadline => {
    deadline.vacated_on() is not none
      and deadline.filed_at is none
      and deadline.is_for(document)
      and deadline.first_day() == opening
  })
}

// Filings are ordered by local date first, since clocks that go back across midnight can make a
// later filing timely where an earlier one isn't.
fn comes_before(zone: Zone, a: Moment, b: Moment) -> Bool {
  (zone.day_at(a), a) < (zone.day_at(b), b)
}

// The deadline has a filing, from an earlier local date than `moment`, or else no later that day.
pub spec fn Deadline.was_closed_by(self, zone: Zone, moment: Moment) -> Bool {
  @filed_at is some(filed_at)
    and (zone.day_at(filed_at) < zone.day_at(moment)
      or zone.day_at(filed_at) == zone.day_at(moment) and filed_at <= moment)
}

pub spec fn Deadline.has_no_room_for(self, zone: Zone, moment: Moment) -> Bool {
  @was_closed_by(zone, moment) or @was_vacated_before(zone, moment)
}

// Every deadline that the filing belongs to has one that's no later, or was vacated before it.
pub spec fn Case.has_no_room_for(self, document: Str, filed_at: Moment) -> Bool {
  every deadline in @deadlines {
    not @belongs_to(deadline, document, filed_at) or deadline.has_no_room_for(@zone, filed_at)
  }
}

// How many deadlines this one filing has closed.
pub spec fn Case.uses_of(self, document_key: Str, filed_at: Moment) -> Int {
  @deadlines.count(
    deadline => names.key(deadline.document) == document_key and deadline.filed_at == filed_at
  )
}

// What one filing may do to one deadline.
spec fn is_fair_change(
  zone: Zone,
  before: Deadline,
  after: Deadline,
  document: Str,
  filed_at: Moment,
) -> Bool {
  after.has_the_terms_of(before)
    // It doesn't touch another document's deadline,
    and (before.is_for(document) or after.filed_at == before.filed_at)
    // or undo one that was met,
    and (not before.is_met(zone) or after.is_met(zone))
    // or trade a filing for a later one,
    and (if before.filed_at is some(moment) { after.was_closed_by(zone, moment) } else { true })
    // or meet one that it's late for.
    and (zone.is_timely(filed_at, before.due) or after.is_met(zone) == before.is_met(zone))
}

// The filing belongs to the deadline at `at`, which is still owed, and all the earlier ones that
// share it are met, or were vacated before it.
spec fn Case.has_its_turn(self, at: Int, document: Str, filed_at: Moment) -> Bool {
  0 <= at < @deadlines.size
    and @belongs_to(@deadlines[at], document, filed_at)
    and @deadlines[at].vacated_on() is none
    and every i in 0..at {
      not @deadlines[i].shares_filings_with(@deadlines[at])
        or @deadlines[i].is_met(@zone)
        or @deadlines[i].was_vacated_before(@zone, filed_at)
    }
}

// The filing belongs to the deadline at `at`, which has none. If that's vacated, it wasn't before
// this filing, or before one that this could push on to it.
spec fn Case.is_waiting(self, at: Int, document: Str, filed_at: Moment) -> Bool {
  0 <= at < @deadlines.size
    and @belongs_to(@deadlines[at], document, filed_at)
    and @deadlines[at].filed_at is none
    and not @deadlines[at].was_vacated_before(@zone, filed_at)
    and every i in 0..at {
      if @deadlines[i].shares_filings_with(@deadlines[at])
          and @deadlines[i].filed_at is some(held) {
        not @deadlines[at].was_vacated_before(@zone, held)
      }
    }
}

// Gives a filing to the deadlines that it belongs to, so that the first filing answers the first
// one due, the second the second, and so on. Feeds deliver filings in any order, so one may take a
// later filing's place, and push that on to the next deadline. A filing passes over a deadline that
// was vacated before it. Returns the filing that's left with no deadline, if there is one.
//
// This leaves `next` alone, so follow it with `advance` before anyone else reads the case.
pub fn Case.mark(edit self, document: Str, filed_at: Moment) -> Moment? {
  claim @number == old @number and @next == old @next and @zone == old @zone
  claim @deadlines.size == old @deadlines.size
  claim every i in 0..@deadlines.size {
    is_fair_change(@zone, (old @deadlines)[i], @deadlines[i], document, filed_at)
  }

  // One deadline is closed if any that the filing belongs to is waiting, and otherwise none is.
  claim (result is none)
    == any i in 0..@deadlines.size { (old self).is_waiting(i, document, filed_at) }

  // No filing is lost, made up or used twice, and only one that has no place is left over.
  claim every other: Text {
    every moment: Moment {
      @uses_of(other, moment) + Int(other == names.key(document) and result == moment)
        == (old self).uses_of(other, moment)
          + Int(other == names.key(document) and filed_at == moment)
    }
  }

  claim if result is some(left_over) { @has_no_room_for(document, left_over) }
  claim every other: Text {
    every moment: Moment {
      not (old self).has_no_room_for(other, moment) or @has_no_room_for(other, moment)
    }
  }

  // A timely filing meets its deadline, unless an earlier one that shares it is still unmet.
  claim every i in 0..@deadlines.size {
    if (old self).has_its_turn(i, document, filed_at)
        and @zone.is_timely(filed_at, @deadlines[i].due) {
      @deadlines[i].is_met(@zone)
    }
  }

  opening = @opening_for(document, filed_at)
  var unplaced = filed_at
  for at, edit deadline in @deadlines {
    invariant @zone.day_at(filed_at) <= @zone.day_at(unplaced)
    invariant every i in at..@deadlines.size { @deadlines[i] == (old @deadlines)[i] }
    invariant every i in 0..at {
      is_fair_change(@zone, (old @deadlines)[i], @deadlines[i], document, filed_at)
    }

    // A filing that's pushed on belongs to the same deadlines as the one that took its place.
    invariant every each in old @deadlines {
      (old self).belongs_to(each, document, unplaced)
        == (each.is_for(document) and each.first_day() == opening)
    }

    invariant every i in 0..@deadlines.size {
      if @deadlines[i].filed_at is some(moment) {
        (old self).belongs_to((old @deadlines)[i], @deadlines[i].document, moment)
      }
    }

    invariant every i in 0..at {
      if (old @deadlines)[i].is_for(document)
          and (old @deadlines)[i].first_day() == opening
          and (old @deadlines)[i].filed_at is some(held) {
        @zone.day_at(held) <= @zone.day_at(unplaced)
      }
    }

    // A filing that's pushed on is never too late for a deadline that was waiting.
    invariant every i in 0..@deadlines.size {
      if (old self).is_waiting(i, document, filed_at) {
        at <= i and not @deadlines[i].was_vacated_before(@zone, unplaced)
      }
    }

    invariant in_filing_order(@zone, @deadlines)
    invariant every i in 0..at {
      not @deadlines[i].is_for(document)
        or @deadlines[i].first_day() != opening
        or @deadlines[i].has_no_room_for(@zone, unplaced)
    }

    invariant every i in 0..@deadlines.size {
      if (old self).has_its_turn(i, document, filed_at)
          and @zone.is_timely(filed_at, @deadlines[i].due) {
        if i < at {
          @deadlines[i].is_met(@zone)
        } else {
          @zone.is_timely(unplaced, @deadlines[i].due)
        }
      }
    }

    if not deadline.is_for(document) or deadline.first_day() != opening { continue }
    holder = deadline.filed_at else {
      if deadline.was_vacated_before(@zone, unplaced) { continue }
      prove (old self).is_waiting(at, document, filed_at)
      deadline.filed_at = unplaced
      return none
    }

    if comes_before(@zone, unplaced, holder) {
      deadline.filed_at = unplaced
      unplaced = holder
    }
  }

  unplaced
}

// The next deadline is the earliest unmet one: it's unmet, and none before it is.
pub spec fn Case.is_up_to_date(self) -> Bool {
  @next == @deadlines.size or @deadlines[@next].is_unmet(@zone)
}

// `later` is this case, with the same deadlines, and it still meets all that this one does.
pub spec fn Case.is_kept_by(self, later: Case) -> Bool {
  later.number == @number
    and later.zone == @zone
    and later.deadlines.size == @deadlines.size
    and every i, deadline in @deadlines {
      later.deadlines[i].has_the_terms_of(deadline)
        and (not deadline.is_met(@zone) or later.deadlines[i].is_met(@zone))
    }
}

// Moves the case on to its earliest unmet deadline.
pub fn Case.advance(edit self) {
  claim @number == old @number and @deadlines == old @deadlines and @zone == old @zone
  claim @is_up_to_date()

  // No unmet deadline is due before the next one.
  claim every deadline in @deadlines {
    if deadline.is_unmet(@zone) {
      @next < @deadlines.size and @deadlines[@next].due <= deadline.due
    }
  }

  while @next < @deadlines.size and not @deadlines[@next].is_unmet(@zone) { @next += 1 }
}

pub fn Case.next_deadline(self) -> read Deadline? { @deadlines.get(@next) }
