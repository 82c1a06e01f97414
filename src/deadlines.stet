// One deadline: which filings it can take, and its status.
import time { Date }
import ./names
import ./zones { Zone }

// What the court's orders have done for a deadline, apart from moving it.
pub data Relief {
  accepted_on: Date? = none,  // The court excuses a late filing that was made by this day.
  vacated_on: Date? = none,   // It's no longer owed, and takes no filing from after this day.
} where accepted_on is not none or vacated_on is not none  // A deadline with neither has no Relief.

// A filing closes a deadline. It also meets the deadline if it's timely.
pub data Deadline {
  document: Text,
  due: Date,
  opens: Date? = none,
  relief: Frozen<Relief>? = none,  // A pointer, since few have any, and receipts scan them all.
  filed_at: Moment? = none,
}

pub fn Deadline.accepted_on(self) -> Date? { @relief?.accepted_on }

pub fn Deadline.vacated_on(self) -> Date? { @relief?.vacated_on }

pub fn Deadline.is_for(self, document: Str) -> Bool { names.are_same(@document, document) }

pub const before_any_date = Int.min_value()

// The first day on which a filing counts, in days since 1970.
pub fn Deadline.first_day(self) -> Int {
  if @opens is some(date) { date.day_number() } else { before_any_date }
}

// The deadline is for the document, and is open on the filing's date by the court's clock.
pub fn Deadline.is_open_to(self, zone: Zone, document: Str, filed_at: Moment) -> Bool {
  @is_for(document) and @first_day() <= zone.day_at(filed_at)
}

pub fn Deadline.was_vacated_before(self, zone: Zone, filed_at: Moment) -> Bool {
  // A vacated deadline keeps its turn until the court's clock reaches 24:00 on the order's day.
  claim result
    == (@relief is some(relief)
      and relief.vacated_on is some(day)
      and zone.clock_since(day, filed_at) >= 24 * 3600 * 1_000_000)

  @vacated_on() is some(day) and not zone.is_timely(filed_at, day)
}

pub fn Deadline.is_met(self, zone: Zone) -> Bool {
  @filed_at is some(moment) and zone.is_timely(moment, @due)
}

fn Deadline.is_excused(self, zone: Zone) -> Bool {
  // An order excuses a filing until the court's clock reaches 24:00 on the order's day.
  claim result
    == (@filed_at is some(moment)
      and @relief is some(relief)
      and relief.accepted_on is some(day)
      and zone.clock_since(day, moment) < 24 * 3600 * 1_000_000)

  @filed_at is some(moment) and @accepted_on() is some(day) and zone.is_timely(moment, day)
}

pub fn Deadline.is_unmet(self, zone: Zone) -> Bool {
  not @is_met(zone) and not @is_excused(zone) and @vacated_on() is none
}

pub type Status = met | missed | pending | accepted | vacated

pub fn Deadline.status(self, zone: Zone, now: Moment) -> Status {
  claim (result == :met) == @is_met(zone)
  claim (result == :accepted) == (not @is_met(zone) and @is_excused(zone))
  claim (result == :vacated)
    == (not @is_met(zone) and not @is_excused(zone) and @vacated_on() is not none)
  claim (result is :missed | :pending) == @is_unmet(zone)

  // A deadline is pending only while it's owed, nothing is filed, and a filing would be timely.
  claim (result == :pending)
    == (@vacated_on() is none and @filed_at is none and zone.is_timely(now, @due))

  if @is_met(zone) { return :met }
  if @is_excused(zone) { return :accepted }
  if @vacated_on() is not none { return :vacated }
  if @filed_at is none and zone.is_timely(now, @due) { :pending } else { :missed }
}

// They're the same deadline, whatever has been filed for each.
pub spec fn Deadline.has_the_terms_of(self, other: Deadline) -> Bool {
  @document == other.document
    and @due == other.due
    and @opens == other.opens
    and @relief == other.relief
}

// They're for one document and open together, so the same filings belong to both.
pub spec fn Deadline.shares_filings_with(self, other: Deadline) -> Bool {
  @is_for(other.document) and @first_day() == other.first_day()
}

// The deadline has a filing, from an earlier local date than `moment`, or else no later that day.
pub spec fn Deadline.was_closed_by(self, zone: Zone, moment: Moment) -> Bool {
  @filed_at is some(filed_at)
    and (zone.day_at(filed_at) < zone.day_at(moment)
      or zone.day_at(filed_at) == zone.day_at(moment) and filed_at <= moment)
}

pub spec fn Deadline.has_no_room_for(self, zone: Zone, moment: Moment) -> Bool {
  @was_closed_by(zone, moment) or @was_vacated_before(zone, moment)
}
