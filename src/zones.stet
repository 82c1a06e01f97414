// A court's clock, and the rule that says whether a filing is timely by it.
import time { Date, Offset }

const micros_per_minute = 60_000_000
const micros_per_day = 86_400_000_000

type Change { at: Moment, offset: Offset }

// `start` is when the rule table starts describing the zone, or none if it doesn't say. `end` is
// when it stops, or none if its last offset is for good.
pub type Zone {
  pub readonly start: Moment?,
  first: Offset,
  changes: List<Change> = [],
  pub readonly end: Moment?,
}
  claim every i in 0..@changes.size {
    every j in i + 1..@changes.size { @changes[i].at < @changes[j].at }
  }
  claim if @end is some(end) {
    every change in @changes { change.at < end }
  }
  claim if @start is some(start) {
    not (@end is some(end) and end <= start) and every change in @changes { start < change.at }
  }

pub fn Zone.new(offset: Offset, until: Moment?, from: Moment? = none) -> Zone {
  proved require not (from is some(start) and until is some(end) and end <= start)

  claim result.start == from and result.end == until
  claim every moment: Moment { result.offset_at(moment) == offset }

  Zone { start: from, first: offset, end: until }
}

// Adds the offset that takes over when the last one ends. Returns false, and changes nothing, if
// the last one never ends or `until` isn't after its end.
pub fn Zone.extend(edit self, offset: Offset, until: Moment?) -> Bool {
  claim result == (old @end is some(start) and not (until is some(end) and end <= start))
  claim if result { @start == old @start and @end == until } else { self == old self }

  // The new offset holds from the very moment when the last one ends, and no earlier time changes.
  claim if result and old @end is some(start) {
    every moment: Moment {
      @offset_at(moment) == if moment < start { (old self).offset_at(moment) } else { offset }
    }
  }

  start = @end else return false
  if until is some(end) and end <= start { return false }
  @changes.push(Change { at: start, offset })
  @end = until
  true
}

pub fn Zone.offset_at(self, moment: Moment) -> Offset {
  // An offset holds from the very moment of its change until the next one.
  claim if @changes.all(change => moment < change.at) { result == @first }
  claim every i in 0..@changes.size {
    if @changes[i].at <= moment and (i + 1 == @changes.size or moment < @changes[i + 1].at) {
      result == @changes[i].offset
    }
  }

  passed = @changes.partition_point(change => change.at <= moment)
  if passed == 0 { @first } else { @changes[passed - 1].offset }
}

fn local_day(moment: Moment, offset_minutes: Int) -> Int {
  (moment.micros() + offset_minutes * micros_per_minute).floor_div(micros_per_day)
}

// The date on the court's clock, in days since 1970.
pub fn Zone.day_at(self, moment: Moment) -> Int { local_day(moment, @offset_at(moment)) }

// What the court's clock shows, in microseconds since it showed the start of `date`.
pub spec fn Zone.clock_since(self, date: Date, moment: Moment) -> Int {
  moment.micros() + @offset_at(moment) * 60 * 1_000_000 - date.start_of_day().micros()
}

pub fn Zone.is_timely(self, filed_at: Moment, due: Date) -> Bool {
  // A filing is timely until the court's clock reaches 24:00 on the due date.
  claim result == (@clock_since(due, filed_at) < 24 * 3600 * 1_000_000)

  @day_at(filed_at) <= due.day_number()
}

// The spec's own two examples, for every zone and every date.
pub proof fn midnight_decides(zone: Zone, filed_at: Moment, due: Date, next_day: Date) {
  require next_day.day_number() == due.day_number() + 1

  claim if zone.clock_since(due, filed_at) == (23 * 3600 + 59 * 60 + 59) * 1_000_000 {
    zone.is_timely(filed_at, due)
  }

  claim if zone.clock_since(next_day, filed_at) == 0 { not zone.is_timely(filed_at, due) }
}

// Whether 00:00 on `date`, at the first offset, is before the rule table starts. If so, the clocks
// may have been set differently on that day.
pub fn Zone.begins_too_late_for(self, date: Date) -> Bool {
  claim result == (@start is some(start) and @clock_since(date, start) > 0)

  start = @start else return false
  date.start_of_day().micros() - @first * micros_per_minute < start.micros()
}

// Whether the rule table ends before 01:00 on the day after `date`. If so, a change of clocks that
// it doesn't list could move that midnight, or go back across it.
pub fn Zone.ends_too_soon_for(self, date: Date) -> Bool {
  claim result == (@end is some(end) and @clock_since(date, end) < 25 * 3600 * 1_000_000)

  end = @end else return false
  local_day(end, @offset_at(end) - 60) <= date.day_number()
}

pub spec fn Zone.covers(self, date: Date) -> Bool {
  not @begins_too_late_for(date) and not @ends_too_soon_for(date)
}

// The end of the table can't change a verdict on a date that it reaches past. `whole` is any zone
// that agrees with `known` until that ends, and is never more than an hour behind it afterward.
pub proof fn the_rest_of_the_table_is_not_needed(
  known: Zone,
  whole: Zone,
  filed_at: Moment,
  due: Date,
) {
  require not known.ends_too_soon_for(due)
  require if known.end is some(end) and end <= filed_at {
    whole.offset_at(filed_at) >= known.offset_at(filed_at) - 60
  } else {
    whole.offset_at(filed_at) == known.offset_at(filed_at)
  }

  claim known.is_timely(filed_at, due) == whole.is_timely(filed_at, due)
}

// Nor can the start of the table, on a date that it begins in time for. `whole` is any zone that
// agrees with `known` once that starts, and is never more than a day ahead of it before then.
pub proof fn the_time_before_the_table_is_not_needed(
  known: Zone,
  whole: Zone,
  filed_at: Moment,
  date: Date,
) {
  require not known.begins_too_late_for(date)
  require if known.start is some(start) and filed_at < start {
    whole.offset_at(filed_at) <= known.offset_at(filed_at) + 24 * 60
  } else {
    whole.offset_at(filed_at) == known.offset_at(filed_at)
  }

  claim known.is_timely(filed_at, date) == whole.is_timely(filed_at, date)

  // A day that has begun by the table has really begun, so no deadline opens early.
  claim known.clock_since(date, filed_at) < 0 or whole.clock_since(date, filed_at) >= 0
}
