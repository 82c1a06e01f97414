import ./samples { changing_zone, date, moment, new_york }

fn expect_day_ends(zone: Zone, due: Str, midnight: Str) {
  expect zone.is_timely(moment(midnight) - 1s, date(due))
  expect zone.is_timely(moment(midnight) - 1us, date(due))
  expect not zone.is_timely(moment(midnight), date(due))
}

test "a day ends at local midnight before, on and after each change of clocks" {
  expect_day_ends(new_york(), "2027-03-13", "2027-03-14T05:00:00Z")
  expect_day_ends(new_york(), "2027-03-14", "2027-03-15T04:00:00Z")
  expect_day_ends(new_york(), "2027-11-06", "2027-11-07T04:00:00Z")
  expect_day_ends(new_york(), "2027-11-07", "2027-11-08T05:00:00Z")
}

test "a day ends at local midnight east of UTC, and before 1970" {
  expect_day_ends(Zone(345, none), "2027-06-01", "2027-06-01T18:15:00Z")
  expect_day_ends(Zone(-300, none), "1969-07-20", "1969-07-21T05:00:00Z")
}

test "when clocks skip midnight, the day ends as they jump" {
  havana = changing_zone(-300, "2027-03-14T05:00:00Z", -240)
  expect_day_ends(havana, "2027-03-13", "2027-03-14T05:00:00Z")
}

test "when clocks go back from 24:00 to 23:00, the extra hour is timely" {
  santiago = changing_zone(-180, "2027-04-04T03:00:00Z", -240)
  expect_day_ends(santiago, "2027-04-03", "2027-04-04T04:00:00Z")
}

test "when clocks go back from 01:00 to 00:00, the first midnight ends the day" {
  havana = changing_zone(-240, "2027-11-07T05:00:00Z", -300)
  expect_day_ends(havana, "2027-11-06", "2027-11-07T04:00:00Z")
}

test "when clocks go back from 00:01 to 23:01, the day ends twice" {
  st_johns = changing_zone(-150, "2010-11-07T02:31:00Z", -210)
  expect_day_ends(st_johns, "2010-11-06", "2010-11-07T02:30:00Z")
  expect_day_ends(st_johns, "2010-11-06", "2010-11-07T03:30:00Z")
}

test "a zone lasts long enough for the days that end before its table does" {
  expect not new_york().ends_too_soon_for(date("2028-03-11"))
  expect new_york().ends_too_soon_for(date("2028-03-12"))
  expect not Zone(0, none).ends_too_soon_for(date("9999-12-31"))

  // The table ends at 24:00, and doesn't say whether the clocks then go back.
  expect Zone(-180, moment("2027-04-04T03:00:00Z")).ends_too_soon_for(date("2027-04-03"))
}

test "a zone ends too soon for a day that its next change of clocks could bring back" {
  // St. John's went back from 00:01 to 23:01, so a table that ends there would call 23:59:59 late.
  expect Zone(-150, moment("2010-11-07T02:31:00Z")).ends_too_soon_for(date("2010-11-06"))
  expect not Zone(-150, moment("2010-11-07T02:31:00Z")).ends_too_soon_for(date("2010-11-05"))

  // Havana goes back from 01:00, but only as far as 00:00.
  expect not Zone(-240, moment("2027-11-07T05:00:00Z")).ends_too_soon_for(date("2027-11-06"))
}

test "offsets have to come in order" {
  var zone = Zone(0, moment("2027-01-01T00:00:00Z"))
  expect not zone.extend(60, moment("2027-01-01T00:00:00Z"))
  expect zone.extend(60, none)
  expect not zone.extend(120, none)
}

test "a zone begins in time for the days that start when it does, or later" {
  midnight = moment("2026-10-30T04:00:00Z")
  expect not Zone(-240, none, from: midnight).begins_too_late_for(date("2026-10-30"))
  expect Zone(-240, none, from: midnight + 1us).begins_too_late_for(date("2026-10-30"))
  expect not Zone(-240, none).begins_too_late_for(date("0000-01-01"))
}

test "before a zone starts, its first offset gives the date" {
  // Havana's clocks showed 00:30 on the 7th, and then went back from 01:00 to 00:00.
  havana = Zone(-300, none, from: moment("2027-11-07T05:00:00Z"))
  expect not havana.begins_too_late_for(date("2027-11-07"))
  expect havana.day_at(moment("2027-11-07T04:30:00Z")) == date("2027-11-06").day_number()
}
