import zone

fn when(text: Str) -> When {
  read(without_stops(Tokens(text)), 0)?.value else panic("no date or time")
}

expect when("12 March, 2000 words") == :date(Date { year: none, month: 3, day: 12 })
expect when("Jan") == when("January")
expect when("March 5 pages") == :date(Date { year: none, month: 3, day: none })

expect read(Tokens(each("3 may be", "sat", "31/02/2027", "3.2.1", "5:00", "13pm")), 0) is none

test "a date or a time is the same however it's written" {
  (original, plain) = each(
    ("twenty-first of March", "March the 21st"),
    ("Sept. 3rd, 2027", "3 September 2027"),
    ("Friday, the 12th of March 2027", "2027-03-12"),
    ("03/25/2027", "25.3.2027"),
    ("03/04/2027", "3-4-2027"),
    ("3-5 May 2027", "3 May 2027"),
    ("Thurs", "Thursday"),
    ("5 p.m.", "17:00"),
    ("12 noon", "12pm"),
    ("2-4pm", "14:00"),
    ("11 to 1pm", "11am"),
  )
  expect when(original) == when(plain)
}

test "dates and times that may differ don't match" {
  (original, plain) = each(
    ("12 March 2027", "12 March"),
    ("12 March 2027", "12 May 2027"),
    ("Monday 12 March 2027", "12 March 2027"),
    ("03/04/2027", "3 April 2027"),
    ("03/04/2027", "4 March 2027"),
    ("03/04/2027", "04/03/2027"),
    ("12am", "12pm"),
    ("midnight", "00:00"),
    ("midnight", "23:59"),
  )
  expect when(original) != when(plain)
}

type DaysSince1970 = Int where 0 <= it <= 2_900_000
type MinuteOfDay = Int where 0 <= it < 1440

test "a date reads back from each of the library's formats" (days: DaysSince1970) {
  day = time.date(Moment.epoch() + 24h * days)
  for pattern in ["%Y-%m-%d", "%-d %B %Y", "%b %-d, %Y", "%A %d %b %Y", "%a, %B %-d %Y"] {
    expect when(zone.format(pattern, day.start_of_day()))
      == :date(Date { year: day.year, month: day.month, day: day.day })
  }
}

test "a time reads back from either clock" (minute: MinuteOfDay) {
  for pattern in ["%H:%M", "%-I:%M %p", "%I.%M%p"] {
    expect when(zone.format(pattern, Moment.epoch() + 1m * minute)) == :minute_of_day(minute)
  }
}
