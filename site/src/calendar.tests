import ./pairs

const week = Calendar.from_monday

expect week.moment(0) == "Mon 00:00" and week.moment(10_079) == "Sun 23:59"
expect week.tick(2880) == "Wed" and week.tick(2970) == "01:30"
expect week.describe(Span { from: 60, to: 1440 }) == "Mon 01:00 – 23:59"
expect week.describe(Span { from: 60, to: 1441 }) == "Mon 01:00 – Tue 00:00"
expect week.days(10_080).map(day => week.day(day.from)) == weekdays

test "a file's times have their dates, over the end of a month or a year" {
  (start, expected) = each(
    ("2027-01-31", "31 Jan 23:30 – 1 Feb 00:29"),
    ("2028-02-28", "28 Feb 23:30 – 29 Feb 00:29"),
    ("1969-12-31", "31 Dec 23:30 – 1 Jan 00:29"),
  )
  dates = Calendar.from(time.parse("{start}T23:30:00Z") else panic("that's a time"))
  expect dates.describe(Span { from: 0, to: 60 }) == expected
  expect dates.tick(29) == "23:59" and expected.ends_with("– {dates.tick(30)} 00:29")
  expect pairs.of_spans(dates.days(1471)) == [(0, 30), (30, 1470), (1470, 1471)]
}
