import ./fixtures { days_off }

fn day(date: Str) -> Int {
  (time.Date.parse(date) else panic("not a date")).day_number()
}

fn some_holidays() -> Holidays {
  days_off(["2028-01-03", "2027-12-24..2028-01-02", "2027-12-31", "2027-03-17..2027-03-17"])
}

test "holidays include both ends, and may overlap or come in any order" {
  (from, next) = each(
    ("2027-03-17", "2027-03-18"),
    ("2027-12-23", "2027-12-23"),
    ("2027-12-24", "2028-01-04"),
    ("2028-01-02", "2028-01-04"),
    ("2028-01-04", "2028-01-04"),
  )

  expect some_holidays().next_non_holiday(day(from)) == day(next)
  expect some_holidays().is_holiday(day(from)) == (from != next)
}

test "the next holiday may be today, and there's none after the last" {
  expect some_holidays().next_holiday(day("2027-03-18")) == day("2027-12-24")
  expect some_holidays().next_holiday(day("2027-12-31")) == day("2027-12-31")
  expect some_holidays().next_holiday(day("2028-01-04")) is none
}

test "holidays that never end run past the calendar's last day" {
  expect days_off(["0000-01-01..9999-12-31"]).next_non_holiday(day("2027-01-01"))
    == day("9999-12-31") + 1
}

test "a date that doesn't exist, or a range that's backward or incomplete, is refused" {
  expect Holiday.read(each("", "2027-02-29", "2027-13-01", "2027-3-17", "17/03/2027")) is none
  expect Holiday.read(each("2027-03-17..2027-03-16", "2027-02-01..2027-02-30")) is none
  expect Holiday.read(each("2027-03-17..", "..2027-03-17", "2027-03-01..2027-03-02..2027-03-03"))
    is none
}
