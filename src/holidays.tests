import ./fixtures { days_off }

fn skipped(listed: [Str], from: Str) -> Text? {
  date = try days_off(listed).skip(time.Date.parse(from) else panic("not a date"))
  "{date}"
}

test "holidays include both ends, and may overlap or come in any order" {
  listed = ["2028-01-03", "2027-12-24..2028-01-02", "2027-12-31", "2027-03-17..2027-03-17"]
  expect skipped(listed, "2027-03-17") == "2027-03-18"
  expect skipped(listed, "2027-12-23") == "2027-12-23"
  expect skipped(listed, each("2027-12-24", "2028-01-02", "2028-01-04")) == "2028-01-04"
}

expect skipped(["0000-01-01..9999-12-31"], "2027-01-01") is none

test "a date that doesn't exist, or a range that's backward or incomplete, is refused" {
  expect Holiday.read(each("", "2027-02-29", "2027-13-01", "2027-3-17", "17/03/2027")) is none
  expect Holiday.read(each("2027-03-17..2027-03-16", "2027-02-01..2027-02-30")) is none
  expect Holiday.read(each("2027-03-17..", "..2027-03-17", "2027-03-01..2027-03-02..2027-03-03"))
    is none
}
