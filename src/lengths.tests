test "a length is whole minutes" {
  expect Length.read("1d2h3m") == Length { minutes: 1563, is_in_days: true }
  expect Length.read(each("", "15", "90s", "-5m", "soon")) is none
}

test "24h is as long as 1d, but only it can be working time" {
  expect Length.read("24h")?.minutes == Length.read("1d")?.minutes
  expect Length.read("24h")?.in_working_time() == WorkingTime { minutes: 24 * 60 }
  expect Length.read("1d")?.in_working_time() is none
}
