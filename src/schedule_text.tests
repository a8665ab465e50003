import ./fixtures { schedule }

test "days may wrap around the week, and hours may fill the day" {
  expect "{schedule("UTC", "Sat-mon, wed,sun", "09:00-17:00").days}" == "sat,sun,mon,wed"
  expect schedule("UTC", "mon-sun", "00:00-24:00").usual_weekly_minutes() == 7 * 24 * 60
}

test "mistyped hours are refused" {
  expect Hours.read(each("", "09:00", "9-17", "09:00-25:00", "24:00-08:00", "09:00:30-17:00"))
    is none
}

test "mistyped days are refused" {
  expect Days.read(each("", "mon-", "mon,,fri", "monday")) is none
}

expect TimeZone.read("Europe/Atlantis") is none
