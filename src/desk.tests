import ./fixtures { example_json, february, small_json }

// Why a desk is refused once `from` has been replaced.
fn refusal(from: Str, to: Str, source: Str = example_json) -> Text {
  _ = parse(source.replace(from, to)) catch e { return e.message }
  "accepted"
}

test "the example is read" {
  desk = parse(example_json)
  expect desk.shifts.sum(shift => shift.people) == 14
  expect desk.priorities[0].promise()
    == Promise { first_reply: 60, next_reply: 240, resolution: 2880 }
  expect desk.priorities[2].promise().resolution is none
  expect desk.regions[1].schedule.value.usual_weekly_minutes() == 45 * 60
}

test "a wrong value is refused with its place" {
  expect refusal("Europe/Dublin", "Dublin")
    == `"shifts[1].zone": must be a time zone, such as Europe/Dublin`
  expect refusal(`"people": 2`, `"people": 0`) == `"shifts[0].people": must be at least 1`
  expect refusal(`"12m"`, `"0m"`) == `"topics[0].reply_effort": must be at least a minute`
  expect refusal(`"percent": 20`, `"percent": 101`)
    == `"topics[1].escalation.percent": must be from 0 to 100`
  expect refusal(`"reopen_percent": 5`, `"reopen_percent": 100`).contains("must be below 100")
}

test "a misspelled field isn't ignored" {
  expect refusal("reopen_percent", "reopen_pct").ends_with("Did you mean reopen_percent?")
  expect refusal(`"people": 2`, `"people": 2, "lunch": "1h"`).contains("isn't allowed here")
}

test "names are distinct" {
  expect refusal(`"Pune"`, `"Dublin"`) == `"shifts" has "Dublin" twice`
  expect refusal(`"Asia"`, `"Europe"`) == `"regions" has "Europe" twice`
  expect refusal(`"low"`, `"urgent"`) == `"priorities" has "urgent" twice`
  expect refusal(`"skill": "billing"`, `"skill": "api"`) == `"topics" has "api" twice`
}

test "a name can be printed" {
  expect refusal("Pune", each("", " ", `a\nb`, `\u001b[2J`))
    == `"shifts[3].name": can't be blank or have control characters`
}

test "no list is empty" {
  list = each("shifts", "regions", "priorities", "topics")
  (_, some(rest)) = example_json.cut_text("\"{list}\": [") else panic("the example has that list")
  (items, _) = rest.cut_text("\n  ]")
  expect refusal(items, "") == "\"{list}\" can't be empty"
}

test "a field that's left out has its default" {
  desk = parse(small_json)
  expect desk.reopens_after.minutes == 16 * 60
  expect desk.priorities[0].share == 1 and desk.topics[0].share == 1
  expect desk.topics[0].reopen_percent == 0.0 and desk.topics[0].escalation is none
}

test "a topic that's never escalated needs no engineers" {
  unstaffed = example_json.replace(`["api", "database"]`, `["api"]`)
  expect parse(unstaffed.replace(`"percent": 30`, `"percent": 0`)) succeeds
}

test "every ticket has someone who can take it" {
  expect refusal(`"billing", "api", "database"`, `"billing", "api"`)
    == `no desk shift has the skill "database"`
  expect refusal(`["api", "database"]`, `["api"]`)
    == `"database" is escalated, but no engineers have that skill`
  expect refusal(`["api", "database"]`, `["apl", "database"]`)
    == `no topic needs the skill "apl" of shift "Seattle"`
}

test "a damaged file is read or refused, without a panic" (position: u16, new_byte: u8?) {
  var source = copy example_json.bytes
  index = Int(position) % source.size
  if new_byte is some(byte) { source[index] = byte } else { source.truncate(index) }
  _ = parse(source) catch e { expect not e.message.is_empty() }
}

test "a wrong holiday is refused with its place" {
  holiday = each("2027-02-29", "2027-02-12..2027-02-08")
  (name, place) = each((`"Pune"`, "shifts[3]"), (`"Asia"`, "regions[0]"))
  expect refusal(name, "{name}, \"holidays\": [\"2027-01-01\", \"{holiday}\"]")
    .starts_with("\"{place}.holidays[1]\": must be a date")
}

test "a clock is always or business" {
  expect refusal(`"resolution": "5d"`, `"clock": ` + each(`"always"`, `"business"`)) == "accepted"
  expect refusal(
    `"share": 60`,
    `"clock": ` + each(`"Business"`, `"office"`, `""`, "1", "null", `{"business": null}`),
  ).starts_with(`"priorities[1].clock"`)
}

test "a region's own business hours inherit nothing, and have to be complete" {
  own = `"business_hours": {"zone": "UTC", "days": "sat", "hours": "10:00-11:00"}`
  fields = `"Europe", "holidays": ["2027-02-06"], ` + own
  expect parse(small_json.replace(`"Europe"`, fields)).regions[0]
      .promised_hours()
      .minutes_in(february())
    == 4 * 60

  missing = each(`"zone": "UTC", `, `"days": "sat", `, `, "hours": "10:00-11:00"`)
  expect refusal(`"Europe"`, fields.replace(missing, "")).starts_with(`"regions[1].business_hours`)
}

// Why the small desk is refused with this clock, and this length for each promise in turn.
fn promising(length: Str, clock: Str) -> Text {
  (field, usual) = each(("first_reply", "1h"), ("next_reply", "4h"), ("resolution", "12h"))
  changed = "\"{field}\": \"{length}\", \"clock\": \"{clock}\""
  refusal("\"{field}\": \"{usual}\"", changed, small_json)
}

test "a business promise can't be in days, however they're written" {
  length = each("1d4h", "0d4h", "0.5d", "2 days", "1w", "1 week", "1y", "P1DT4H", "P1W")
  expect promising(length, "always") == "accepted"
  expect promising(length, "business")
    .starts_with(`write the business promises of priority "normal"`)
}

test "a business promise may be more hours than a day has" {
  expect promising(each("24h", "1000h30m", "9999h", "4 hours", "120 seconds", "PT48H"), "business")
    == "accepted"
}

fn covering(shift: Str, cover: Str) -> Text {
  refusal("\"{shift}\"", "\"{shift}\", \"cover\": \"{cover}\"")
}

test "a cover is another shift in the same team, whatever its skills" {
  expect covering("Dublin", "Sydney") == "accepted"
  expect covering("Pune", "Seattle") == "accepted"
  expect covering("Dublin", "Dublin")
    == `the "cover" of shift "Dublin" is "Dublin", but a shift can't cover for itself`
  expect covering("Dublin", "Pune")
    == `the "cover" of shift "Dublin" is "Pune", but that shift is in the other team`
  expect covering("Pune", "Dublin")
    == `the "cover" of shift "Pune" is "Dublin", but that shift is in the other team`
}

test "a cover that names no shift is refused with the shift that has it" {
  name = each("Sidney", "sydney", "Asia", "", " ")
  expect covering("Dublin", name)
    == "the \"cover\" of shift \"Dublin\" is \"{name}\", but no shift has that name"
}

// Every field of the example that holds a length, whatever its name, with its value.
fn lengths_in_example() -> List<(Text, Text)> {
  pieces = example_json.split('"').list()
  var found = List<(Text, Text)>()
  for at in 2..pieces.size {
    if pieces[at - 1] == ": " and Length.read(pieces[at]) is not none {
      found.push((pieces[at - 2], pieces[at]))
    }
  }

  found
}

test "only a promise in real time may be in days, weeks or years" {
  (field, usual) = each(lengths_in_example())
  (length, is_in_days) = each(
    ("1d", true),
    ("0d16h", true),
    ("1 week", true),
    ("1y", true),
    ("P1DT4H", true),
    ("24h", false),
    ("PT48H", false),
  )

  answer = refusal("\"{field}\": \"{usual}\"", "\"{field}\": \"{length}\"")
  if is_in_days and field is not ("first_reply" | "next_reply" | "resolution") {
    expect answer.contains("{field}\": must be in hours and minutes")
  } else {
    expect answer == "accepted"
  }
}

test "no days at all is refused as days in working time, and as too short in a promise" {
  expect refusal(`"12m"`, `"0d"`).contains("must be in hours and minutes")
  expect refusal(`"2d"`, `"0d"`).ends_with("must be at least a minute")
}
