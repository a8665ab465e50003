import ./fixtures { example_desk, script, small_desk }
import ./lengths { Length }
import ./simulation
import ./workload { Script }

test "a story shows each wait, handover and late reply in the customer's time" {
  study = Study(small_desk(), 1, 1)
  eventful = script("2027-02-01 07:50", [
    (:reply, 30),
    (:answer, 60),
    (:escalate, 20),
    (:investigate, 45),
    (:reply, 20),
    (:reopen, 90),
    (:reply, 10),
  ])

  ticket = simulation.play(study.desk, :follow_the_sun, study.period, [eventful])[0]
  expect render(study, ticket) == """
    From Europe, about api, with priority normal. Times are in Europe/Berlin.

    When              What happened                       Waited on     For  Promise clock
    Mon 01 Feb 08:50  The customer opens it
    Mon 01 Feb 08:50  East 1 picks it up
    Mon 01 Feb 09:00  East 1 goes off shift
    Mon 01 Feb 09:00  West 1 takes over, rereads for 10m
    Mon 01 Feb 09:30  West 1 replies                      desk          40m            40m
    Mon 01 Feb 10:30  The customer answers                customer       1h            40m
    Mon 01 Feb 10:30  West 1 picks it up
    Mon 01 Feb 10:50  West 1 escalates it                 desk          20m             1h
    Mon 01 Feb 17:00  Lab 1 picks it up, rereads for 15m
    Mon 01 Feb 18:00  Lab 1 reports back                  engineers  7h 10m         8h 10m
    Tue 02 Feb 01:00  East 1 takes over, rereads for 5m
    Tue 02 Feb 01:25  East 1 replies, 10h 55m late        desk       7h 25m        15h 35m
    Tue 02 Feb 09:30  The customer reopens it             customer    8h 5m        15h 35m
    Tue 02 Feb 09:30  West 1 takes over, rereads for 5m
    Tue 02 Feb 09:45  West 1 replies                      desk          15m        15h 50m

    Resolved in 1d 55m: 9h 5m with the customer, 8h 40m with the desk and 7h 10m with the engineers.
    Late replies: 1 of 3. The promise to resolve it in 12h was missed.

    """
}

test "a story has its own region's clock, and a promise met on the minute is kept" {
  var described = example_desk()
  described.priorities[1].resolution = Length { minutes: 4 * 60 }
  study = Study(described, 1, 1)
  slow = Script {
    ..script("2027-02-01 17:00", [(:reply, 4 * 60)]),
    region: 2,
    topic: 1,
    priority: 1,
  }

  ticket = simulation.play(study.desk, :one_owner, study.period, [slow])[0]
  expect render(study, ticket) == """
    From Americas, about api, with priority normal. Times are in America/New_York.

    When              What happened          Waited on  For  Promise clock
    Mon 01 Feb 12:00  The customer opens it
    Mon 01 Feb 12:00  Denver 1 picks it up
    Mon 01 Feb 16:00  Denver 1 replies       desk        4h             4h

    Resolved in 4h: 0m with the customer, 4h with the desk and 0m with the engineers.
    Late replies: 0 of 1. The promise to resolve it in 4h was kept.

    """
}

expect [0, 59, 60, 1441].map(length) == ["0m", "59m", "1h", "1d 1m"]
expect [0, 1440, 2366].map(minutes => length_on(:business, minutes)) == ["0m", "24h", "39h 26m"]
