import ./invented { invented_league }

const evening = Moment.from_seconds(1_800_000_000)

test "the clock runs at each speed in turn, and loses no fraction of a second between them" {
  var clock = HouseClock()
  expect clock.read(evening) == 0 and not clock.has_begun()
  clock.set_speed(:real, evening)
  clock.set_speed(:fast, evening + 2500ms)
  clock.set_speed(:fastest, evening + 3550ms)
  clock.set_speed(:paused, evening + 4550ms)
  expect clock.read(evening + 1h) == 73 and clock.has_begun()
}

test "the clock stops at closing time, and doesn't run back past where it was set" {
  var clock = HouseClock()
  clock.set_speed(:fastest, evening)
  expect time_of_day(clock.read(evening + 9000h), invented_league) == "10:00"
  expect clock.read(evening - 1h) == 0
}

expect time_of_day(0, invented_league) == "6:20"
  and time_of_day(599, invented_league) == "6:29"
  and time_of_day(2700, invented_league) == "7:05"

expect exact_time_of_day(900, invented_league) == "6:35"
  and exact_time_of_day(905, invented_league) == "6:35:05"

expect stopwatch(0) == "0:00" and stopwatch(245) == "4:05" and stopwatch(3845) == "1:04:05"

test "the time of day goes by league time, through noon and midnight" {
  (time, expected) = each(
    (8 * 60, "7:50 8:00 11:30"),
    (12 * 60 + 5, "11:55 12:05 3:35"),
    (20 * 60 + 31, "8:21 8:31 12:01"),
    (22 * 60, "9:50 10:00 1:30"),
  )
  league = League { ..invented_league, time }
  expect [0, 600, closing_time].map(seconds => time_of_day(seconds, league)).join(" ") == expected
}
