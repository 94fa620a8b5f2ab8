fn day(number: Int) -> Date { Date.from_day_number(20_000 + number) }

fn pace_after(posted: [Int], today: Int) -> Int {
  var schedule = Schedule.new()
  schedule.record_success(day(today), posted.map(day))
  schedule.pace
}

test "the pace follows the gaps between posts" {
  expect pace_after([97, 98, 99, 100], 100) == 1
  expect pace_after([100, 79, 93, 86], 100) == 3
  expect pace_after([10, 40, 70, 100], 100) == 7
  expect pace_after([86, 86, 86, 93, 93, 93, 100, 100, 100], 100) == 3
}

test "only the last six posting days count" {
  expect pace_after([0, 20, 40, 60, 62, 66, 72, 80, 90], 90) == 3
  expect pace_after([0, 2, 4, 6, 16, 24, 30, 34, 36], 36) == 3
}

test "a blog that goes quiet is asked less, and more again when it's back" {
  expect pace_after([1, 2, 3], 15) == 3
  expect pace_after([1, 2, 3], 100) == 7
  expect pace_after([10, 40, 70, 97, 98, 99, 100], 100) == 1
}

test "an empty feed slows down too" {
  var schedule = Schedule.new()
  schedule.record_success(day(0), [])
  expect schedule.pace == 1
  schedule.record_success(day(20), [])
  expect schedule.pace == 5
}

test "posts that are dated in the future count as today's" {
  expect pace_after([99, 5000, 9000, 20_000], 100) == 1
}

test "a feed that keeps failing is asked ever less often, and recovers at once" {
  var schedule = Schedule.new(), asked = List<Int>()
  for today in 0..100 {
    if not schedule.is_due(day(today)) { continue }
    asked.push(today)
    schedule.record_failure(day(today), "down")
  }

  expect asked == [0, 2, 6, 14, 30, 60, 90]
  expect schedule.trouble == Trouble { since: day(0), reason: "down" }
  schedule.record_success(day(120), [day(119), day(120)])
  expect schedule.days_left(day(120)) == 1
}

test "failing again on the same day doesn't count twice" {
  var schedule = Schedule.new()
  for _ in 0..3 { schedule.record_failure(day(0), "down") }
  expect schedule.wait == 2
}

test "a run with the clock far ahead doesn't silence a feed" {
  var schedule = Schedule.new()
  schedule.record_success(day(9000), [day(9000)])
  expect schedule.is_due(day(1))
  for today in [1, 21] { schedule.record_success(day(today), []) }
  expect schedule.pace == 5  // Its silence counts from when the clock was put right.
}
