test "each recall on the due day earns a longer rest, up to a year" {
  var schedule = Schedule.new(100), rests = List<Int>()
  for _ in 0..12 {
    today = Day(schedule.due)
    schedule = schedule.after(:remembered, today)
    rests.push(schedule.due - today)
  }

  expect rests == [1, 2, 4, 7, 14, 30, 60, 120, 240, 365, 365, 365]
}

test "a missed item stays due, and then starts again from one day" {
  missed = Schedule { due: 90, streak: 6 }.after(:missed, 100)
  expect missed == Schedule { due: 100, streak: 0, was_missed: true }
  expect missed.after(:remembered, 100) == Schedule { due: 101, streak: 1 }
}

test "a late recall rests from the day that it's made" {
  expect Schedule { due: 10, streak: 2 }.after(:remembered, 100).due == 104
}

test "early practice changes nothing unless it's missed" {
  resting = Schedule { due: each(101, 5000), streak: 4 }
  expect resting.after(:remembered, 100) == resting
  expect resting.after(:missed, 100).due == 100
}
