// When an item comes back for review.
import time

// A date where the learner lives, as a count of days.
pub type Day = time.DayNumber

// How many days a recalled item rests, by the length of the streak before that recall.
const rest_days = [1, 2, 4, 7, 14, 30, 60, 120, 240, 365]
const longest_streak = 9

pub type Streak = Int where 0 <= it <= longest_streak
pub type Answer = remembered | missed

// `due` is counted as a Day is, but may lie past the last one.
pub data Schedule { due: Int, streak: Streak = 0, was_missed: Bool = false }

// An item that has just been placed can be tried at once.
pub fn Schedule.new(today: Day) -> Schedule {
  claim result.due <= today

  Schedule { due: today }
}

pub fn Schedule.is_due(self, today: Day) -> Bool { @due <= today }

pub fn Schedule.after(self, answer: Answer, today: Day) -> Schedule {
  claim result.is_due(today) == (answer is :missed)

  // No answer puts an item out of reach for over a year, and practice doesn't put it off at all.
  claim if @due <= today { result.due <= today + 365 } else { result.due <= @due }

  match answer {
    :missed => Schedule { due: today, was_missed: true }
    :remembered if not @is_due(today) => self
    :remembered => Schedule {
      due: today + rest_days[@streak],
      streak: min(@streak + 1, longest_streak),
    }
  }
}

pub proof fn missed_comes_back_sooner(schedule: Schedule, today: Day) {
  claim schedule.after(:missed, today).due < schedule.after(:remembered, today).due
}

// A miss can't be turned into a longer rest by answering again on the same day.
pub proof fn retrying_gains_nothing(schedule: Schedule, today: Day) {
  claim schedule.after(:missed, today).after(:remembered, today).due
    <= schedule.after(:remembered, today).due
}
