// Wakes the tasks that are waiting for something to happen to a day.
import tasks { Notify }
import time { Date }

const calls = Notify.new()
const runs = Notify.new()

// The day's questions or list have changed, its run has ended, or a call about it has lost its
// seat.
pub fn for_calls(day: Date) -> Notify { calls.derive(day.day_number()) }

// The run's round has all its answers, or the catch-up may have made the day final.
pub fn for_run(day: Date) -> Notify { runs.derive(day.day_number()) }
