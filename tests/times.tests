// Every test gives its times in minutes after the start.
pub fn at(minutes: Int) -> Moment { Moment.epoch() + 1m * minutes }
