pub fn hour(n: Int) -> Moment { Moment.epoch() + n * 1h }
