// Dates and times, all in Nepal Time. Times are whole seconds, so that the times that are printed
// are exactly the ones that were compared.

import time { DayNumber }

pub const minute = 60
pub const hour = 60 * minute
pub const day = 24 * hour

// Seconds since 1970 began in Nepal Time. The range holds any Moment.
pub type Time = Int where -(1 << 40) <= it <= 1 << 40

pub fn midnight(number: DayNumber) -> Time { number * day }

pub fn from_moment(moment: Moment) -> Time { moment.seconds() + 5 * hour + 45 * minute }

expect from_moment(Moment.epoch()) == midnight(0) + 20_700
