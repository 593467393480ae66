// Times that several scenes use.
import time

pub fn moment(text: Str) -> Moment { time.parse(text) else panic("{text} isn't a time") }

pub const long_ago = "2020-01-01T00:00:00Z"
pub const january_7 = "2027-01-07T09:00:00.000Z"
pub const january_8 = "2027-01-08T09:00:00.000Z"
pub const january_15 = "2027-01-15T09:00:00.000Z"
