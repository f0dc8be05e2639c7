// Stretches of time. All scheduling is done in whole minutes of UTC.

// Minutes since the start of 1970.
pub type Minute = Int

// It includes its start but not its finish, so one span can begin as another ends.
pub data Span { start: Minute, finish: Minute } where start < finish

pub fn minute_of(moment: Moment) -> Minute { moment.seconds().floor_div(60) }
