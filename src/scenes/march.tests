// Times for the scenes that take place in March 2035. Each is given as a day and a time, such as
// "01T13:00".
import json { Json }
import time
import server/scenarios { wait }

// Writes a time in UTC, as the server does.
pub fn march(when: Str) -> Text { "2035-03-{when}:00+00:00" }

// Writes a clock time, which the server reads in the caller's zone.
pub fn local(when: Str) -> Text { "2035-03-{when}" }

// It aims a second into the minute, since the server's clock may be a little behind the scene's.
pub fn time_until(when: Str) -> Duration {
  (time.parse(march(when)) else panic("it's a time")) + 1s - Clock.now()
}

pub fn wait_until(when: Str) { wait(time_until(when)) }

pub data Period { start: Text, finish: Text }
pub Period is Json

pub fn period(start: Str, finish: Str) -> Period {
  Period { start: march(start), finish: march(finish) }
}

pub fn local_period(start: Str, finish: Str) -> Period {
  Period { start: local(start), finish: local(finish) }
}

pub data Window { round: Text, start: Text, finish: Text }
pub Window is Json

pub fn window(round: Str, start: Str, finish: Str) -> Window {
  Window { round, start: march(start), finish: march(finish) }
}
