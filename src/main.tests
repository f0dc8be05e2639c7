// How a scene runs the real server, on a simulated network, disk and clock. The scenes are in
// scenes/, by subject.
import server/scenarios
import ./scenes/march { time_until }

// The scene begins on 2027-03-01, just after 09:00 UTC.
pub fn with_server(scene: fn()) {
  settings: List<Str> = ["ORGANIZER_NAME=olga", "ORGANIZER_PASSWORD=olga password"]
  scenarios.run(main, settings: settings, scene)
}

// The scene begins on 2035-03-01 at 00:00 UTC.
pub fn in_march(scene: fn()) {
  with_server(() => {
    scenarios.move_clock(time_until("01T00:00"))
    scene()
  })
}
