fn in_utc(text: Str, zone_name: Str) -> Text {
  found = minute(text, zone_named(zone_name, "zone"), "start")
  "{time.Timestamp.of(Moment.from_seconds(found * 60))}"
}

test "a clock time is read in the home zone, and an offset overrides it" {
  expect in_utc("2027-03-05T19:00", "Asia/Seoul") == "2027-03-05T10:00:00Z"
  expect in_utc("2027-03-05T19:00", "Asia/Kathmandu") == "2027-03-05T13:15:00Z"
  expect in_utc("2027-03-05T19:00:00-03:00", "Asia/Seoul") == "2027-03-05T22:00:00Z"
}

test "daylight saving time is followed, and never guessed at" {
  new_york = "America/New_York"
  expect in_utc("2027-03-14T01:59", new_york) == "2027-03-14T06:59:00Z"
  expect in_utc("2027-03-14T03:00", new_york) == "2027-03-14T07:00:00Z"
  expect in_utc("2027-03-14T02:30", new_york) fails error.Error { status: 400, .. }
  expect in_utc("2027-11-07T01:30", new_york) fails error.Error { status: 400, .. }
  expect in_utc("2027-11-07T01:30:00-05:00", new_york) == "2027-11-07T06:30:00Z"
}

test "anything but a whole minute in range is refused" {
  text = each(
    "",
    "soon",
    "2027-02-30T10:00",
    "2027-03-05T19:00:30Z",
    "9999-12-31T23:59",
    "0000-01-01T00:00",
  )
  expect in_utc(text, "UTC") fails error.Error { status: 400, .. }
}
