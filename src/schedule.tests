test "a time is read if it's written exactly as it's printed" {
  (text, seconds) = each(
    ("1970-01-01T00:00:00Z", 0),
    ("2000-02-29T12:34:56Z", 951_827_696),
    ("2099-01-01T00:00:00Z", 4_070_908_800),
    ("9999-12-31T23:59:59Z", 253_402_300_799),
  )

  expect Time.read(text) == Time { moment: Moment.from_seconds(seconds) }
}

test "any other time is refused" {
  text = each(
    "",
    "2099-01-01",
    "2099-01-01T00:00Z",
    "2099-01-01T00:00:00",
    "2099-01-01 00:00:00Z",
    "2099-01-01t00:00:00z",
    "2099-1-1T00:00:00Z",
    " 2099-01-01T00:00:00Z",
    "2099-01-01T00:00:00Z\n",
    "2099-01-01T00:00:00+00:00",
    "2099-01-01T00:00:00.000Z",
    "2099-01-01T00:00:00.5Z",
    "1969-12-31T23:59:59Z",
    "0000-01-01T00:00:00Z",
    "10000-01-01T00:00:00Z",
    "2099-13-01T00:00:00Z",
    "2099-04-31T00:00:00Z",
    "2100-02-29T00:00:00Z",
    "2099-01-01T24:00:00Z",
    "2099-01-01T00:60:00Z",
    "2016-12-31T23:59:60Z",
    "9999-12-31T23:59:60Z",
    "9999-12-31T23:59:59.5Z",
  )

  expect Time.read(text) is none
}

test "a time is rounded up to a second" {
  moment = Moment.epoch() + each(1us, 500ms, 1s)
  expect "{Time { moment }}" == "1970-01-01T00:00:01Z"
}

test wait_after {
  1, 1        => 1s
  2, 1        => 2s
  3, 60       => 4m
  17, 1       => 65_536s
  18, 1       => 24h
  2, 43_199   => 86_398s
  2, 43_201   => 24h
  1, 86_400   => 24h
  255, 86_400 => 24h
}
