import tzdata

fn paris() -> Zone {
  tzdata.load("Europe/Paris") else panic("it's in the database")
}

fn on(text: Str) -> Date { Date.parse(text) else panic("it's a date") }
fn utc(text: Str) -> Moment { time.parse("{text}Z") else panic("it's a time") }

test "a day begins at five on the city's clocks" {
  expect day_of(paris(), utc("2027-03-01T03:59:59")) == on("2027-02-28")
  expect day_of(paris(), utc("2027-03-01T04:00:00")) == on("2027-03-01")
  expect day_of(paris(), utc("2027-03-01T23:30:00")) == on("2027-03-01")
  expect start_of(paris(), on("2027-07-01")) == utc("2027-07-01T03:00:00")
}

test "a day is shorter or longer when the clocks change" {
  expect start_of(paris(), on("2027-03-28")) - start_of(paris(), on("2027-03-27")) == 23h
  expect start_of(paris(), on("2027-10-31")) - start_of(paris(), on("2027-10-30")) == 25h
}

test "every hour of a year falls within its own day" {
  city = tzdata.load(each("UTC", "Europe/Paris", "America/Santiago", "Pacific/Chatham"))
    else panic("known")
  for hour in 0..365 * 24 {
    at = utc("2027-01-01T00:00:00") + 1h * hour
    date = day_of(city, at)
    expect start_of(city, date) <= at < start_of(city, shifted(date, 1))
  }
}

test "Saturday and Sunday are rest days" {
  week = on("2027-03-01").through(on("2027-03-07"))
  expect week.filter(date => usual_kind(date) is :rest) == [on("2027-03-06"), on("2027-03-07")]
}

expect recent(on("2027-03-01")) == on("2027-02-01").through(on("2027-02-28"))
