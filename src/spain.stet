// Nights are dated by the calendar where they were spent, wherever the walker or the server is now.
import time
import tzdata

pub fn today(now: Moment) -> time.Date {
  madrid = tzdata.load("Europe/Madrid") else panic("Stet comes with that zone")
  madrid.to_local(now).date
}

test "Spain's day begins an hour before UTC's in winter, and two in summer" {
  for (now, date) in [
    ("2027-01-08T22:59:59Z", "2027-01-08"),
    ("2027-01-08T23:00:00Z", "2027-01-09"),
    ("2027-07-24T21:59:59Z", "2027-07-24"),
    ("2027-07-24T22:00:00Z", "2027-07-25"),
  ] {
    expect "{today(time.parse(now) else never)}" == date
  }
}
