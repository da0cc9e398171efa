import ../share/days { date_of }
import ./post { SpareDays }
import ./route { Leg, Short, route_of, stop_at }
import ./steps { day }

fn sample_route(corfe_takes_mail: Bool = true) -> Route {
  Route {
    stops: [
      stop_at("Bramley", day("03-05"), day("03-14")),
      stop_at("Corfe", day("03-17"), day("03-28"), corfe_takes_mail),
      stop_at("Dunmore", day("04-01"), day("04-11")),
    ],
  }
}

fn on_days(mail_letter: Str, class_reads: Str, mail_reply: Str, pupil_reads: Str) -> Deadlines {
  Deadlines {
    mail_letter: day(mail_letter),
    class_reads: day(class_reads),
    mail_reply: day(mail_reply),
    pupil_reads: day(pupil_reads),
  }
}

test "the reply has to reach the stop before, ahead of packing day, and weekends don't count" {
  expect deadlines(sample_route(), Post {}, [], day("04-01"))
    == on_days("03-15", "03-19", "03-23", "03-27")
}

test "a holiday brings the deadlines forward" {
  spring_break = Holiday { id: 1, first: day("03-15"), last: day("03-22") }
  expect deadlines(sample_route(), Post {}, [spring_break], day("04-01"))
    == on_days("03-07", "03-11", "03-23", "03-27")
}

test "a stop that takes no mail brings them forward too" {
  expect deadlines(sample_route(false), Post {}, [], day("04-01"))
    == on_days("03-04", "03-08", "03-10", "03-14")
}

test "no reply can be in time for the first stop, or from a school that's never open" {
  expect deadlines(sample_route(), Post {}, [], day("03-05")) is none
  closed = Holiday { id: 1, first: 0, last: day("12-31") }
  expect deadlines(sample_route(), Post {}, [closed], day("04-01")) is none
}

test "days to spare bring them forward, even if the class's stop can't give a reply enough" {
  expect deadlines(sample_route(), Post { spare_days: 2 }, [], day("04-01"))
    == on_days("03-14", "03-18", "03-22", "03-26")

  short_visit = sample_route().with_stop(stop_at("Dunmore", day("04-01"), day("04-01")))
  expect deadlines(short_visit, Post { spare_days: 7 }, [], day("04-01"))
    == on_days("03-11", "03-15", "03-17", "03-21")
}

// A plain model, which follows one letter forward a day at a time.
fn is_answered_in_time(
  route: Route,
  post: Post,
  off: [Holiday],
  mailed: Day,
  arrival: Day,
) -> Bool {
  var days_spent = 0
  for today in mailed + post.mailing_days..arrival {
    if date_of(today).weekday() > 5 { continue }
    if off.any(holiday => today >= holiday.first and today <= holiday.last) { continue }
    days_spent += 1
    if days_spent < post.writing_days { continue }
    due = today + post.mailing_days
    if route.stop_for_letter(due, post.spare_days) is some(stop) {
      return due < arrival and stop.arrives < arrival
    }
  }

  false
}

test "a letter is answered in time exactly when it's mailed by the deadline" (
  legs: List<Leg>,
  breaks: List<(u8, Short)>,
  mailing: Short,
  writing: Short,
  drawn_spare: SpareDays,
) {
  route = route_of(legs)
  post = Post {
    mailing_days: mailing + 1,
    writing_days: writing + 1,
    spare_days: each(0, drawn_spare),
  }

  off = breaks[..min(breaks.size, 5)].map(((first, length)) => {
    Holiday { id: 0, first: first % 64, last: Int(first % 64) + length }
  })

  for stop in route.stops[..min(route.stops.size, 8)] {
    by = deadlines(route, post, off, stop.arrives)
    for mailed in -30..stop.arrives + 2 {
      expect is_answered_in_time(route, post, off, mailed, stop.arrives)
        == (by is some(found) and mailed <= found.mail_letter)
    }
  }
}
