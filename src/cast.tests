// The people and the tour that most scenes start from. A scene begins on Monday, March 1, 2027.
import time
import server/scenarios { TestClient }
import ../share/days { Day }
import ./tour { StopForm }

// Takes a day of 2027, such as "03-09".
pub fn date(month_and_day: Str) -> time.Date {
  time.Date.parse("2027-{month_and_day}") else panic("that isn't a date")
}

pub fn day(month_and_day: Str) -> Day { date(month_and_day).day_number() }

pub fn stop_form(town: Str, arrives: Str, leaves: Str) -> StopForm {
  StopForm { town, arrives: date(arrives), leaves: date(leaves), address: "Post Office\n{town}" }
}

pub data Stops { ashby: Text, bramley: Text, corfe: Text, dunmore: Text }

// Letters take four days, and a class needs three school days to reply.
pub fn add_tour(circus: TestClient) -> Stops {
  Stops {
    ashby: circus.send(Server.tour.add_stop(stop_form("Ashby", "02-25", "03-03"))),
    bramley: circus.send(Server.tour.add_stop(stop_form("Bramley", "03-05", "03-14"))),
    corfe: circus.send(Server.tour.add_stop(stop_form("Corfe", "03-17", "03-28"))),
    dunmore: circus.send(Server.tour.add_stop(stop_form("Dunmore", "04-01", "04-11"))),
  }
}
