pub fn stop_at(town: Town, arrives: Day, leaves: Day, takes_mail: Bool = true) -> Stop {
  Stop { id: town, town, arrives, leaves, address: if takes_mail { "The Green" } else { "" } }
}

fn town_for(route: Route, due: Day, spare: SpareDays = 0) -> Text {
  route.stop_for_letter(due, spare)?.town else "nowhere"
}

test "a letter goes to where the circus is, or to the next stop once it's packing or on the road" {
  route = Route { stops: [stop_at("Ash", 10, 14), stop_at("Bray", 17, 20)] }
  expect town_for(route, each(0, 9, 10, 13)) == "Ash"
  expect town_for(route, each(14, 15, 16, 17, 19)) == "Bray"
}

test "the last stop takes letters until the day that the circus leaves" {
  route = Route { stops: [stop_at("Ash", 10, 14)] }
  expect town_for(route, 14) == "Ash" and town_for(route, 15) == "nowhere"
  expect route.next_open_day(15) is none
  expect town_for(Route {}, 1) == "nowhere"
}

test "on a day in two towns, a letter goes to the one that the circus is arriving in" {
  route = Route {
    stops: [stop_at("Ash", 10, 14), stop_at("Bray", 14, 20), stop_at("Cove", 22, 25)],
  }

  expect town_for(route, 14) == "Bray"
}

test "a letter never skips over a stop that takes no mail" {
  route = Route {
    stops: [stop_at("Ash", 10, 14), stop_at("Bray", 17, 20, false), stop_at("Cove", 22, 25)],
  }

  expect town_for(route, 14) == "Ash"
  expect town_for(route, each(15, 16)) == "nowhere"
  expect route.next_open_day(15) == 17 and town_for(route, 17) == "Cove"
  expect route.collected_on(17, 0) == 22 and route.collected_on(23, 0) == 23
}

test "a letter with too few days to spare is sent on, if the next stop gives it more" {
  route = Route { stops: [stop_at("Ash", 10, 14), stop_at("Bray", 17, 17)] }
  expect town_for(route, 12, spare: each(0, 1, 2)) == "Ash"
  expect town_for(route, 12, spare: each(3..=7)) == "Bray"
  expect route.collected_on(12, 2) == 12 and route.collected_on(12, 3) == 17
}

test "a letter isn't sent on to a stop that the circus leaves on the same day" {
  route = Route { stops: [stop_at("Ash", 10, 14), stop_at("Bray", 14, 14)] }
  expect town_for(route, 12, spare: each(0..=7)) == "Ash"
}

test "a letter never skips over a stop for its days to spare" {
  (ash, cove) = (stop_at("Ash", 10, 14), stop_at("Cove", 22, 30))
  past_no_mail = Route { stops: [copy ash, stop_at("Bray", 17, 21, false), copy cove] }
  expect town_for(past_no_mail, each(13, 14), spare: 5) == "Ash"

  past_short_stay = Route { stops: [ash, stop_at("Bray", 17, 17), cove] }
  expect town_for(past_short_stay, each(13, 14, 15, 16), spare: 5) == "Bray"
  expect town_for(past_short_stay, 17, spare: 5) == "Cove"
}

test "stops are kept in order, and clash if they overlap by more than a traveling day" {
  route = Route {}.with_stop(stop_at("Bray", 17, 20)).with_stop(stop_at("Ash", 10, 14))
  expect route.stops.map(stop => stop.town) == ["Ash", "Bray"]
  expect route.clash_with(stop_at("Cove", 14, 17)) is none
  expect route.clash_with(stop_at("Ash", 11, 16)) is none
  expect route.clash_with(stop_at("Cove", 13, 16))?.town == "Ash"
  expect route.clash_with(stop_at("Cove", 17, 17))?.town == "Bray"
  expect route.clash_with(stop_at("Cove", 1, 30))?.town == "Ash"
}

// A stop as a test draws it. The numbers are small, so that days often meet.
pub data Leg { days_on_road: Short, nights: Short, takes_mail: Bool }
pub type Short = Int where 0 <= it <= 9

pub fn route_of(legs: [Leg]) -> Route {
  var route = Route {}, day = 0
  for i, leg in legs {
    arrives = day + leg.days_on_road
    day = arrives + leg.nights
    stop = Stop { ..stop_at("Town", arrives, day, leg.takes_mail), id: "{i}" }
    if route.clash_with(stop) is none { route = route.with_stop(stop) }
  }

  route
}

test "the day to wait for is the first that has somewhere to send to" (
  legs: List<Leg>,
  spare: SpareDays,
) {
  route = route_of(legs)
  var next_open: Day? = none
  for due in reverse 0..=(route.stops.last()?.leaves else 0) + 1 {
    if route.stop_for_letter(due, spare) is not none {
      next_open = due
    } else {
      expect route.next_open_day(due) == next_open
    }
  }
}
