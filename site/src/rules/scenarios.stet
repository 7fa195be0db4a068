// The three invented days at Alder Street Garage.
import ./barriers { RaisedBarrier }
import ./clock { Minute, at }
import ./day { Day }
import ./traffic { Crowd, about }

// A day opens at the moment that drivers complained about.
pub table Scenario | title: Str         | weekday: Str | complaint: Minute {
  tuesday          | "Ordinary Tuesday" | "Tuesday"    | at(13, 20)
  friday           | "Concert Friday"   | "Friday"     | at(19, 45)
  saturday         | "Market Saturday"  | "Saturday"   | at(11, 50)
}

pub fn Scenario.story(self) -> Text {
  match self {
    :tuesday => "The exit barrier is left up after the refuse truck calls. "
      + "In the evening the ticket machine jams, and theatergoers are waved in."
    :friday =>
      "The exit barrier sticks open as the offices empty, just before the concert crowd arrives."
    :saturday => "The entry barrier is raised for the traders’ vans, and forgotten. "
      + "After lunch the pay station fails, and drivers are waved out."
  }
}

pub fn Scenario.day(self) -> Day {
  match self {
    :tuesday => tuesday()
    :friday => friday()
    :saturday => saturday()
  }
}

fn tuesday() -> Day {
  residents = Crowd { cars: 52, arrives: none, stay: :until(about(at(7, 40), 70)) }
  commuters = Crowd {
    cars: 122,
    arrives: about(at(8, 30), 100),
    stay: :until(about(at(17, 0), 100)),
  }

  shoppers = Crowd { cars: 290, arrives: about(at(13, 0), 300), stay: :lasting(about(85, 60)) }
  theatergoers = Crowd {
    cars: 195,
    arrives: about(at(18, 50), 85),
    stay: :until(about(at(21, 35), 40)),
  }

  homecomers = Crowd { cars: 36, arrives: about(at(19, 0), 150), stay: :past_closing }
  Day(traffic.invent(2, [residents, commuters, shoppers, theatergoers, homecomers]), barriers: [
    RaisedBarrier { gate: :exit, from: at(6, 45), until: at(8, 30) },
    RaisedBarrier { gate: :entry, from: at(17, 50), until: at(18, 20) },
  ])
}

fn friday() -> Day {
  residents = Crowd { cars: 42, arrives: none, stay: :until(about(at(7, 50), 80)) }
  commuters = Crowd {
    cars: 115,
    arrives: about(at(8, 30), 100),
    stay: :until(about(at(16, 30), 100)),
  }

  shoppers = Crowd { cars: 260, arrives: about(at(13, 0), 300), stay: :lasting(about(80, 60)) }
  audience = Crowd {
    cars: 175,
    arrives: about(at(18, 45), 90),
    stay: :until(about(at(21, 45), 35)),
  }

  homecomers = Crowd { cars: 24, arrives: about(at(19, 0), 150), stay: :past_closing }
  Day(traffic.invent(5, [residents, commuters, shoppers, audience, homecomers]), barriers: [
    RaisedBarrier { gate: :exit, from: at(16, 20), until: at(16, 55) },
  ])
}

fn saturday() -> Day {
  residents = Crowd { cars: 50, arrives: none, stay: :until(about(at(11, 30), 240)) }
  traders = Crowd { cars: 38, arrives: about(at(7, 10), 55), stay: :until(about(at(15, 30), 60)) }
  shoppers = Crowd { cars: 380, arrives: about(at(11, 30), 220), stay: :lasting(about(110, 60)) }
  diners = Crowd { cars: 230, arrives: about(at(18, 30), 150), stay: :lasting(about(150, 50)) }
  homecomers = Crowd { cars: 30, arrives: about(at(18, 30), 180), stay: :past_closing }
  Day(traffic.invent(6, [residents, traders, shoppers, diners, homecomers]), barriers: [
    RaisedBarrier { gate: :entry, from: at(6, 40), until: at(8, 10) },
    RaisedBarrier { gate: :exit, from: at(15, 10), until: at(15, 50) },
  ])
}
