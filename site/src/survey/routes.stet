// From a road as it was entered to a route, with the figures and the closures for each day.
part of survey

pub fn Survey.route(self, home: Town, away: Town) -> Route? {
  // There's a route just when all of the road has been filled in, and its figures are the road's.
  spec entered = @road(home.name, away.name)
  claim (result is none)
    == (entered.travel_days is none or entered.haul_per_bag is none or entered.fare is none)
  claim (result is not none) == entered.is_complete()
  claim if result is some(route) {
    every day: Day {
      entered.is_in_force(route.travel_days.on(day), day, entered.travel_days, it => it.travel_days)
        and entered.is_in_force(
          route.haul_per_bag.on(day),
          day,
          entered.haul_per_bag,
          it => it.haul_per_bag,
        )
        and entered.is_in_force(route.fare.on(day), day, entered.fare, it => it.fare)
    }
  }

  claim if result is some(route) {
    every day: Day { route.closures.has(day) == is_shut(entered.closures, day) }
  }

  // Each end has its own town's quotes, and cess is paid where the load is sold.
  claim if result is some(route) {
    route.home == @market(home)
      and route.away == @market(away)
      and route.cess_per_bag == away.cess_per_bag
  }

  road = @road(home.name, away.name)
  Route {
    travel_days: road.timeline(try road.travel_days, change => change.travel_days),
    haul_per_bag: road.timeline(try road.haul_per_bag, change => change.haul_per_bag),
    fare: road.timeline(try road.fare, change => change.fare),
    cess_per_bag: away.cess_per_bag,
    closures: merged(road.closures),
    home: @market(home),
    away: @market(away),
  }
}

fn Road.timeline<T: Copy + Equal + Owned>(
  self,
  initial: T,
  figure: pure fn(Change) -> T?,
) -> Timeline<T> {
  claim every day: Day { @is_in_force(result.on(day), day, initial, figure) }

  var steps = List<Step<T>>()
  for date, change in @changes {
    invariant every done, made in @changes {
      _rest.has(done) or figure(made) is none or any step in steps { step.day == done.day_number() }
    }

    if figure(change) is some(value) { steps.push(Step { day: date.day_number(), value }) }
  }

  found = Timeline(initial, steps)
  prove every day: Day { @is_in_force(found.on(day), day, initial, figure) } by {
    @latest_step_is_in_force(found, figure, day)
  }

  found
}

// Whether `value` is from the latest change by `day` that gives the figure, or is the initial one
// if there's no such change.
spec fn Road.is_in_force<T: Copy + Equal>(
  self,
  value: T,
  day: Day,
  initial: T?,
  figure: fn(Change) -> T?,
) -> Bool {
  if every date, change in @changes { date.day_number() > day or figure(change) is none } {
    initial == value
  } else {
    any since, latest in @changes {
      since.day_number() <= day and figure(latest) == value and every date, change in @changes {
        date.day_number() <= since.day_number() or date.day_number() > day or figure(change) is none
      }
    }
  }
}

fn merged(entered: Set<Closure>) -> Closures {
  claim every day: Day { result.has(day) == is_shut(entered, day) }
  claim every day: Day { is_known_end(result.shut_until(day), entered, day) }

  Closures(entered.keys().map(closure => closure.period()))
}

spec fn is_shut(entered: Set<Closure>, day: Int) -> Bool {
  any closure in entered {
    closure.first.day_number() <= day <= closure.last.day_number()
  }
}

// Whether `last` is the last day of the closures that have begun by `today`, or else is `today`.
spec fn is_known_end(last: Int, entered: Set<Closure>, today: Int) -> Bool {
  last >= today
    and (every it in entered {
      it.first.day_number() > today or it.last.day_number() <= last
    })
    and (last == today or any it in entered {
      it.first.day_number() <= today and it.last.day_number() == last
    })
}
