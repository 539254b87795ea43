// The days on which a road or a market is shut. A closure may last for decades, so nothing here
// goes through one a day at a time.
import ./calendar { Day, Period }

// The periods are in order, with an open day between each and the next. Joining them loses the day
// when each closure began, so `outlasting` keeps those that end after all that began before them.
pub type Closures { pub readonly periods: List<Period>, outlasting: List<Period> }
  claim every later in 0..@periods.size {
    every earlier in 0..later { @periods[earlier].last + 1 < @periods[later].first }
  }
  claim each_outlasts(@outlasting)
  claim every day: Day { not is_in_any(@outlasting, day) or is_in_any(@periods, day) }

// The periods may be in any order, and may overlap.
pub fn Closures.new(entered: [Period]) -> Closures {
  claim every day: Day { result.has(day) == is_in_any(entered, day) }
  claim every day: Day { is_last_of_those_begun(result.shut_until(day), entered, day) }

  var periods = List<Period>()
  in_order = entered.sorted_by(it => it.first)
  for at, period in in_order {
    invariant every day: Day { is_in_any(periods, day) == is_in_any(in_order[..at], day) }
    invariant every kept in periods {
      every later in in_order[at..] { kept.first <= later.first }
    }

    if periods.last() is some(latest) and period.first <= latest.last + 1 {
      periods[periods.size - 1].last = max(latest.last, period.last)
    } else {
      periods.push(period)
    }
  }

  Closures { periods, outlasting: outlasting_of(in_order) }
}

fn outlasting_of(in_order: [Period]) -> List<Period> {
  proved require every later in 0..in_order.size {
    every earlier in 0..later { in_order[earlier].first <= in_order[later].first }
  }

  claim each_outlasts(result) and every it in result { in_order.has(it) }
  claim every period in in_order {
    any it in result { it.first <= period.first and period.last <= it.last }
  }

  var kept = List<Period>()
  for at, period in in_order {
    invariant each_outlasts(kept) and every it in kept { in_order[..at].has(it) }

    if kept.is_empty() or kept[kept.size - 1].last < period.last { kept.push(period) }
  }

  kept
}

spec fn each_outlasts(periods: [Period]) -> Bool {
  every later in 0..periods.size {
    every earlier in 0..later {
      periods[earlier].first <= periods[later].first and periods[earlier].last < periods[later].last
    }
  }
}

spec fn is_in_any(periods: [Period], day: Int) -> Bool {
  any period in periods { period.first <= day <= period.last }
}

pub fn Closures.has(self, day: Day) -> Bool {
  claim result == is_in_any(@periods, day)

  @period_with(day) is not none
}

pub fn Closures.period_with(self, day: Day) -> Period? {
  claim if result is some(period) {
    @periods.has(period) and period.first <= day <= period.last
  } else {
    not is_in_any(@periods, day)
  }

  period = try @periods.get(@periods.partition_point(it => it.last < day))
  if period.first <= day { period } else { none }
}

// The last shut day that anyone could know of on `today`, or else `today` if there's none after it.
pub fn Closures.shut_until(self, today: Day) -> Day {
  claim is_last_of_those_begun(result, @outlasting, today)
  claim every day in today + 1..=result { @has(day) }

  begun = @outlasting.partition_point(it => it.first <= today)
  if begun == 0 { today } else { max(today, @outlasting[begun - 1].last) }
}

spec fn is_last_of_those_begun(last: Int, periods: [Period], today: Int) -> Bool {
  last >= today
    and (every it in periods { it.first > today or it.last <= last })
    and (last == today or any it in periods { it.first <= today and it.last == last })
}

// How many of the days after `day` are open, up to and including `last`.
pub spec fn Closures.open_days(self, day: Int, last: Int) -> Int {
  decreases max(last - day, 0)

  if last <= day {
    0
  } else {
    @open_days(day, last - 1) + Int(not is_in_any(@periods, last))
  }
}

// The day on which someone who sets out on an open `day` has had `count` more open days.
pub fn Closures.after_open_days(self, day: Day, count: Size) -> Day {
  proved require not @has(day)
  claim result >= day + count and not @has(result) and @open_days(day, result) == count
  claim result == day + count or any period in @periods { day < period.first <= result }

  // The days up to `passed` have been counted, and `left` open days are still to come.
  var passed = day, left = count
  for at in @periods.partition_point(it => it.last < day)..@periods.size {
    invariant day + count <= passed + left and @open_days(day, passed) + left == count
    invariant day <= passed and (left > 0 or passed == day)

    // The closures before this one have been passed, and the rest are ahead.
    invariant every i, it in @periods {
      if i < at { it.last <= passed } else { it.first > passed }
    }

    shut = @periods[at]
    if shut.first > passed + left { break }

    // The open days before this closure count, and its own days don't.
    proof @count_run(day, passed, shut.first - 1, true)
    proof @count_run(day, shut.first - 1, shut.last, false)
    left -= shut.first - 1 - passed
    passed = shut.last
  }

  proof @count_run(day, passed, passed + left, true)
  passed + left
}

// A run of open days adds its length to the count, and a run of shut days adds nothing.
proof fn Closures.count_run(self, day: Int, after: Int, last: Int, is_open: Bool) {
  require day <= after <= last
  require every it in after + 1..=last { is_in_any(@periods, it) != is_open }
  claim @open_days(day, last) == @open_days(day, after) + if is_open { last - after } else { 0 }
  decreases last - after

  if after < last { @count_run(day, after, last - 1, is_open) }
}
