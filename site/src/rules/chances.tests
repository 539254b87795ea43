import ./fixtures { history_of }

// They last three days, one day and two days, and 31 stale days follow the second.
fn three_chances() -> List<Chance> {
  stale: List<(Int?, Int?)> = List.filled(31, (none, 0))
  chances_in(
    history_of([(10, 5), (30, 5), (20, -5), (-1, 5), (40, -5)] + stale + [(50, 5), (60, none)])
  )
}

test "a chance says how it ended" {
  chances = three_chances()
  expect chances.map(chance => chance.ending) == [:gap_closed, :went_stale, :still_open]
  expect chances.map(chance => chance.best_promise) == [30, 40, 60]
  expect chances.map(chance => chance.tally.gained) == [2, 0, 1]
}

test "a chance that's still open, or went stale, counts as one that hasn't gone" {
  expect half_life(three_chances()) is none
  expect half_life(three_chances()[1..]) is none
  expect half_life(three_chances() + three_chances()[2..] + three_chances()[2..]) is none
  expect half_life(three_chances()[..1]) == 3
  expect half_life(three_chances()[..2]) == 3
  expect half_life(three_chances()[2..]) is none
}

test "a wait counts just the chances that the history follows that far" {
  chances = three_chances()
  expect Wait.of(chances, 0) == Wait { days: 0, percent_open: 100, percent_gained: 67 }
  expect Wait.of(chances, 1) == Wait { days: 1, percent_open: 100, percent_gained: 50 }
  expect Wait.of(chances, 2) == Wait { days: 2, percent_open: 100, percent_gained: 0 }
  expect Wait.of(chances, 3) == Wait { days: 3, percent_open: 0, percent_gained: 50 }
  expect Wait.of(chances, 22) == Wait { days: 22, percent_open: none, percent_gained: none }
}

test "a chance is followed for 21 days after the day that it opened" {
  gains = List.filled_by(30, day => (some(if day == 2 { 10 } else { -10 }), some(day)))
  [chance] = chances_in(history_of(gains)) else panic("there's one")
  expect chance.aftermath.first()?.actual == 2 and chance.aftermath.last()?.actual == 23
}

// The news comes in runs, some of them about as long as the 30 stale days that a chance outlasts.
table Run | days: Int {
  one     | 1
  week    | 7
  under   | 29
  month   | 30
  over    | 31
}

type Gain = Int where -1 <= it <= 2

type Kind = shut | stale(actual: Gain?) | fresh(promised: Gain, actual: Gain?)

fn history_from(runs: [(Run, Kind)]) -> History {
  readings = runs.flat_map(((run, kind)) => List.filled(run.days, match kind {
    :shut => Reading { is_shut: true }
    :stale(actual) => Reading { actual: actual.map(it => Int(it)) }
    :fresh(promised, actual) => Reading {
      promised: Int(promised),
      actual: actual.map(it => Int(it)),
    }
  }))

  History { first: 100, readings }
}

test "while all the fresh news says to go, no figure says that a chance has gone" (
  runs: List<(Run, Kind)>,
) {
  chances = chances_in(
    history_from(
      runs.map(((run, kind)) => (run, if kind is :fresh(..) { Kind.fresh(1, none) } else { kind }))
    )
  )
  expect half_life(chances) is none
  for days in 0..=21 { expect (Wait.of(chances, days).percent_open else 100) == 100 }
}

// The model spells a history with a letter for each day, g for gold, n for no gain, s for stale
// and x for shut, and gives each chance's first place, days and ending.
fn plain_chances(spelled: Str) -> List<(Int, Int, Ending)> {
  letters = spelled.replace("x", "s")
  var found = List<(Int, Int, Ending)>(), at = 0
  while letters[at..].find('g') is some(skipped) {
    at += skipped
    rest = letters[at..]
    (heard, after_silence) = rest.cut_text("s".repeat(31))
    (days, ending) = if heard.find('n') is some(closed) {
      (closed, Ending.gap_closed)
    } else {
      is_open = after_silence is none and heard.ends_with("g")
      ((heard.find_last('g') else 0) + 1, if is_open { Ending.still_open } else { :went_stale })
    }

    is_cut = ending == :went_stale and spelled[at + days] == 'x'
    found.push((at, days, if is_cut { :road_shut } else { ending }))
    at += days
  }

  found
}

test "the chances match a plain model" (runs: List<(Run, Kind)>) {
  history = history_from(runs)
  letters = history.readings
    .map(it => if it.promised is some(gain) {
      if gain > 0 { "g" } else { "n" }
    } else if it.is_shut {
      "x"
    } else {
      "s"
    })
    .join("")
  expect chances_in(history).map(it => (it.period.first - 100, it.period.length(), it.ending))
    == plain_chances(letters)
}

test "shut and stale days count together, and the first of them names the ending" {
  (gold, shut, stale) = (Kind.fresh(1, 1), Kind.shut, Kind.stale(none))
  (between, endings): (List<(Run, Kind)>, List<Ending>) = each(
    ([(Run.one, shut), (Run.under, stale)], [Ending.still_open]),
    ([(Run.one, shut), (Run.month, stale)], [Ending.road_shut, Ending.still_open]),
    ([(Run.one, stale), (Run.month, shut)], [Ending.went_stale, Ending.still_open]),
  )
  chances = chances_in(history_from([(Run.one, gold)] + between + [(Run.one, gold)]))
  expect chances.map(chance => chance.ending) == endings
}
