import ../june { date_in_june }
import ../rules/calendar { MarketDays }
import ./survey { Change, Closure, Entry, Measure, Road, Town }

// People keep these files, so all of these have to go on opening. They're the formats that
// formats.stet lists, oldest first.
const before_changes = `{"survey":{"towns":[`
  + `{"name":"Bomet","market_days":{"weekdays":[0]},"has_guessed_days":true,"cess_per_bag":0,`
  + `"local_weights":{},"entries":{"2026-06-01":{"price":42.50,"measure":"kg"}}},`
  + `{"name":"Kisii","market_days":{"weekdays":[1,4]},"has_guessed_days":false,"cess_per_bag":40,`
  + `"local_weights":{"tin":2.00},"entries":{"2026-06-02":{"price":80.00,"measure":"tin"}}}],`
  + `"measures":[{"name":"tin","usual_weight":2.25},{"name":"debe"}],`
  + `"roads":[[["Bomet","Kisii"],{"travel_days":1,"haul_per_bag":200}]],`
  + `"has_invented_quotes":true},`
  + `"home":"Kisii","farmer":{"bags":7,"news_delay":2,"shelf_life":9}}`

const before_nights = before_changes
  .replace(`"kg"}}`, `"kg"}},"closures":[]`)
  .replace(`"tin"}}`, `"tin"}},"closures":[{"first":"2026-06-12","last":"2026-06-12"}]`)
  .replace(
    `"haul_per_bag":200`,
    `"haul_per_bag":200,"changes":{"2026-06-14":{"travel_days":3,"fare":850}},`
      + `"closures":[{"first":"2026-06-15","last":"2026-06-16"}]`,
  )

const newest = before_nights.replace(`"shelf_life":9`, `"shelf_life":9,"night_cost":300`)

fn two_towns() -> SurveyFile {
  var bomet = Town("Bomet", :guessed(MarketDays { weekdays: [0] }))
  var kisii = Town("Kisii", :set(MarketDays { weekdays: [1, 4] }))
  kisii.cess_per_bag = 40
  bomet.entries[date_in_june(1)] = Entry { price: 42.5, measure: "kg" }
  kisii.entries[date_in_june(2)] = Entry { price: 80, measure: "tin" }
  kisii.local_weights["tin"] = 2

  var survey = Survey {
    towns: [bomet, kisii],
    measures: [Measure { name: "tin", usual_weight: 2.25 }, Measure { name: "debe" }],
    has_invented_quotes: true,
  }

  survey.roads[("Bomet", "Kisii")] = Road { travel_days: 1, haul_per_bag: 200 }
  SurveyFile { survey, home: "Kisii", farmer: Farmer { bags: 7, news_delay: 2, shelf_life: 9 } }
}

fn two_changing_towns() -> SurveyFile {
  var file = two_towns()
  file.survey.towns[1].closures.add(Closure { first: date_in_june(12), last: date_in_june(12) })
  edit road = file.survey.roads[("Bomet", "Kisii")]
  road.changes[date_in_june(14)] = Change { travel_days: 3, fare: 850 }
  road.closures.add(Closure { first: date_in_june(15), last: date_in_june(16) })
  file
}

fn reason_for(text: Str) -> Text {
  _ = read(text) catch damage { return damage.reason }
  "It was read."
}

test "a file has every part of the survey, however it's been laid out since" {
  var file = two_changing_towns()
  file.farmer.night_cost = 300
  expect write(file) == newest
  expect read(each(newest, json.pretty(newest))) == file
}

test "a file from before nights were counted opens with them at 0" {
  file = read(each(before_nights, json.pretty(before_nights)))
  expect file == two_changing_towns() and file.farmer.night_cost == 0
}

test "a file's night may cost 0 to 1,000,000 whole shillings, and nothing else" {
  for cost in [0, 1_000_000] {
    expect read(newest.replace(":300", ":{cost}")).farmer.night_cost == cost
  }

  for bad in ["-1", "2.5", "1000001", "null"] {
    expect reason_for(newest.replace(":300", ":{bad}")).contains("night_cost")
  }
}

test "an older file opens even if a measure is named like the newer field" {
  text = each(before_changes, before_nights).replace(`"tin":2.00`, `"tin":2.00,"night_cost":0.50`)
  expect read(text).survey.towns[1].local_weights["night_cost"] == 0.5
}

test "a file opens even if its newest field is spelled with an escape" {
  expect read(newest.replace("night_cost", `\u006eight_cost`)).farmer.night_cost == 300
}

test "a file from before roads could change opens with the same figures" {
  expect read(
    each(before_changes, json.pretty(before_changes), before_changes.replace("42.50", "42.5"))
  ) == two_towns()
}

test "an older file opens with a road that's all blanks" {
  file = read(before_changes.replace(`{"travel_days":1,"haul_per_bag":200}`, "\{}"))
  expect file.survey.roads.values() == [Road {}]
}

test "a change that the page would refuse is refused in a file" {
  (good, bad) = each(
    ("2026-06-14", "2100-01-01"),
    (`days":3`, `days":91`),
    (":850", ":1000001"),
    (`"travel_days":3,"fare":850`, ""),
    (`{"2026-06-14"`, `{"2026-06-14":{"fare":1},"2026-06-14"`),
  )
  expect reason_for(before_nights.replace(good, bad)).contains("changes")
}

test "a closure that ends before it begins, or too late, is refused in a file" {
  text = before_nights.replace("2026-06-16", each("2026-06-14", "2100-01-01"))
  expect reason_for(text).contains("closures")
}

test "a newer file that has lost its changes or closures isn't taken for an older one" {
  lost = each(
    `,"closures":[]`,
    `,"closures":[{"first":"2026-06-12","last":"2026-06-12"}]`,
    `,"closures":[{"first":"2026-06-15","last":"2026-06-16"}]`,
    `,"changes":{"2026-06-14":{"travel_days":3,"fare":850}}`,
  )
  expect reason_for(each(before_nights, newest).replace(lost, "")) == "A part of it is missing."
}

test "of the fields that were added later, a file may lack just those that some format lacks" {
  added = [
    (`"kg"}},"closures":[]`, `"kg"}}`),
    (`"tin"}},"closures":[]`, `"tin"}}`),
    (`,"changes":{}`, ""),
    (`,"closures":[]}]]`, "}]]"),
    (`,"night_cost":0`, ""),
  ]
  for lacked in 0..32 {
    var text = write(two_towns())
    for i, (with_it, without_it) in added {
      if lacked & (1 << i) != 0 { text = text.replace(with_it, without_it) }
    }

    wanted = if lacked is 0b00000 | 0b10000 | 0b11111 {
      "It was read."
    } else {
      "A part of it is missing."
    }

    expect reason_for(text) == wanted and reason_for(json.pretty(text)) == wanted
  }
}

test "a file that's cut off anywhere is refused" {
  text = each(before_changes, before_nights, newest)
  for size in 1..text.size {
    expect could_be("renamed.txt", text[..size])
    expect reason_for(text[..size]) == "It’s cut short or garbled."
  }
}

test "a figure outside the page's limits is refused, and the reason says where it is" {
  (good, bad, place) = each(
    ("42.50", "0", "price"),
    ("42.50", "1000000.01", "price"),
    ("42.50", "42.505", "price"),
    ("2026-06-01", "2100-01-01", "entries"),
    ("2026-06-01", "2026-02-30", "entries"),
    ("2.00", "0.09", "local_weights"),
    ("2.25", "1000.01", "usual_weight"),
    ("[1,4]", "[1,7]", "weekdays"),
    ("[1,4]", "[]", "market_days"),
    (":40", ":-1", "cess_per_bag"),
    (":200", ":1000001", "haul_per_bag"),
    (`days":1`, `days":91`, "travel_days"),
    (":7", ":0", "bags"),
    (":7", ":1001", "bags"),
    (`delay":2`, `delay":91`, "news_delay"),
    (":9", ":-1", "shelf_life"),
  )
  expect reason_for(before_changes.replace(good, bad)).contains(place)
}

test "a part that's missing, misspelled or repeated isn't made up for" {
  (good, bad, reason) = each(
    (`"bags":7,`, "", "missing"),
    (`"cess_per_bag":40,`, "", "missing"),
    (`"has_guessed_days":true,`, "", "missing"),
    (`,"has_invented_quotes":true`, "", "missing"),
    (`,"entries":{"2026-06-02":{"price":80.00,"measure":"tin"}}`, "", "missing"),
    (`"home":"Kisii",`, "", "home"),
    ("haul_per_bag", "haul_per_bog", "haul_per_bog"),
    (`"roads":[`, `"roads":[[["Bomet","Kisii"],{}],`, "appears twice"),
    (`{"2026-06-02"`, `{"2026-06-02":{"price":9,"measure":"kg"},"2026-06-02"`, "2026-06-02"),
    (`"name":"Kisii"`, `"name":"BOMET"`, "A town"),
    (`"name":"Kisii"`, `"name":" "`, "A town"),
    (`"debe"`, `"tin"`, "A measure"),
    (`"debe"`, `"kg"`, "A measure"),
    (`"name":"Kisii"`, `"name":"Kisij"`, "A road"),
    (`["Bomet","Kisii"]`, `["Kisii","Bomet"]`, "A road"),
    (`"measure":"tin"`, `"measure":"tim"`, "A quote for Kisii"),
  )
  expect reason_for(before_changes.replace(good, bad)).contains(reason)
}

test "other JSON isn't taken for an empty survey" {
  expect read(
    each("\{}", `{"survey":{},"home":"","farmer":{}}`, json.encode(Survey {}))
  ) fails Damage { .. }
}

test "what an older page saved still gives a file that opens" {
  var file = two_towns()
  for name in ["Murang'a", "Murang’a"] {
    var twin = copy file.survey.towns[0]
    twin.name = name
    file.survey.towns.push(twin)
  }

  var with_stray_road = copy file
  with_stray_road.survey.roads[("Bomet", "Narok")] = Road { fare: 500 }
  expect read(write(with_stray_road)) == file
}
