// Which town, or which road, a name stands for.
part of survey

pub fn is_same_name(a: Str, b: Str) -> Bool { a == b or unicode.name_key(a) == unicode.name_key(b) }

// An edit finds its town by this, so that one for a town that has gone can't land on another that
// differs only by an apostrophe.
pub fn Survey.find_town(self, name: Str) -> Size? {
  claim if result is some(place) {
    place < @towns.size and is_same_name(@towns[place].name, name)
  } else {
    every town in @towns { not is_same_name(town.name, name) }
  }

  @towns.find_where(town => is_same_name(town.name, name))
}

// Phones curl an apostrophe, so which one a name has doesn't make it another town.
pub fn town_key(name: Str) -> Text { unicode.name_key(name).replace("’", "'").replace("‘", "'") }

// The town that someone means by a name. An older survey may have several that differ only by their
// apostrophes, and each of those takes its own spelling.
pub fn Survey.town_meant_by(self, name: Str) -> Size? {
  claim if result is some(place) {
    place < @towns.size and town_key(@towns[place].name) == town_key(name)
  } else {
    every town in @towns { town_key(town.name) != town_key(name) }
  }

  claim result is none or @find_town(name) is none or result == @find_town(name)

  wanted = town_key(name)
  first = try @towns.find_where(town => town_key(town.name) == wanted)
  @find_town(name) else first
}

// A road is the same in both directions.
pub fn road_key(a: Str, b: Str) -> (Text, Text) {
  if a < b { (a, b) } else { (b, a) }
}

// The key of the road between two towns, unless one of them has gone.
pub fn Survey.find_road(self, a: Str, b: Str) -> (Text, Text)? {
  road_key(@towns[try @find_town(a)].name, @towns[try @find_town(b)].name)
}
