import ../words

test "a price and a date are read exactly, up to their limits and no further" {
  (date, price, wanted) = each(
    ("1970-01-01", "0.01", "1970-01-01 0.01"),
    ("2099-12-31", "1,000,000", "2099-12-31 1000000.00"),
    (" 2028-02-29 ", " 42.5 ", "2028-02-29 42.50"),
    ("2026-06-02", "0.500", "2026-06-02 0.50"),
    ("2026-06-02", "1000.500", "2026-06-02 1000.50"),
    ("2026-06-02", "1e3", "price"),
    ("2026-06-02", "999.500", "price"),
    ("1969-12-31", "42", "date"),
    ("2100-01-01", "42", "date"),
    ("2026-06-02", "1,000,000.01", "price"),
    ("2026-06-02", "-42", "price"),
    ("2026-06-02", "3.500,00", "price"),
    ("2026-06-02", "3 500", "price"),
    ("2026-06-02", "0,500", "price"),
    ("2026-06-02", "99999999999999999999", "price"),
  )
  report = read_report(date, "Kisii", price, "kg") catch mistake {
    expect wanted == match mistake {
      :date => "date"
      :price => "price"
      else => "another mistake"
    }

    return
  }

  expect "{report.date} {report.price}" == wanted
}

// The digits are drawn apart from their size, since the round figures are the ones that get
// misread.
type Digits = Int where 1 <= it <= 9999
type Zeros = Int where 0 <= it <= 4

test "a price is read as it was meant or not at all, whoever wrote it" (
  digits: Digits,
  zeros: Zeros,
) {
  price = Price.units(digits * 10.pow(zeros))
  (plain, short) = ("{price}", words.decimal(price))
  for text in [plain, "{plain}00", plain.with_commas(), short, short.replace(",", "")] {
    expect read_price(text) == price
  }

  (thousands, point) = each((".", ","), (" ", ","), ("", ","), (" ", "."), ("'", "."))
  foreign = short.split(',').list().map(part => part.replace(".", point)).join(thousands)
  expect (read_price(foreign) else price) == price
}

test "a price with a letter for one of its digits is refused" (digits: Digits, at: u8) {
  text = "{digits}"
  (slip, letter) = (Int(at) % text.size, each("e", "E", "o", "l", "x"))
  expect read_price("{text[..slip]}{letter}{text[slip + 1..]}") is none
}

fn figures_in(days: Str, hauling: Str, fare: Str) -> Change {
  entered = WrittenChange { date: "2026-06-14", from: "Narok", to: "Bomet", days, hauling, fare }
  read_change(entered, Map.of(["Bomet", "Narok"], name => (name, name))).change
}

test "a figure is read up to its limits, and nothing isn't a blank" {
  expect figures_in("90", "1,000,000", " 1200 ")
    == Change { travel_days: 90, haul_per_bag: 1_000_000, fare: 1200 }
  expect figures_in("0", "", " ") == Change { travel_days: 0 }
  expect figures_in("", "0", "") == Change { haul_per_bag: 0 }
  expect figures_in("", "", "0") == Change { fare: 0 }
  expect figures_in("", " ", "") fails Mistake.no_figure
}

test "a figure that could be misread is refused, and isn't taken for a blank" {
  bad = each(
    "-1",
    "2.5",
    "1.000",
    "4,50",
    "0,500",
    ",",
    "1e1",
    "1 0",
    "lots",
    "1000001",
    "9".repeat(20),
  )
  expect figures_in(bad, "1", "1") fails Mistake.days
  expect figures_in("1", bad, "1") fails Mistake.hauling
  expect figures_in("1", "1", bad) fails Mistake.fare
  expect figures_in("91", "", "") fails Mistake.days
}
