// What a load is worth, and what a trip leaves over. A load's value is the only figure that's ever
// rounded, so everything after it adds up exactly.

// A load is counted in standard bags, whatever a bag holds in the towns that it goes between.
pub const kilos_in_bag = 90

pub type Hundredths = Decimal(2)

// The upper limits are far above any real figure, and are there to catch a slip of the keys.
pub type Price = Hundredths where 0.01 <= it <= 1_000_000, "Enter 0.01 to 1,000,000 shillings."
pub type Kilos = Hundredths where 0.1 <= it <= 1000, "Enter 0.1 to 1,000 kilograms."
pub type Bags = Int where 1 <= it <= 1000, "Enter 1 to 1,000 bags."
pub type Charge = Int where 0 <= it <= 1_000_000, "Enter 0 to 1,000,000 whole shillings."

// What a load fetches when a measure that holds `weight` sells for `price`.
pub fn load_value(bags: Bags, price: Price, weight: Kilos) -> Int {
  // It's the nearest whole shilling, and half a shilling rounds up.
  spec error = result * weight.units - bags * 90 * price.units
  claim -weight.units < 2 * error <= weight.units
  claim result >= 0

  // A price and a weight both count in hundredths, which cancel.
  (2 * bags * kilos_in_bag * price.units + weight.units) / (2 * weight.units)
}

// What it costs to take maize to a town and sell it there, by the standard bag. Cess is the
// market's levy.
pub data Tariff { haul_per_bag: Charge, cess_per_bag: Charge, fare: Charge }

// One trip's books, in whole shillings. `home_value` is what the load would have fetched at home,
// which the farmer gives up, so it's one of the costs.
pub type Account {
  pub readonly proceeds: Int,
  pub readonly home_value: Int,
  pub readonly haul: Int,
  pub readonly cess: Int,
  pub readonly fare: Int,
  pub readonly nights_away: Int,
  pub readonly costs: Int,
  pub readonly gain: Int,
}
  claim @costs == @home_value + @haul + @cess + @fare + @nights_away
  claim @proceeds == @costs + @gain

pub fn Account.new(
  proceeds: Int,
  home_value: Int,
  bags: Bags,
  tariff: Tariff,
  nights: Int,
  night_cost: Charge,
) -> Account {
  proved require nights >= 0
  claim result.proceeds == proceeds and result.home_value == home_value
  claim result.haul == bags * tariff.haul_per_bag and result.cess == bags * tariff.cess_per_bag
  claim result.fare == tariff.fare and result.nights_away == nights * night_cost

  // The road never makes money by itself.
  claim result.gain <= proceeds - home_value

  haul = bags * tariff.haul_per_bag
  cess = bags * tariff.cess_per_bag
  nights_away = nights * night_cost
  costs = home_value + haul + cess + tariff.fare + nights_away
  Account {
    proceeds,
    home_value,
    haul,
    cess,
    fare: tariff.fare,
    nights_away,
    costs,
    gain: proceeds - costs,
  }
}

// Rounding never makes the town with the lower price for a kilogram look like the better one,
// whichever measures the two use.
pub proof fn rounding_opens_no_gap(bags: Bags, low: (Price, Kilos), high: (Price, Kilos)) {
  require low.0.units * high.1.units <= high.0.units * low.1.units
  claim load_value(bags, low.0, low.1) <= load_value(bags, high.0, high.1)
}
