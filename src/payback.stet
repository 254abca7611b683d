// Puts a price on a year's energy, and says how long a job takes to pay for itself.
import ./history { Day }

// Shade changes with the seasons, so only a whole year, give or take a few gaps, can be priced.
const min_days_with_readings = 330
const max_days_in_year = 366

// A price's units are thousandths for each kWh, which is a million milliwatt-hours.
const billion = 1_000_000_000

pub type Amount = Decimal(3)
pub type Money = Amount where 0 < it <= 1_000_000

// `price` is for a kWh, and `cost` is the job's.
pub data Quote { price: Money, cost: Money }

pub type Saving = Decimal(2)
pub type Years = Decimal(1)
pub data Payback { saves: Saving, years: Years }

// The days are those that have a compared reading, in order.
pub fn is_year(days: [Day]) -> Bool {
  days.size >= min_days_with_readings and days[days.size - 1] - days[0] < max_days_in_year
}

// `energy` is what the job gains in a year, in milliwatt-hours.
pub fn Quote.payback(self, energy: Size) -> Payback {
  require energy > 0

  // Each figure is the nearest to the exact one, and a half goes up.
  spec exact = energy * @price.units
  claim (2 * result.saves.units - 1) * 5_000_000 <= exact < (2 * result.saves.units + 1) * 5_000_000
  claim (2 * result.years.units - 1) * exact
    <= 20_000_000 * @cost.units
    < (2 * result.years.units + 1) * exact

  worth = i128(energy) * @price.units  // in billionths
  Payback {
    saves: Saving.units(rounded(worth * 100, billion)),
    years: Years.units(rounded(i128(@cost.units) * billion * 10, worth * 1_000)),
  }
}

fn rounded(amount: i128, divisor: i128) -> Int {
  require divisor > 0

  Int(amount.div_round(divisor, :half_up) else never)
}
