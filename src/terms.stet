// The operator's prices and recall odds, and what a bundle saves under them.
import json { Json }

// The upper limits on the figures keep the arithmetic exact for a bundle of any size.
pub type Price = Decimal(6) where 0 <= it <= 1_000_000
pub type Odds = Decimal(6) where 0 <= it <= 1
pub type Months = Int where 1 <= it <= 1200
pub type Days = Int where 0 <= it <= 1_000_000

pub type ByteCount = Int where it >= 0
pub type Cents = i128

// The chance that a bundle is recalled within `Terms.months`, once it has been idle this long.
pub data Band { idle_days: Days, odds: Odds }

pub type Bands = List<Band>
  where it.size > 0, "needs at least one entry",
    every i in 1..it.size { it[i - 1].idle_days < it[i].idle_days }, "idle_days has to rise"

pub data Terms {
  months: Months,
  hot_per_gb_month: Price,
  cold_per_gb_month: Price,
  store_per_bundle: Price,
  recall_per_bundle: Price,
  recall_per_gb: Price,
  recall_odds: Bands,
}

pub Terms is Json

pub fn parse(source: [u8]) -> Terms { json.decode_strict<Terms>(source) }

// Returns the odds of the last band that a branch has reached, or none if it's too recent for any.
pub fn Terms.odds_after(self, idle_days: Int) -> Odds? {
  claim (result is none) == every band in @recall_odds { idle_days < band.idle_days }
  claim every i, band in @recall_odds {
    is_last_reached = band.idle_days <= idle_days
      and every later in @recall_odds[i + 1..] { idle_days < later.idle_days }
    if is_last_reached { result == band.odds }
  }

  @recall_odds.last_where(band => band.idle_days <= idle_days)?.odds
}

// Prices and odds are counted in millionths. So a price per GB times a number of bytes is counted
// in 10^-15 of the currency, and a price per bundle is multiplied by `bytes_per_gb` to match.
const bytes_per_gb = 1_000_000_000
const certain = 1_000_000
const units_per_cent = 10_000_000_000_000

// The expected saving with nothing rounded, in 10^-21 of the currency.
pub spec fn Terms.exact_saving(self, freed: Int, stored: Int, odds: Odds) -> Int {
  1_000_000 * (freed * @hot_per_gb_month.units * @months)
    - 1_000_000 * (stored * @cold_per_gb_month.units * @months)
    - 1_000_000 * 1_000_000_000 * @store_per_bundle.units
    - odds.units * (1_000_000_000 * @recall_per_bundle.units + stored * @recall_per_gb.units)
}

// Returns the expected saving of a bundle that frees `freed` bytes here and takes `stored` bytes in
// cold storage. It's negative for a loss.
pub fn Terms.saving(self, freed: ByteCount, stored: ByteCount, odds: Odds) -> Cents {
  claim never panics

  // It's the exact amount, rounded down to a cent.
  claim result * 10_000_000_000 * 1_000_000_000 <= @exact_saving(freed, stored, odds)
  claim @exact_saving(freed, stored, odds) < (result + 1) * 10_000_000_000 * 1_000_000_000

  // A bundle that frees nothing never looks worth sending.
  claim if freed == 0 { result <= 0 }

  hot_rent = i128(freed) * @hot_per_gb_month.units * @months
  cold_rent = i128(stored) * @cold_per_gb_month.units * @months
  storing = i128(bytes_per_gb) * @store_per_bundle.units
  recall = i128(bytes_per_gb) * @recall_per_bundle.units + i128(stored) * @recall_per_gb.units
  likely_recall = (recall * odds.units + (certain - 1)) / certain

  (hot_rent - cold_rent - storing - likely_recall).floor_div(units_per_cent)
}

// Returns what it costs to keep this many bytes here, rounded down.
pub fn Terms.hot_rent(self, bytes: i128) -> Cents {
  (bytes * @hot_per_gb_month.units * @months).floor_div(units_per_cent)
}
