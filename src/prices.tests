// Terms for the model, with its own arithmetic and none of src/terms.stet's.
import random

// Prices and odds are in millionths. Each band has its days and its odds.
pub data Prices {
  months: Int,
  hot: Int,
  cold: Int,
  store: Int,
  recall: Int,
  recall_per_gb: Int,
  bands: List<(Int, Int)>,
}

pub const million = 1_000_000
const gb = 1_000_000_000

// The same figures as `samples.simple_terms`.
pub fn simple_prices() -> Prices {
  Prices {
    months: 10,
    hot: 110_000,
    cold: 10_000,
    store: 2 * million,
    recall: 10 * million,
    recall_per_gb: 0,
    bands: [(100, 500_000), (1000, 100_000)],
  }
}

// Keeping `unit` bytes costs about as much as a bundle's fees, so the choice is often close. Any
// figure can be 0, cold storage can be the dearer, and the odds can rise with age.
pub fn random_prices(edit rng: random.Rng, unit: Int) -> Prices {
  months = 1 + rng.below(60)
  per_gb = million * gb / unit
  Prices {
    months,
    hot: figure(edit rng, 2 * per_gb / months),
    cold: figure(edit rng, per_gb / months / 6),
    store: figure(edit rng, million),
    recall: figure(edit rng, 3 * million),
    recall_per_gb: figure(edit rng, per_gb / 4),
    bands: random_bands(edit rng),
  }
}

fn figure(edit rng: random.Rng, most: Int) -> Int {
  match rng.below(10) {
    0 => 0
    1 => most
    else => rng.below(most + 1)
  }
}

fn random_bands(edit rng: random.Rng) -> List<(Int, Int)> {
  var bands = List<(Int, Int)>()
  for (days, one_in) in [(0, 8), (1, 8), (100, 3), (1000, 2), (1001, 3), (3000, 3)] {
    if rng.below(one_in) == 0 { bands.push((days, figure(edit rng, million))) }
  }

  if bands.is_empty() { [(100, million / 2)] } else { bands }
}

// Writes millionths as a decimal number.
pub fn decimal(units: Int) -> Text {
  "{units / million}.{(units % million).zero_pad(6)}".without_trailing_zeros()
}

pub fn Prices.json(self) -> Text {
  bands = @bands.map(((days, odds)) => "\{\"idle_days\": {days}, \"odds\": {decimal(odds)}}")
  """
    \{
      "months": {@months},
      "hot_per_gb_month": {decimal(@hot)},
      "cold_per_gb_month": {decimal(@cold)},
      "store_per_bundle": {decimal(@store)},
      "recall_per_bundle": {decimal(@recall)},
      "recall_per_gb": {decimal(@recall_per_gb)},
      "recall_odds": [{bands.join(", ")}]
    }
    """
}

// Returns none if that's too recent for any band.
pub fn Prices.odds(self, idle_days: Int) -> Int? {
  @bands.filter(band => band.0 <= idle_days).max_by(band => band.0)?.1
}

// README.md's formula as one fraction, rounded down to a cent.
pub fn Prices.cents(self, freed: Int, stored: Int, odds: Int) -> Int {
  rent = i128(@months) * (i128(@hot) * freed - i128(@cold) * stored)
  recall = i128(@recall) * gb + i128(@recall_per_gb) * stored
  saving = (rent - i128(@store) * gb) * million - recall * odds
  Int((saving * 100).floor_div(i128(million) * million * gb))
}

test "the model's sums were checked by hand" {
  expect simple_prices().cents(10 * gb, 10 * gb, 100_000) == 700
  expect Prices { ..simple_prices(), recall_per_gb: million }.cents(gb, 2 * gb, 500_000) == -710
  expect simple_prices().odds(99) is none and simple_prices().odds(1000) == 100_000
}
