import json

const example: Str = embed "../example-terms.json"

const gb = 1_000_000_000

test "savings that were worked out by hand" {
  terms = parse(example)
  expect terms.saving(100 * gb, 100 * gb, 0.1) == 6090  // 72 - 3.60 - 5 - 0.1 * (20 + 5)
  expect terms.saving(100 * gb, 100 * gb, 0.5) == 5090
  expect terms.saving(0, 100 * gb, 0.1) == -1110
  expect terms.saving(0, 0, 0) == -500
}

test "a fraction of a cent is never rounded into a saving" {
  terms = parse(example)
  expect terms.saving(100 * gb - 1, 100 * gb, 0.1) == 6089
  expect terms.saving(0, 1, 0) == -501
}

test "the largest bundle can be priced at the highest prices" {
  terms = Terms { ..parse(example), months: 1200, hot_per_gb_month: 1e6, recall_per_gb: 1e6 }
  expect terms.saving(Int.max_value(), Int.max_value(), 1) > Int.max_value()
}

test "a band starts on its own day" {
  terms = parse(example)
  expect terms.odds_after(each(-1, 0, 364)) is none
  expect terms.odds_after(each(365, 1094)) == 0.5
  expect terms.odds_after(each(1095, Int.max_value())) == 0.1
}

test "figures that make no sense are refused" {
  (good, bad) = each(
    ("36", "0"),
    ("0.02", "-0.02"),
    ("0.02", "0.0200001"),
    ("0.5", "1.5"),
    ("365", "-1"),
    ("1095", "365"),
    ("1095", "30"),
    (`"store_per_bundle": 5,`, ""),
    (`"months": 36,`, `"months": 36, "years": 3,`),
    (`{"idle_days": 365, "odds": 0.5}, {"idle_days": 1095, "odds": 0.1}`, ""),
  )
  expect parse(example.replace(good, bad)) fails json.Error { .. }
}
