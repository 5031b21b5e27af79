import ./fixtures { small_outline, valuables, watches }
import ./order { usual_order }
import ./settlement { settle }

test "reductions are added up by their stage" {
  sheet = settle(small_outline(), usual_order)
  expect Totals.of(sheet.lines) == Totals {
    claimed: 1_150_000,
    lost: ByCause { unfiled: 500.00, depreciation: 1000.00, deductibles: 1000.00, limits: 5880.00 },
    paid: 312_000,
  }

  expect totals_within(sheet, watches) == Totals {
    claimed: 500_000,
    lost: ByCause { deductibles: 500.00, limits: 3540.00 },
    paid: 96_000,
  }
}

test "a limit has room left over when one above it cuts deeper" {
  sheet = settle(small_outline(), usual_order)
  expect usage_of(sheet, valuables)
    == Usage { limit: 400_000, earlier: 100_000, now: 240_000, held_back: 300_000 }
  expect usage_of(sheet, valuables)?.left() == 60_000
  expect usage_of(sheet, watches) is none
}
