fn offer(perch: Perch, at: Square) -> Offer { Offer { perch, at, has_ramp: false } }
fn laddered(perch: Perch, at: Square) -> Offer { Offer { perch, at, has_ramp: true } }
fn augusta(at: Square) -> Sleeper { Sleeper { hen: :augusta, at } }
fn maureen(at: Square) -> Sleeper { Sleeper { hen: :maureen, at } }

test "nearest beats highest" {
  expect settle([augusta(0)], [laddered(:weathervane, 1), offer(:bucket, 0)]) == [1]
}

test "of two perches as near, a hen takes the higher" {
  expect settle([augusta(1)], [offer(:bucket, 0), offer(:churn, 2)]) == [1]
}

test "there's no time to shove: the hen on the spot keeps her perch" {
  expect settle([augusta(1), maureen(0)], [laddered(:weathervane, 0)]) == [none, 0]
}

test "a dead heat goes to the senior, and the other runs on" {
  offers = [laddered(:weathervane, 0), offer(:boat, 8)]
  expect settle([augusta(0), maureen(0)], offers) == [0, 1]
}

test "Maureen needs a ramp for anything above the churn" {
  expect settle([maureen(0)], [offer(:gatepost, 0), offer(:churn, 8)]) == [1]
  expect settle([maureen(0)], [laddered(:gatepost, 0), offer(:churn, 8)]) == [0]
}

expect settle([maureen(0)], []) == [none] and settle([], [offer(:boat, 0)]).is_empty()

test "hens on the ground come last, in their old order" {
  berths = [
    Berth { hen: :prudence, perch: none },
    Berth { hen: :augusta, perch: :boat },
    Berth { hen: :denise, perch: none },
    Berth { hen: :maureen, perch: :hat },
  ]
  expect new_order(berths).map(berth => berth.hen) == [:maureen, :augusta, :prudence, :denise]
}
