import ./prices { Tier }
import ./samples { sample_table }

// With GBs of 10 bytes, the sample's tiers start at 0, 1,000 and 10,000 bytes.
fn shares(bytes: Int) -> Text { "{split(exact.whole(bytes), sample_table().transfer, 10)}" }

test "bytes fill the tiers in order" {
  expect shares(0) == "[0, 0, 0]"
  expect shares(1_000) == "[1000, 0, 0]"
  expect shares(1_001) == "[1000, 1, 0]"
  expect shares(50_000) == "[1000, 9000, 40000]"
}

test "a single tier takes everything" {
  expect split(exact.whole(77), [Tier { from_gb: 0, per_gb: 1 }], 10) == [exact.whole(77)]
}
