import ./samples

const small_table = `
  {"currency": "USD",
  "classes": [{"name": "hot", "per_gb_month": 0.023}, {"name": "cold", "per_gb_month": 0.00099}],
  "transfer": [{"from_gb": 0, "per_gb": 0}, {"from_gb": 100, "per_gb": 0.09}]}
  `

// Returns why the small table is refused after one edit.
fn refusal(before: Str, after: Str) -> Text {
  _ = PriceTable.from_json(small_table.replace(before, after)) catch e { return "{e}" }
  "accepted"
}

test "a table is read with its defaults" {
  table = PriceTable.from_json(small_table)
  expect table.bytes_per_gb == 1_073_741_824 and table.hours_per_month == 730
  expect table.classes[1] == StorageClass { name: "cold", per_gb_month: 0.00099 }
  expect table.find_class("cold") == 1
  expect table.find_class("Cold") is none
  expect table.is_cheaper(1, than: 0)
  expect not table.is_cheaper(0, than: 1) and not table.is_cheaper(0, than: 0)
}

test "classes are ranked by their storage price, wherever they are in the table" {
  table = samples.unordered_table()
  cheaper_than = List.filled_by(4, than => [0, 1, 2, 3].filter(id => table.is_cheaper(id, than)))
  expect cheaper_than == [[1], [], [1], [0, 1, 2]]
}

test "a mistake in a table is refused, with its place" {
  expect refusal("0.023", "-0.023") == `"classes[0].per_gb_month": can't be negative`
  expect refusal("0.023", "0.00000000001").contains("at most 10 digits after the point")
  expect refusal("0.023", `0.023, "minimum_day": 30`).contains("minimum_day isn't allowed here")
  expect refusal("0.023", `0.023, "per_gb_month": 30`).contains("appears twice")
  expect refusal("0.023", `0.023, "minimum_days": -1`).contains("must be at least 0")
  expect refusal("cold", "hot") == `"classes": must have different names`
  expect refusal("cold", " ") == `"classes[1].name": can't be blank`
  expect refusal(`"from_gb": 0`, `"from_gb": 1`).contains("a tier whose from_gb is 0")
  expect refusal(`"from_gb": 100`, `"from_gb": 0`) == `"transfer": must be in rising order`
  expect refusal(`"USD"`, `"USD", "hours_per_month": 0`) == `"hours_per_month": must be at least 1`
}
