import ./bill { Bill }
import ./history { History }
import ./samples {
  delete, gb, get, june, move, plain, put, sample_table, unordered_table, versioned,
}

fn named(take objects: List<Object>, table: PriceTable = sample_table()) -> List<Text> {
  Bill(table, History { objects }, june).costlier.map(found => {
    "{found.key}: {found.used_classes.join("+")} {found.cost.to_fixed(6)}, "
      + "{found.better_class} {found.better_cost.to_fixed(6)}, "
      + "for {found.causes.map(cause => cause.name).join("+")}"
  })
}

test "an object that's left alone in a cheap class isn't named" {
  expect named([plain([put(-9, gb, "archive")])]).is_empty()
  expect named([plain([put(-9, 1, "hot"), get(1), delete(2)])]).is_empty()
}

test "a small object is named for its padding, however little that costs" {
  expect named([plain([put(-9, 1_000, "cool")])]) == ["a: cool 0.000001, hot 0.000000, for padding"]
}

test "an object that costs the same isn't named" {
  expect named([plain([put(-9, 64_000, "cool")])]).is_empty()
  expect named([plain([put(-9, 63_999, "cool")])]).size == 1
}

test "an object that's read often is named for its retrieval" {
  expect named([plain([put(-9, gb, "cool"), get(1), get(2)])])
    == ["a: cool 0.032000, hot 0.020800, for reads+retrieval"]
}

test "a short stay is named for its early removal, and for the move that it took" {
  expect named([plain([put(-9, gb, "hot"), move(0, "cool"), delete(3)])])
    == ["a: cool 0.020000, hot 0.002000, for early_removal+moves_in"]
}

test "the better class needn't be the most expensive one" {
  expect named([plain([put(-170, 100 * gb, "archive"), delete(15)])]).is_empty()
  expect named([plain([put(-40, 100 * gb, "archive"), delete(15)])])
    == ["a: archive 0.953333, cool 0.500000, for early_removal+deletes"]
}

test "of two better classes that tie, the first in the table is given" {
  objects = [plain([put(-9, gb, "vault"), get(1)])]
  table = unordered_table()
  expect named(objects, table) == ["a: vault 0.052000, east 0.020000, for retrieval"]
  expect named(objects, PriceTable { ..table, classes: table.classes.reversed() })
    == ["a: vault 0.052000, west 0.020000, for retrieval"]
}

test "a class with the same storage price isn't a cheaper one" {
  var classes = copy unordered_table().classes
  classes[2].per_gb_retrieved = 0
  table = PriceTable { ..unordered_table(), classes }
  expect named([plain([put(-9, gb, "east"), get(1)])], table).is_empty()
}

test "an old version counts toward its object" {
  expect named([versioned([put(-9, 1, "cool"), put(-8, gb, "hot")])]).size == 1
}

test "the largest extra cost comes first, and ties keep the history's order" {
  small = [put(-9, 1, "cool")]
  objects = [
    Object { key: "z", events: small },
    Object { key: "y", events: small },
    Object { key: "x", events: [put(-9, gb, "cool"), get(1), get(2)] },
  ]
  expect named(objects).map(line => line[..1]) == ["x", "z", "y"]
}
