import ./history { Object, Read }
import ./samples {
  archive, cool, day, delete, get, hot, move, plain, put, sample_table, unordered_table, versioned,
}
import ./time_units { micros_per_day }
import ./timeline { replay }

fn june_usage(object: Object) -> Usage {
  Usage.of(replay(object, sample_table()), sample_table(), Period { from: day(0), until: day(30) })
}

fn Usage.has(self, class: ClassId, charge: Charge, quantity: Int) -> Bool {
  (@quantities.get((class, charge)) else Nat.zero()) == exact.whole(quantity)
}

test "a request is billed to the class that the version is in, or moves to" {
  usage = june_usage(plain([put(0, 7, "hot"), get(1), move(2, "archive"), get(3), delete(4)]))
  expect usage.has(hot, :writes, 1) and usage.has(hot, :reads, 1)
  expect usage.has(archive, :moves_in, 1) and usage.has(archive, :reads, 1)
  expect usage.has(archive, :deletes, 1) and usage.has(hot, :deletes, 0)
}

test "requests outside the period aren't billed" {
  usage = june_usage(plain([put(-1, 7, "hot"), get(-1), get(0), get(30)]))
  expect usage.has(hot, :writes, 0) and usage.has(hot, :reads, 1)
  expect usage.transferred_bytes == exact.whole(7)
}

test "retrieval counts the real bytes, and an internal read isn't transfer" {
  usage = june_usage(plain([
    put(0, 100, "cool"),
    :read(Read { at: day(1), bytes: 10, count: 3 }),
    :read(Read { at: day(1), internal: true }),
  ]))
  expect usage.has(cool, :reads, 4) and usage.has(cool, :retrieval, 130)
  expect usage.transferred_bytes == exact.whole(30)
}

test "only a move to a more expensive class is a retrieval" {
  usage = june_usage(plain([put(0, 100, "cool"), move(1, "archive"), move(2, "hot")]))
  expect usage.has(cool, :retrieval, 0) and usage.has(archive, :retrieval, 100)
  expect usage.transferred_bytes.is_zero()
}

test "a move is a retrieval by the classes' prices, and not if they're the same" {
  table = unordered_table()
  classes = table.classes.map(class => class.name)
  from = each(0..4)
  to = each(0..4)
  object = plain([put(0, 100, classes[from]), move(1, classes[to])])
  usage = Usage.of(replay(object, table), table, Period { from: day(0), until: day(30) })
  is_retrieval = (classes[from] == "vault" or classes[to] == "fast") and from != to
  expect usage.has(from, :retrieval, if is_retrieval { 100 } else { 0 })
}

test "an overwrite is an early removal, unless the old version is kept" {
  events = [put(0, 1, "archive"), put(10, 1, "hot")]
  expect june_usage(plain(events)).has(archive, :early_removal, 170 * micros_per_day)
  expect june_usage(versioned(events)).has(archive, :early_removal, 0)
  expect june_usage(versioned(events)).has(archive, :old_versions, 20 * micros_per_day)
}

test "an old version's minimum stay runs from when it entered the class" {
  usage = june_usage(versioned([put(-100, 1, "archive"), delete(-50), delete(10, version: 1)]))
  expect usage.has(archive, :early_removal, 70 * micros_per_day)
}

test "usage adds up" {
  var usage = june_usage(plain([put(0, 7, "hot"), get(1)]))
  usage.add_all(june_usage(plain([put(0, 5, "hot"), get(1)])))
  expect usage.has(hot, :writes, 2) and usage.transferred_bytes == exact.whole(12)
}
