import ./samples {
  delete, expire, get, move, plain, put, refusal, sample_table, transition, trim, versioned,
}

// Returns the written-out events that come after the first few.
fn written(object: Object, lifecycle: [Rule], after: Size) -> List<Event> {
  copy write_out(object, lifecycle, sample_table()).object.events[after..]
}

test "all of a moment's own events come before its actions" {
  object = plain([put(0, 5, "hot"), get(0), put(0, 5, "hot")])
  expect written(object, [expire(0)], after: 0) == object.events + [delete(0)]
}

test "a version that a rule makes old can be acted on at the same moment" {
  object = versioned([put(0, 5, "hot"), put(1, 5, "hot")])
  expect written(object, [trim(0, keep_newest: 1), expire(2)], after: 2)
    == [delete(3), delete(3, version: 1)]
  expect written(object, [trim(0), expire(2)], after: 2)
    == [delete(1, version: 1), delete(3), delete(3, version: 2)]
}

test "a version is kept again when newer old ones are deleted or come back" {
  puts = [put(0, 5, "hot"), put(1, 5, "hot"), put(2, 5, "hot")]
  object = versioned(puts + [delete(3, version: each(2, 3)), put(20, 5, "hot")])
  expect written(object, [trim(5, keep_newest: 1)], after: 5) == [delete(20, version: 1)]
}

test "an old version also waits after a move to a higher price" {
  object = versioned([put(0, 5, "archive"), put(1, 5, "hot"), move(3, "hot", version: 1)])
  expect written(object, [Rule { ..transition(5, "cool"), old: true }], after: 3)
    == [move(8, "cool", version: 1)]
}

test "a rule is tried though only a later version, or a later class, is one that it's for" {
  sizes = plain([put(0, 5, "hot"), put(2, 6, "hot"), put(4, 5, "hot")])
  expect written(sizes, [Rule { ..expire(1), min_bytes: 6 }], after: 2)
    == [delete(3), put(4, 5, "hot")]

  classes = plain([put(0, 5, "archive"), move(2, "hot"), put(4, 5, "archive")])
  expect written(classes, [transition(1, "cool")], after: 2)
    == [move(3, "cool", version: 1), put(4, 5, "archive")]
}

test "deletes of a version that a rule has removed are accepted" {
  late: List<Event> = [delete(5, version: 1), delete(6, version: 1)]
  expect written(plain([put(0, 5, "hot")] + late), [expire(1)], after: 1) == [delete(1)] + late
  expect written(versioned([put(0, 5, "hot")] + late), [expire(1), trim(1)], after: 1)
    == [delete(1), delete(2, version: 1)] + late
}

test "a delete by number can be repeated under rules" {
  events = [put(0, 5, "hot"), delete(5, version: 1), delete(6, version: 1)]
  expect refusal(versioned(events), [expire(1)]) == "accepted"
  expect refusal(plain(events), [expire(5)]) == "accepted"
}

test "a refusal numbers the supplied events, including a delete that did nothing" {
  lifecycle = [transition(1, "cool"), transition(2, "archive"), expire(3)]
  (event, mistake) = each(
    (get(9), "the object has no current version"),
    (move(9, "hot", version: 1), "version 1 has been deleted"),
    (delete(9, version: Int.max_value()), "version {Int.max_value()} hasn't been put"),
    (put(7, 5, "hot"), "it's earlier than the event before it"),
    (delete(7, version: 1), "it's earlier than the event before it"),
  )
  object = plain([put(0, 5, "hot"), delete(8, version: 1), event])
  expect refusal(object, lifecycle) == "3: {mistake}"
}
