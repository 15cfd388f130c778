import ./history { History, Read }
import ./samples { cool, day, delete, get, move, plain, put, refusal, sample_table, versioned }

// Returns when each version became old, and when it was deleted.
fn endings(object: Object) -> List<(Moment?, Moment?)> {
  replay(object, sample_table()).versions.map(version => (version.retired(), version.deleted()))
}

test "without versioning, an overwrite or a delete removes the version" {
  expect endings(plain([put(0, 5, "hot"), put(1, 5, "hot"), delete(2)]))
    == [(none, day(1)), (none, day(2))]
}

test "with versioning, a version is kept until it's deleted by its number" {
  expect endings(versioned([put(0, 5, "hot"), put(1, 5, "hot"), delete(2), delete(3, version: 1)]))
    == [(day(1), day(3)), (day(2), none)]
}

test "a put after a delete leaves the time at which the version became old" {
  expect endings(versioned([put(0, 5, "hot"), delete(1), put(2, 5, "hot")]))
    == [(day(1), none), (none, none)]
}

test "without versioning, there's nothing to roll back to" {
  events = [put(0, 5, "hot"), put(1, 5, "hot"), delete(2, version: 2), get(3)]
  expect refusal(plain(events)) == "4: the object has no current version"
  expect refusal(versioned(events)) == "accepted"
}

test "a rollback doesn't free the version's number" {
  events = [put(0, 5, "hot"), put(1, 5, "hot"), delete(2, version: 2), put(3, 5, "hot")]
  expect refusal(versioned(events + [get(4, version: 2)])) == "5: version 2 has been deleted"
  expect refusal(versioned(events + [get(4, version: 3)])) == "accepted"
}

test "a move to the same class does nothing" {
  timeline = replay(plain([put(0, 5, "cool"), move(1, "cool")]), sample_table())
  expect timeline.versions[0].stays().map(stay => (stay.class, stay.from, stay.until))
    == [(cool, day(0), none)]
  expect timeline.requests.size == 1
}

test "an event that can't have happened is refused" {
  first = put(1, 5, "hot")
  expect refusal(plain([first, get(0)])) == "2: it's earlier than the event before it"
  expect refusal(plain([first, get(1)])) == "accepted"
  expect refusal(plain([put(0, 5, "warm")])) == `1: the price table has no class "warm"`
  expect refusal(plain([first, move(1, "warm")])) == `2: the price table has no class "warm"`
  expect refusal(plain([get(0)])) == "1: the object has no current version"
  expect refusal(versioned([first, delete(2), get(3)])) == "3: the object has no current version"
  expect refusal(versioned([first, delete(2), get(3, version: 1)])) == "accepted"
  expect refusal(plain([first, get(2, version: 2)])) == "2: version 2 hasn't been put"
  expect refusal(plain([first, first, get(2, version: 1)])) == "3: version 1 has been deleted"
  expect refusal(plain([first, :read(Read { at: day(2), bytes: 6 })]))
    == "2: it reads more than the version's 5 bytes"
}

test "a delete with no number does nothing if nothing is current" {
  keeps_versions = each(false, true)
  events = [put(0, 5, "hot"), each(delete(1), delete(1, version: 1))]
  once = Object { key: "a", keeps_versions, events }
  again = Object { ..once, events: events + [delete(1), delete(2)] }
  expect replay(again, sample_table()).versions == replay(once, sample_table()).versions
  expect replay(again, sample_table()).requests == replay(once, sample_table()).requests
}

test "a repeated delete makes no other event possible" {
  keeps_versions = each(false, true)
  events = [put(0, 5, "hot"), delete(1, version: 1), each(delete(3), delete(3, version: 1))]
  (event, mistake) = each(
    (delete(2), "it's earlier than the event before it"),
    (delete(2, version: 1), "it's earlier than the event before it"),
    (get(4, version: 1), "version 1 has been deleted"),
    (move(4, "cool", version: 1), "version 1 has been deleted"),
    (delete(4, version: 2), "version 2 hasn't been put"),
    (get(4), "the object has no current version"),
    (move(4, "cool"), "the object has no current version"),
  )
  expect refusal(Object { key: "a", keeps_versions, events: events + [event] }) == "4: {mistake}"
}

test "a history is read from JSON" {
  source = `
    {"objects": [{"key": "a", "keeps_versions": true, "events": [
      {"op": "put", "at": "2026-06-01T02:00:00+02:00", "bytes": 5, "class": "hot"},
      {"op": "move", "at": "2026-06-02T00:00:00Z", "class": "cool"},
      {"op": "read", "at": "2026-06-03T00:00:00Z"},
      {"op": "delete", "at": "2026-06-04T00:00:00Z", "version": 1}]}]}
    `
  expect History.from_json(source).objects
    == [versioned([put(0, 5, "hot"), move(1, "cool"), get(2), delete(3, version: 1)])]
  expect History.from_json(source.replace(`"version"`, `"verison"`)) fails _
  expect History.from_json(source.replace("5,", "-5,")) fails _
}
