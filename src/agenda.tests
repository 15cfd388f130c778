import ./lifecycle { Rule }
import ./prices { ClassId, PriceTable }
import ./samples {
  archive, cool, day, expire, hot, sample_table, transition, trim, unordered_table,
}

fn current(class: ClassId = hot) -> Tracked {
  Tracked { size: 5, class, since: day(0), status: :current, uploaded: day(0) }
}

fn retained() -> Tracked {
  Tracked { ..current(), status: :retained, became_old: day(2) }
}

// Returns the time, version and rule of the first action, as of day 3, for the key "logs/a".
fn first_action(
  lifecycle: [Rule],
  tracked: [Tracked],
  table: PriceTable = sample_table(),
) -> (Moment, Size, Size)? {
  scope = Scope { key: "logs/a", keeps_versions: true, lifecycle, table }
  bounds = Bounds { most_versions: tracked.size, most_bytes: 999, highest_price: Int.max_value() }
  var agenda = Agenda(bounds, scope)
  expect agenda.next(day(3), scope) is none
  for index, version in tracked { agenda.update(index, version, scope) }
  agenda.next(none, scope).map(action => (action.at, action.version, action.rule))
}

fn due(rule: Rule, version: Tracked = current()) -> Moment? {
  first_action([rule], [version]).map(action => action.0)
}

test "a rule is for its prefix, its sizes, and either the current version or old ones" {
  expect due(Rule { ..expire(5), prefix: "logs/", min_bytes: 5 }) == day(5)
  expect due(Rule { ..expire(5), prefix: each("Logs/", "ogs", "logs/ab") }) is none
  expect due(Rule { ..expire(5), min_bytes: 6 }, current(cool)) is none
  expect due(expire(5), retained()) is none
  expect due(trim(5)) is none
  expect due(trim(5), retained()) == day(7)
}

test "a rule acts from its start, before its end, and never in the past" {
  expect due(expire(1)) == day(3)
  expect due(Rule { ..expire(5), from: day(9) }) == day(9)
  expect due(Rule { ..expire(5), until: day(5) }) is none
  expect due(Rule { ..expire(5), until: day(5) + 1us }) == day(5)
}

test "a wait that's longer than all time never ends" {
  expect due(expire(each(7_000_000, Int.max_value()))) is none
}

test "a move goes only to a lower price, and waits again after a move to a higher one" {
  expect due(transition(5, "cool"), current(each(cool, archive))) is none
  expect first_action([transition(5, "west")], [current(0)], unordered_table()) is none

  raised = Tracked { ..current(), raised: day(2) }
  expect due(transition(5, "cool"), raised) == day(7)
  expect due(expire(5), raised) == day(5)
}

test "at one moment a delete comes first, then the lowest price, and then the first listed" {
  moves = [transition(5, "cool"), transition(5, "archive"), transition(5, "archive")]
  expect first_action(moves, [current()]) == (day(5), 0, 1)
  expect first_action(moves + [expire(5), expire(5)], [current()]) == (day(5), 0, 3)
}

test "at one moment the current version comes first, and then the oldest" {
  tracked = [retained(), retained(), current()]
  expect first_action([trim(3), transition(5, "cool")], tracked) == (day(5), 2, 1)
  expect first_action([trim(3)], tracked) == (day(5), 0, 0)
}

test "keep_newest counts only the newer versions that are old and still stored" {
  rule = trim(3, keep_newest: 2)
  gone = Tracked { ..current(), status: :deleted }
  expect first_action([rule], [gone, retained(), gone, retained(), current()]) is none
  expect first_action([rule], [gone, retained(), gone, retained(), retained()]) == (day(5), 1, 0)
}
