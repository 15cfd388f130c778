import json
import ./history { History, Object }
import ./lifecycle { Rule }
import ./prices { PriceTable, StorageClass }
import ./samples { expire, june, plain, put, sample_table, varied_history }

// Each object is named, for its padding, in the order of the keys.
fn report(keys: [Text]) -> Text {
  objects = keys.map(key => Object { key, events: [put(-9, 1_000, "cool")] })
  render(Bill(sample_table(), History { objects }, june))
}

test "a report has the table's currency, the last tier, and every class of a named object" {
  table = PriceTable { ..sample_table(), currency: "EUR" }
  rows = render(Bill(table, varied_history(), june)).lines().map(with_single_spaces)
  expect rows[0] == "Storage bill for 2026-06, in EUR"
  expect rows.has("transfer, over 1000 GB 1002.000000 GB 0.05 each 50.10")
  expect rows.last_items(2) == [
    "moved cool, archive 0.09840000 0.10400000 hot 0.02080000 0.03180000 "
      + "early removal, reads, moves in, retrieval",
    "small cool 0.00000128 0.00500166 hot 0.00000002 0.00500003 small-object padding",
  ]
}

test "a long key doesn't widen the other objects' rows" {
  long = "k".repeat(1_024)
  expect report(["a", long, "b"]).lines().last_items(4) == [
    "Object  In          Cost     To date  Better in        Cost     To date  Because of",
    "a       cool  0.00000128  0.00500166  hot        0.00000002  0.00500003  small-object padding",
    "{long}  cool  0.00000128  0.00500166  hot  0.00000002  0.00500003  small-object padding",
    "b       cool  0.00000128  0.00500166  hot        0.00000002  0.00500003  small-object padding",
  ]
}

test "the rules are a table after the total, which a rule's name can't widen or add a line to" {
  long = "r".repeat(1_024)
  lifecycle = [expire(15), Rule { ..expire(99), name: long }, Rule { ..expire(99), name: "a\nb" }]
  history = History { objects: [plain([put(0, 1_000, "cool")])], lifecycle }
  rows = render(Bill(sample_table(), history, june)).lines().map(row => Text(row))
  total = rows.find_where(row => row.starts_with("Total")) else panic("there's a total")
  expect rows[total + 1..total + 10] == [
    "",
    "What the lifecycle rules did this month",
    "",
    "Rule    Actions  Bytes  Early removal",
    "expire        1   1000     0.00000064",
    "{long}  0  0  0.00000000",
    `"a\nb"        0      0     0.00000000`,
    "",
    "Objects that cost more in a cheaper class this month, apart from transfer",
  ]
}

// Returns what a reader sees of a key, and of a rule with the same name unless that's blank.
fn cells_for(name: Str) -> List<Text> {
  lifecycle: List<Rule> = if name.is_blank() { [] } else { [Rule { ..expire(99), name }] }
  objects = [Object { key: name, events: [put(-9, 1_000, "cool")] }]
  text = render(Bill(sample_table(), History { objects, lifecycle }, june))
  rows = text.lines()

  // A row's other cells have three words for a rule, and eight for this object.
  var cells: List<Text> = [without_words(rows[rows.size - 1], 8)]
  if not lifecycle.is_empty() { cells.push(without_words(rows[rows.size - 6], 3)) }
  cells
}

fn without_words(row: Str, count: Int) -> Text {
  var rest = row
  for _ in 0..count { rest = rest.cut_last(' ').0.trim_end() }
  rest
}

fn read_back(cell: Str) -> Text {
  if cell.starts_with(`"`) { json.decode<Text>(cell) } else { cell.trim_start() }
}

table Piece   | text: Str    | is_escaped: Bool {
  letter      | "n"          | false
  space       | " "          | false
  quote       | "\""         | false
  backslash   | "\\"         | false
  wide        | "語"         | false
  hard_space  | "\u{a0}"     | false
  replacement | "\u{fffd}"   | false
  tab         | "\t"         | true
  newline     | "\n"         | true
  delete      | "\u{7f}"     | true
  override    | "\u{202e}"   | true
  stray_byte  | "\u{10feff}" | true
}

test "a key or a rule's name can be read back, and is quoted only if it has to be" (
  pieces: List<Piece>,
) {
  name = pieces.map(piece => piece.text).join("")
  is_quoted = pieces.first() is none | some(:quote) | some(:space)
    or pieces.last() is some(:space)
    or pieces.any(piece => piece.is_escaped)
  for cell in cells_for(name) {
    expect read_back(cell) == name
    expect (cell != name) == is_quoted
  }
}

test "every character can be read back from a quoted name, and is safe to print there" {
  plane = each(0..=16)
  var name = " "
  for low in 0..0x1_0000 {
    if Char.of(u32(plane * 0x1_0000 + low)) is some(c) { name.push_char(c) }
  }

  for cell in cells_for(name) {
    expect read_back(cell) == name
    expect not cell.chars.any(c => c.is_unsafe_to_print())
  }
}

test "a mark of direction, which is invisible, doesn't get a name quoted" {
  expect cells_for("a{each("\u{61c}", "\u{200e}", "\u{200f}")}b") == ["ab", "ab"]
}

// How a name is spelled: a letter that's repeated, and how that's shown.
table Letter | written: Str | shown: Str {
  plain      | "k"          | "k"
  wide       | "語"         | "語"
  control    | "\n"         | "\u{fffd}"
}

type Length = Int where 0 <= it <= 3_000
data Spelling { letter: Letter, length: Length }

fn Spelling.written(self, start: Str) -> Text { start + @letter.written.repeat(@length) }
fn Spelling.shown(self, start: Str) -> Text { start + @letter.shown.repeat(@length) }

fn Spelling.shown_as_key(self, start: Str) -> Text {
  if @letter is :control and @length > 0 {
    `"` + start + `\n`.repeat(@length) + `"`
  } else {
    @shown(start)
  }
}

// So a report grows with the sum of its names' lengths, and not with the longest times the rows.
test "a row shows its own names whole, and is never much longer than they are" (
  names: [(Spelling, Spelling); 3],
) {
  var classes: List<StorageClass> = [StorageClass { name: "hot", per_gb_month: 0.02 }]
  var objects = List<Object>()
  var lines = List<List<Text>>(), named = List<List<Text>>()
  for i, (key, class) in names {
    name = class.written("class{i}")
    classes.push(StorageClass { name, per_gb_month: 0.01, minimum_bytes: 128_000 })
    objects.push(Object { key: key.written("key{i}"), events: [put(-9, 0, name)] })

    shown = class.shown("class{i}")
    lines.push([shown, "small-object padding 0.000128 GB-months 0.01 each 0.00"])
    named.push([
      key.shown_as_key("key{i}"),
      shown,
      "0.00000128 0.00000166 hot 0.00000000 0.00000000 small-object padding",
    ])
  }

  table = PriceTable { ..sample_table(), classes }
  text = render(Bill(table, History { objects }, june))
  for row in text.lines() { expect row.size <= with_single_spaces(row).size + 500 }

  rows = text.lines().map(with_single_spaces)
  expect rows[3..6] == lines.map(cells => cells.join(" "))
  expect rows[11..] == named.map(cells => cells.join(" "))
}

fn with_single_spaces(row: Str) -> Text { row.words().list().join(" ") }
