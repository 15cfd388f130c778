// Writes a bill for a person to read.
import json
import unicode
import ./activity { Activity }
import ./bill { Bill, Item, Line }
import ./costlier { Costlier }
import ./exact { Fraction }

// In bytes. It's about a terminal's width, and more than the longest list of causes.
const longest_aligned_cell = 120

pub fn render(bill: Bill) -> Text {
  var rows: List<List<Text>> = [["Class", "Charge", "Quantity", "Unit", "Price", "Amount"]]
  for line in bill.lines { rows.push(line_row(line)) }
  rows.push(["Total", "", "", "", "", "{bill.total}"])

  days = if bill.is_calendar_month() { "" } else { " ({bill.first_day} to {bill.last_day})" }
  var text = unicode.format_table([["Storage bill for {bill.month}{days}, in {bill.currency}"]], [])
  text.add("\n" + in_columns(rows, [:left, :left, :right, :left, :left, :right]))
  if not bill.lifecycle.is_empty() { text.add("\n" + lifecycle_section(bill.lifecycle)) }
  if not bill.costlier.is_empty() { text.add("\n" + costlier_section(bill.costlier)) }
  text
}

fn line_row(line: Line) -> List<Text> {
  priced_units = Fraction(line.quantity, line.per).to_fixed(6)
  price = line.price.text().without_trailing_zeros()
  measures: List<Text> = match line.item.unit() {
    :byte_microseconds => [priced_units, "GB-months", "{price} each"]
    :bytes => [priced_units, "GB", "{price} each"]
    :requests => ["{line.quantity}", "requests", "{price} per 1,000"]
  }

  description(line.item) + measures + ["{line.amount}"]
}

fn description(item: Item) -> List<Text> {
  match item {
    :class(name, charge) => [name, charge.label]
    :transfer(from_gb, some(up_to_gb)) => ["", "transfer, {from_gb} to {up_to_gb} GB"]
    :transfer(from_gb, none) => ["", "transfer, over {from_gb} GB"]
  }
}

fn lifecycle_section(activities: [Activity]) -> Text {
  var rows: List<List<Text>> = [["Rule", "Actions", "Bytes", "Early removal"]]
  for rule in activities {
    rows.push([
      shown_name(rule.name),
      "{rule.actions}",
      "{rule.bytes}",
      rule.early_removal.to_fixed(8),
    ])
  }

  "What the lifecycle rules did this month\n\n" + in_columns(rows, [:left, :right, :right, :right])
}

fn costlier_section(named: [Costlier]) -> Text {
  var rows: List<List<Text>> = [
    ["Object", "In", "Cost", "To date", "Better in", "Cost", "To date", "Because of"],
  ]
  for found in named {
    // A small object's costs are far below a cent.
    rows.push([
      shown_name(found.key),
      found.used_classes.join(", "),
      found.cost.to_fixed(8),
      found.cost_to_date.to_fixed(8),
      found.better_class,
      found.better_cost.to_fixed(8),
      found.better_cost_to_date.to_fixed(8),
      found.causes.map(cause => cause.label).join(", "),
    ])
  }

  "Objects that cost more in a cheaper class this month, apart from transfer\n\n"
    + in_columns(rows, [:left, :left, :right, :right, :left, :right, :right, :left])
}

// Writes a key or a rule's name as a JSON string, if a table could show it as it does another.
fn shown_name(name: Str) -> Text {
  needs_quotes = name.is_empty()
    or name.starts_with(`"`)
    or name.starts_with(" ")
    or name.ends_with(" ")
    or name.chars.any(is_replaced_in_a_table)
  if not needs_quotes { return name }

  // `json.quote` escapes only what JSON requires, which is less than a table would lose.
  var text = ""
  for c in json.quote(name).chars {
    if c.is_unsafe_to_print() { text.add(escaped(c)) } else { text.push_char(c) }
  }

  text
}

// `unicode.format_table` shows these as U+FFFD. It just leaves out the three invisible marks.
fn is_replaced_in_a_table(c: Char) -> Bool {
  c.is_unsafe_to_print() and c is not '\u{61c}' | '\u{200e}' | '\u{200f}'
}

// JSON's escapes are of UTF-16, where a character past U+FFFF takes two.
fn escaped(c: Char) -> Text {
  if Int(c) < 0x1_0000 { return "\\u{Int(c).hex(4)}" }
  beyond = Int(c) - 0x1_0000
  "\\u{(0xd800 + beyond / 0x400).hex(4)}\\u{(0xdc00 + beyond % 0x400).hex(4)}"
}

// A row with a very long name is laid out by itself, or every other row would be padded to match.
fn in_columns(take rows: List<List<Text>>, alignments: [unicode.Align]) -> Text {
  var apart = Map<Int, Text>()
  for index, edit row in rows {
    if row.any(cell => cell.size > longest_aligned_cell) {
      apart[index] = unicode.format_table([replace(edit row, [])], alignments)
    }
  }

  var text = ""
  for index, line in unicode.format_table(rows, alignments).lines() {
    text.add(apart.get(index) else "{line}\n")
  }

  text
}
