// A customer's rules for moving and deleting versions as they age.
import ./prices { PriceTable }

pub type Op = move | delete

// `check` says which of these are valid, so that a refusal can name the rule.
pub data Rule {
  name: Text,
  after_days: Int,
  op: Op,
  class: Text? = none,  // Where a move goes.
  prefix: Text = "",
  min_bytes: Int = 0,
  old: Bool = false,     // Whether it's for old versions, and not for the current one.
  keep_newest: Int = 0,  // How many newer old versions have to be stored.
  from: Moment? = none,
  until: Moment? = none,
}

// Returns the name of the class that a move goes to.
internal fn Rule.destination(self) -> Str {
  @class else panic("`check` refuses a move without one")
}

internal fn Rule.has_ended(self, at: Moment) -> Bool { @until is some(until) and until <= at }

// Why a rule is refused.
pub type Flaw =
  | blank_name
  | repeated_name
  | negative_number
  | move_without_class
  | delete_with_class
  | unknown_class(Text)
  | keep_newest_without_old
  | until_not_after_from

pub Flaw is Shown {
  fn text(self) -> Text {
    match self {
      :blank_name => "its name can't be blank"
      :repeated_name => "an earlier rule has the same name"
      :negative_number => "after_days, min_bytes and keep_newest can't be negative"
      :move_without_class => "a move needs a class"
      :delete_with_class => "a delete can't have a class"
      :unknown_class(name) => "the price table has no class \"{name}\""
      :keep_newest_without_old => "keep_newest needs \"old\" to be true"
      :until_not_after_from => "\"until\" must be after \"from\""
    }
  }
}

// Rules are numbered from 1.
pub data BadRule { name: Text, number: Int, flaw: Flaw }

pub BadRule is Shown {
  fn text(self) -> Text { "lifecycle rule {@number}, \"{@name}\": {@flaw}" }
}

pub fn check(lifecycle: [Rule], table: PriceTable) {
  claim succeeds == are_valid(lifecycle, table)

  var names = Set<Text>()
  for index, rule in lifecycle {
    invariant every name in names {
      any i in 0..index { lifecycle[i].name == name }
    }

    found: Flaw? = if names.has(rule.name) { :repeated_name } else { rule.flaw(table) }
    if found is some(flaw) { fail BadRule { name: rule.name, number: index + 1, flaw } }
    names.add(rule.name)
  }
}

fn Rule.flaw(self, table: PriceTable) -> Flaw? {
  if @name.is_blank() { return :blank_name }
  if @after_days < 0 or @min_bytes < 0 or @keep_newest < 0 { return :negative_number }
  if @op is :move and @class is none { return :move_without_class }
  if @op is :delete and @class is not none { return :delete_with_class }
  if @class is some(name) and table.find_class(name) is none { return :unknown_class(name) }
  if @keep_newest > 0 and not @old { return :keep_newest_without_old }
  if @from is some(from) and @until is some(until) and until <= from {
    return :until_not_after_from
  }

  none
}

pub spec fn are_valid(lifecycle: [Rule], table: PriceTable) -> Bool {
  every i, rule in lifecycle {
    rule.is_valid(table) and every before in lifecycle[..i] { before.name != rule.name }
  }
}

spec fn Rule.is_valid(self, table: PriceTable) -> Bool {
  not @name.is_blank()
    and min(@after_days, min(@min_bytes, @keep_newest)) >= 0
    and match @op {
      :move => @class is some(name) and table.find_class(name) is not none
      :delete => @class is none
    }
    and (@old or @keep_newest == 0)
    and if @from is some(from) and @until is some(until) { from < until } else { true }
}
