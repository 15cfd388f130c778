import ./bill { Bill }
import ./history { History, Object }
import ./lifecycle { Rule }
import ./samples { delete, expire, gb, june, plain, put, sample_table, transition, trim, versioned }

fn totals(object: Object, lifecycle: [Rule]) -> List<Text> {
  Bill(sample_table(), History { objects: [object], lifecycle }, june).lifecycle.map(rule => {
    "{rule.name}: {rule.actions}, {rule.bytes}, {rule.early_removal.mixed()}"
  })
}

test "an action counts in the month that it's in" {
  (on, expected) = each((-1, "0, 0"), (0, "1, 5"), (29, "1, 5"), (30, "0, 0"))
  expect totals(plain([put(on - 3, 5, "hot")]), [expire(3)]) == ["expire: {expected}, 0"]
}

test "bytes aren't padded, but an early removal is, and its cost is exact" {
  expect totals(plain([put(0, 5, "cool")]), [expire(20)]) == ["expire: 1, 5, 1/2343750"]
}

test "an early removal belongs to the rule that ends the stay, if any does" {
  expect totals(versioned([put(0, 3 * gb, "hot")]), [trim(5), expire(5), transition(0, "cool")])
    == ["trim: 1, 3000000000, 1/50", "expire: 1, 3000000000, 0", "to cool: 1, 3000000000, 0"]
  expect totals(plain([put(0, 5, "hot"), delete(1)]), [transition(0, "cool")])
    == ["to cool: 1, 5, 0"]
}

test "a rule's bytes can outgrow an Int" {
  largest = put(0, Int.max_value(), "hot")
  expect totals(versioned([largest, largest, largest]), [trim(1)])
    == ["trim: 2, 18446744073709551614, 0"]
}
