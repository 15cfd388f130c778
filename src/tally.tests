test "a tally agrees with a plain list" (last: u8, changes: List<(u8, i8)>) {
  size = Int(last) + 1
  var tally = Tally(size), counts = List.filled(size, 0)
  for (position, change) in changes {
    tally.add(Int(position) % size, change)
    counts[Int(position) % size] += change
  }

  for index in 0..size { expect tally.total_after(index) == counts[index + 1..].sum() }
}
