// A row of counts. To change one, or to add up all those after one, takes logarithmic time.

// The counts are the second half of `nodes`, and the first half is a binary tree of their sums.
pub type Tally { pub readonly size: Size, nodes: List<Int> }

// Every count starts at 0.
pub fn Tally.new(size: Size) -> Tally { Tally { size, nodes: List.filled(2 * size, 0) } }

pub fn Tally.add(edit self, index: Size, change: Int) {
  require index < @size

  var node = @size + index
  while node > 0 {
    @nodes[node] += change
    node /= 2
  }
}

pub fn Tally.total_after(self, index: Size) -> Int {
  require index < @size

  var total = 0, low = @size + index + 1, high = 2 * @size
  while low < high {
    if low % 2 == 1 { total += @nodes[low] }
    if high % 2 == 1 { total += @nodes[high - 1] }
    low = (low + 1) / 2
    high /= 2
  }

  total
}
