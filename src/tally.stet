// A row of counts. To change one, or to add up all those after one, takes logarithmic time.

// The counts are the second half of `nodes`, and the first half is a binary tree of their sums.
pub type Tally { pub readonly size: Size, nodes: List<Int> }
  claim @nodes.size == 2 * @size
  claim every node in 1..@size { @nodes[node] == @nodes[2 * node] + @nodes[2 * node + 1] }

pub spec fn Tally.counts(self) -> [Int] { @nodes[@size..] }

// Every count starts at 0.
pub fn Tally.new(size: Size) -> Tally {
  claim result.size == size and every count in result.counts() { count == 0 }

  Tally { size, nodes: List.filled(2 * size, 0) }
}

pub fn Tally.add(edit self, index: Size, change: Int) {
  require index < @size
  claim @size == old @size
  claim every i, count in (old self).counts() {
    @counts()[i] == count + if i == index { change } else { 0 }
  }

  var node = @size + index
  @nodes[node] += change
  while node > 1 {
    // Only the node's parent has yet to catch up with its children.
    invariant 1 <= node < 2 * @size and @nodes.size == 2 * @size
    invariant every i in 1..@size {
      @nodes[i] + (if i == node / 2 { change } else { 0 }) == @nodes[2 * i] + @nodes[2 * i + 1]
    }

    node /= 2
    @nodes[node] += change
  }
}

pub fn Tally.total_after(self, index: Size) -> Int {
  require index < @size
  claim result == @counts()[index + 1..].sum()

  var total = 0, low = @size + index + 1, high = 2 * @size
  while low < high {
    invariant total + @nodes[low..high].sum() == @counts()[index + 1..].sum()

    proof parents_add_up(self, (low + 1) / 2, high / 2)
    if low % 2 == 1 { total += @nodes[low] }
    if high % 2 == 1 { total += @nodes[high - 1] }
    low = (low + 1) / 2
    high /= 2
  }

  total
}

proof fn parents_add_up(tally: Tally, low: Int, high: Int) {
  require 1 <= low <= high <= tally.size
  claim tally.nodes[low..high].sum() == tally.nodes[2 * low..2 * high].sum()
  decreases high - low

  if low < high { parents_add_up(tally, low, high - 1) }
}
