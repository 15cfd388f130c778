// Splits a month's transfer among the tiers. Each tier's price applies only to the bytes inside it.
import big { Nat }
import ./exact
import ./prices { Positive, Tiers }

// Returns the bytes in each tier.
pub fn split(bytes: Nat, tiers: Tiers, bytes_per_gb: Positive) -> List<Nat> {
  // A tier has the bytes between its start and the next one's, and the last has all the rest.
  claim result.size == tiers.size
  claim every i, share in result {
    share.value()
      == bytes_above(bytes, tiers[i].from_gb * bytes_per_gb)
        - if i + 1 < tiers.size {
          bytes_above(bytes, tiers[i + 1].from_gb * bytes_per_gb)
        } else {
          0
        }
  }

  // No byte is lost or billed twice.
  claim result.sum(share => share.value()) == bytes.value()

  var shares = List<Nat>(), left = bytes
  for i in 1..tiers.size {
    invariant shares.size == i - 1
    invariant left.value() == bytes_above(bytes, tiers[i - 1].from_gb * bytes_per_gb)
    invariant shares.sum(share => share.value()) + left.value() == bytes.value()

    room = exact.product(tiers[i].from_gb - tiers[i - 1].from_gb, bytes_per_gb)
    if left.checked_sub(room) is some(rest) {
      shares.push(room)
      left = rest
    } else {
      shares.push(replace(edit left, Nat.zero()))
    }
  }

  shares.push(left)
  shares
}

spec fn bytes_above(bytes: Nat, threshold: Int) -> Int { max(0, bytes.value() - threshold) }
