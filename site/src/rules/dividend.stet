// Dividing a sum of money into whole dirhams, without making or losing one.

// Shares `sum` in proportion to `weights`, or equally if they're all zero.
pub fn divide(sum: Size, weights: [Size]) -> List<Int> {
  require weights.size > 0
  claim result.size == weights.size and result.sum() == sum
  claim every share in result { share >= 0 }
  claim if weights.sum() > 0 {
    every i in 0..result.size { is_fair(result[i], sum * weights[i], weights.sum()) }
  } else {
    every share in result { is_fair(share, sum, weights.size) }
  }

  if weights.sum(weight => Int(weight)) > 0 { return in_proportion(sum, weights) }
  in_proportion(sum, List.filled(weights.size, Size(1)))
}

// Each share is rounded down, and the fraction that's left is carried to the next.
fn in_proportion(sum: Size, weights: [Size]) -> List<Int> {
  proved require weights.sum() > 0
  claim result.size == weights.size and result.sum() == sum
  claim every i in 0..result.size { is_fair(result[i], sum * weights[i], weights.sum()) }

  whole = weights.sum(weight => Int(weight))
  var shares = List<Int>(), carried = 0
  for at, weight in weights {
    invariant shares.size == at and 0 <= carried < whole
    invariant shares.sum() * whole + carried == sum * weights[..at].sum()
    invariant every i in 0..at { is_fair(shares[i], sum * weights[i], whole) }

    due = Int(sum) * weight + carried
    shares.push(due / whole)
    carried = due % whole
  }

  shares
}

// A share is less than one dirham from the exact fraction `due / whole`.
pub spec fn is_fair(share: Int, due: Int, whole: Int) -> Bool {
  share >= 0 and due - whole < share * whole < due + whole
}
