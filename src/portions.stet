// Divides an amount in proportion to some weights, in whole numbers.
import ./profile { Amount }

// Rounds the running total and not each part, so that nothing is lost.
pub fn apportion(amount: Amount, weights: [Amount]) -> List<Int> {
  require weights.sum() > 0
  claim result.size == weights.size and result.sum() == amount
  claim every at, part in result { part >= 0 and (weights[at] > 0 or part == 0) }

  whole = weights.sum()
  var parts = List<Int>(), weight_so_far = 0, given = 0
  for at, weight in weights {
    invariant weight_so_far == weights[..at].sum() and given == parts.sum()
    invariant given * whole <= amount * weight_so_far < (given + 1) * whole

    weight_so_far += weight
    due = amount.mul_div(weight_so_far, whole, :floor) else panic("it's at most the amount")
    parts.push(due - given)
    given = due
  }

  parts
}
