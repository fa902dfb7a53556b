// How a repair's price is divided. The page uses this too, to show the shares as a price is typed.
import ./values { Amount, Floor, Pounds, max_apartments }

pub type Work = elevator | water | electricity | structure | other

// How many parts of the price an apartment pays.
fn parts(work: Work, floor: Floor) -> Int {
  if work is :elevator { floor + 1 } else { 1 }
}

// The rule as NOTES.md gives it. The claims use this, so that a slip in `parts` can't pass them.
pub spec fn agreed_parts(work: Work, floor: Floor) -> Int {
  match work {
    :elevator => 1 + floor
    :water | :electricity | :structure | :other => 1
  }
}

// Returns each apartment's share, given their floors from the ground up.
pub fn divide(price: Amount, work: Work, floors: [Floor]) -> List<Pounds> {
  require 1 <= floors.size <= max_apartments
  require every i in 1..floors.size { floors[i - 1] <= floors[i] }

  claim result.size == floors.size and result.sum() == price

  // Each share is within a pound of its exact fraction of the price.
  claim every i, share in result {
    whole = floors.sum(floor => agreed_parts(work, floor))
    (share - 1) * whole <= price * agreed_parts(work, floors[i]) < (share + 1) * whole
  }

  // A higher floor never pays less than a lower one.
  claim every i, low in floors {
    every j, high in floors {
      if low < high { result[i] <= result[j] }
    }
  }

  weights = floors.map(floor => parts(work, floor))
  prove weights.sum() == floors.sum(floor => agreed_parts(work, floor))
  var shares = rounded_down(price, weights)
  odd_pounds = price - shares.sum()
  spec rounded = shares
  first = shares.size - odd_pounds
  for at in first..shares.size {
    invariant shares.size == rounded.size and shares.sum() == rounded.sum() + at - first
    invariant every i in 0..shares.size {
      shares[i] == rounded[i] + if first <= i < at { 1 } else { 0 }
    }

    shares[at] += 1
  }

  shares
}

// Divides `price` in proportion to `weights`. Rounding leaves under a pound over for each.
fn rounded_down(price: Amount, weights: [Int]) -> List<Pounds> {
  require weights.size >= 1 and weights.all(weight => weight >= 1)

  claim result.size == weights.size and 0 <= price - result.sum() < weights.size
  claim every i, share in result {
    share * weights.sum() <= price * weights[i] < (share + 1) * weights.sum()
  }

  claim every i, light in weights {
    every j, heavy in weights {
      if light <= heavy { result[i] <= result[j] }
    }
  }

  whole = weights.sum()
  var shares = List<Pounds>()
  for at, weight in weights {
    invariant shares.size == at and every i in 0..at { shares[i] == price * weights[i] / whole }
    invariant 0 <= price * weights[..at].sum() - shares.sum() * whole <= at * (whole - 1)

    shares.push(price * weight / whole)
  }

  shares
}
