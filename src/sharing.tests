fn offer(amount: Money, take payable: List<Size>) -> Offer { Offer { amount, payable } }

test "offers for the same costs bear the same fraction" {
  expect share([300], [offer(1000, [0]), offer(500, [0])]) == [200, 100]
}

test "an offer that may pay either cost evens out the others" {
  offers = [offer(1000, [0]), offer(1000, [0, 1]), offer(1000, [1])]
  expect share([700, 500], offers) == [400, 400, 400]
  expect share([1000, 200], offers) == [500, 500, 200]
}

test "no offer gives more than it holds, or pays a cost that it may not" {
  expect share([900, 50], [offer(100, [0]), offer(100, [1]), offer(100, [])]) == [100, 50, 0]
}

test "odd cents go to the largest remainders, and then to the first listed" {
  expect share([1], [offer(5, [0]), offer(5, [0]), offer(5, [0])]) == [0.34, 0.33, 0.33]
  expect share([1], [offer(1, [0]), offer(2, [0])]) == [0.33, 0.67]
}

test "an odd cent passes over an offer whose costs are paid" {
  offers = [offer(1, [0]), offer(1, [0]), offer(1, [1]), offer(1, [1])]
  expect share([0.01, 0.01], offers) == [0.01, 0, 0.01, 0]
}

test "earlier offers are used first, where they leave the most room" {
  expect share([100, 100], [offer(500, [0])], earlier: [offer(130, [0, 1])]) == [70]
}

test "a shortfall is spread over the costs that it could fall on" {
  expect coverage([300, 100, 50], [offer(200, [0, 1]), offer(80, [2])]) == [150, 50, 50]
}

test "nothing to share, or nobody to share it" {
  expect share([], [offer(5, [])]) == [0]
  expect share([5], [offer(0, [0])]) == [0]
  expect share([5], []).is_empty()
  expect coverage([5], []) == [0]
}

test "the largest amounts don't overflow" {
  most = money.from_cents(Int.max_value())
  half = money.from_cents(Int.max_value() / 2)
  expect share([most, 0.02], [offer(half, [0]), offer(half, [1])]) == [half, 0.02]
  expect share([half], [offer(half, [0]), offer(half, [0])]).sum() == half
}

test "offers that all bear different fractions are divided again and again" {
  costs = List.filled_by(50, at => money.from_cents(at + 1))
  offers = List.filled_by(50, at => offer(money.from_cents(1 << (8 + at)), [at]))
  expect share(costs, offers) == costs
}

// The model tries every subset of the offers, and uses no network. A subset is a number's bits.

fn is_in(subset: Int, at: Int) -> Bool { (subset >> at) % 2 == 1 }

fn total_in(subset: Int, amounts: [Int]) -> Int {
  var total = 0
  for at, amount in amounts {
    if is_in(subset, at) { total += amount }
  }

  total
}

// The total of the costs that any offer in the subset may pay.
fn reach(subset: Int, costs: [Money], offers: [Offer]) -> Int {
  var payable = Set<Size>()
  for at, offer in offers {
    if is_in(subset, at) { payable.extend(offer.payable) }
  }

  payable.keys().sum(cost => costs[cost].units)
}

// Amounts can all be paid at once if no subset of them is more than the costs in its reach.
fn is_payable(cents: [Int], costs: [Money], offers: [Offer]) -> Bool {
  for subset in 0..1 << offers.size {
    if total_in(subset, cents) > reach(subset, costs, offers) { return false }
  }

  true
}

// Raises the fraction that the offers in `rising` bear, and stops each one when it's used up or has
// nothing left to pay. `cents` holds the other offers' shares, and is given these.
fn raise_evenly(take rising: Int, costs: [Money], offers: [Offer], edit cents: List<Int>) {
  amounts = offers.map(offer => offer.amount.units)
  while total_in(rising, amounts) > 0 {
    var stopped = rising, used = 1, offered = 1
    for subset in 0..1 << offers.size {
      weight = total_in(subset & rising, amounts)
      room = reach(subset, costs, offers) - total_in(subset, cents)
      if weight == 0 or room * offered > used * weight { continue }
      stopped = if room * offered == used * weight { stopped | subset } else { subset }
      used = room
      offered = weight
    }

    stopped &= rising
    rising &= ~stopped

    var order = List<Int>()
    for at in 0..offers.size {
      if is_in(stopped, at) { order.push(at) }
    }

    for at in order { cents[at] = amounts[at] * used / offered }
    for at in order.sorted_by(at => -(amounts[at] * used % offered)) {
      if amounts[at] * used % offered == 0 { continue }
      cents[at] += 1
      if not is_payable(cents, costs, offers) { cents[at] -= 1 }
    }
  }
}

type Small = Int where 0 <= it <= 60
data Sample { cents: Small, may_pay: [Bool; 3] }

fn offers_from(samples: [Sample]) -> List<Offer> {
  samples.map(sample => {
    var payable = List<Size>()
    for cost in 0..3 {
      if sample.may_pay[cost] { payable.push(cost) }
    }

    offer(money.from_cents(sample.cents), payable)
  })
}

test "shares match a model to the cent" (
  amounts: [Small; 3],
  first: [Sample; 2],
  samples: [Sample; 5],
  has_earlier: Bool,
) {
  costs = amounts.map(cents => money.from_cents(cents))
  earlier = if has_earlier { offers_from(first) } else { [] }
  offers = offers_from(samples)

  all = earlier + offers
  var expected = List.filled(all.size, 0)
  raise_evenly((1 << earlier.size) - 1, costs, all, edit expected)
  raise_evenly((1 << all.size) - (1 << earlier.size), costs, all, edit expected)
  expect share(costs, offers, earlier).map(amount => amount.units) == expected[earlier.size..]
}

test "the costs that are covered can be paid by the shares that are taken" (
  amounts: [Small; 3],
  samples: [Sample; 5],
) {
  costs = amounts.map(cents => money.from_cents(cents))
  offers = offers_from(samples)
  shares = share(costs, offers)
  covered = coverage(costs, offers)

  expect covered.sum() == shares.sum()
  for at, cost in costs { expect covered[at] <= cost }
  expect is_payable(shares.map(amount => amount.units), covered, offers)
}

test "a shortfall is spread as the model spreads it, to the cent" (
  amounts: [Small; 3],
  samples: [Sample; 5],
) {
  costs = amounts.map(cents => money.from_cents(cents))
  offers = offers_from(samples)
  reversed = List.filled_by(3, cost => {
    payers: List<Size> = [0, 1, 2, 3, 4]
    offer(costs[cost], payers.filter(at => samples[at].may_pay[cost]))
  })

  var expected = List.filled(3, 0)
  raise_evenly((1 << 3) - 1, offers.map(each => each.amount), reversed, edit expected)
  expect coverage(costs, offers).map(amount => amount.units) == expected
}

test "combining offers, or putting them in another order, changes no coverage" (
  amounts: [Small; 3],
  first: [Sample; 5],
  second: [Sample; 3],
) {
  costs = amounts.map(cents => money.from_cents(cents))
  expect coverage(costs, combined(offers_from(first)) + offers_from(second))
    == coverage(costs, offers_from(second) + offers_from(first))
}
