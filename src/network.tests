test "a payer pays no more than its own costs come to" {
  payable: List<List<Size>> = [[0, 2], []]
  var network = Network.new([30, 500, 20], payable)
  expect network.pay(0, 40) == 40
  expect network.pay(0, 40) == 10
  expect not network.has_room_for(0)
  expect network.pay(1, 40) == 0
}

test "earlier payers are moved along to make room" {
  payable: List<List<Size>> = [[0, 1], [1, 2], [0]]
  var network = Network.new([10, 10, 7], payable)
  expect network.pay(0, 10) == 10
  expect network.pay(1, 10) == 10
  expect network.has_room_for(2)
  expect network.pay(2, 10) == 7
}

test "a scaled network keeps its payments" {
  payable: List<List<Size>> = [[0, 1], [0]]
  var network = Network.new([10, 5], payable)
  expect network.pay(0, 10) == 10

  var thirds = network.scaled(3)
  expect thirds.pay(1, 100) == 15
}

type Payer = Int where 0 <= it < 4
type Small = Int where 0 <= it <= 20

// The most that can be paid is the narrowest bottleneck: some of the costs in full, plus all that's
// offered by the payers who may pay any other.
fn narrowest_bottleneck(costs: [Int], payable: [List<Size>], offered: [Int]) -> Int {
  var narrowest = offered.sum()
  for inside in 0..1 << costs.size {
    var width = 0
    for at, cost in costs {
      if (inside >> at) % 2 == 1 { width += cost }
    }

    for payer, amount in offered {
      if payable[payer].any(at => (inside >> at) % 2 == 0) { width += amount }
    }

    narrowest = min(narrowest, width)
  }

  narrowest
}

test "after each payment, as much is paid as could be" (
  amounts: [Small; 4],
  links: [[Bool; 4]; 4],
  payments: List<(Payer, Small)>,
) {
  costs = amounts.map(amount => Int(amount))
  var payable = List.filled(4, List<Size>())
  for payer in 0..4 {
    for cost in 0..4 {
      if links[payer][cost] { payable[payer].push(cost) }
    }
  }

  var network = Network.new(costs, payable), offered = List.filled(4, 0), paid: i128 = 0
  for (payer, amount) in payments {
    offered[payer] += amount
    paid += network.pay(payer, amount)
    expect paid == narrowest_bottleneck(costs, payable, offered)
  }
}
