// Keeps track of who is paying which cost, when each payer may pay only some of the costs.
//
// This is a maximum flow, found one payer at a time. The graph library's version won't do, since it
// can't carry on from earlier payments, and its amounts are too narrow for exact fractions.

// Payers and costs are known by their positions.
pub type Network {
  // For each payer, the costs that it may pay.
  payable: [List<Size>],
  // For each payer, how many of its first costs are known to be paid in full. They stay that way.
  paid_up: List<Size>,
  costs: List<Cost>,
}

type Cost {
  unpaid: i128,
  paid_by: Map<Size, i128> = Map(),
  // True once a search has found that no rearranging makes room here. Nothing is ever paid back, so
  // that stays true, and later searches skip this cost.
  is_closed: Bool = false,
}

// One link in a chain of changes: `payer` pays more of `cost`, and less of the cost that it leaves.
// The chain's first payer leaves none, since it brings new money.
data Move { payer: Size, cost: Size, leaves: Size? }

pub fn Network.new(costs: [Int], payable: [List<Size>]) -> Network {
  Network {
    payable,
    paid_up: List.filled(payable.size, 0),
    costs: costs.map(amount => Cost { unpaid: amount }),
  }
}

// Pays as much of `amount` as possible, and returns how much that was. Other payers may be moved to
// other costs to make room, but each goes on paying the same total.
pub fn Network.pay(edit self, payer: Size, amount: i128) -> i128 {
  var left = amount
  while left > 0 {
    chain = @find_chain(payer) else break
    left -= @push(chain, left)
  }

  amount - left
}

pub fn Network.has_room_for(edit self, payer: Size) -> Bool { @find_chain(payer) is not none }

// The same payments in a unit that's `factor` times smaller, so that fractions can be paid exactly.
pub fn Network.scaled(self, factor: Int) -> Network {
  var network = copy self
  for edit cost in network.costs {
    cost.unpaid *= factor
    for _, edit paid in cost.paid_by { paid *= factor }
  }

  network
}

// Searches breadth first for a chain from `first` to an unpaid cost, and returns it last move
// first.
fn Network.find_chain(edit self, first: Size) -> List<Move>? {
  if @unpaid_cost_of(first) is some(cost) { return [Move { payer: first, cost, leaves: none }] }

  var reached = List<Move?>.filled(@costs.size, none), queue = Map<Size, Size?>(), next = 0
  queue[first] = none
  while next < queue.size {
    payer = queue.key_at(next)
    leaves = queue.value_at(next)
    next += 1

    for full in @payable[payer] {
      if reached[full] is not none or @costs[full].is_closed { continue }
      reached[full] = Move { payer, cost: full, leaves }
      for other in @costs[full].paid_by.keys() {
        if @unpaid_cost_of(other) is some(cost) {
          return chain_ending_in(Move { payer: other, cost, leaves: full }, reached)
        }

        if not queue.has(other) { queue[other] = full }
      }
    }
  }

  for cost, move in reached {
    if move is not none { @costs[cost].is_closed = true }
  }

  none
}

fn Network.unpaid_cost_of(edit self, payer: Size) -> Size? {
  edit skipped = @paid_up[payer]
  while @payable[payer].get(skipped) is some(cost) {
    if @costs[cost].unpaid > 0 { return cost }
    skipped += 1
  }

  none
}

fn chain_ending_in(last: Move, reached: [Move?]) -> List<Move> {
  var chain: List<Move> = [last]
  while chain[chain.size - 1].leaves is some(cost) {
    chain.push(reached[cost] else panic("a payer is found through a cost that was reached"))
  }

  chain
}

// Moves as much along the chain as it can carry, up to `limit`, and returns how much that was.
fn Network.push(edit self, chain: [Move], limit: i128) -> i128 {
  var amount = min(limit, @costs[chain[0].cost].unpaid)
  for move in chain {
    if move.leaves is some(cost) { amount = min(amount, @costs[cost].paid_by[move.payer]) }
  }

  for move in chain {
    @costs[move.cost].add_payment(move.payer, amount)
    if move.leaves is some(cost) { @costs[cost].add_payment(move.payer, -amount) }
  }

  amount
}

fn Cost.add_payment(edit self, payer: Size, amount: i128) {
  @unpaid -= amount
  @paid_by.get_or_insert(payer, 0) += amount
  if @paid_by[payer] == 0 { @paid_by.swap_remove(payer) }
}
