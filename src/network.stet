// Keeps track of who is paying which cost, when each payer may pay only some of the costs.
//
// This is a maximum flow, found one payer at a time. The graph library's version won't do, since it
// can't carry on from earlier payments, and its amounts are too narrow for exact fractions.
import ./subsets { Subset }

part proofs/network

// Payers and costs are known by their positions.
pub type Network {
  // For each payer, the costs that it may pay.
  pub readonly payable: [List<Size>],
  // For each payer, how many of its first costs are known to be paid in full. They stay that way.
  paid_up: List<Size>,
  costs: List<Cost>,
}
  // No cost is overpaid, and nobody pays a cost that they may not.
  claim every cost in @costs { cost.unpaid >= 0 }
  claim are_allowed(@costs, @payable)
  // What searches skip is right to skip.
  claim are_paid_up(@paid_up, @costs, @payable) and are_rightly_closed(@costs, @payable)

type Cost {
  unpaid: i128,
  paid_by: Map<Size, i128> = Map(),
  // True once a search has found that no rearranging makes room here. Nothing is ever paid back, so
  // that stays true, and later searches skip this cost.
  is_closed: Bool = false,
}

// One link in a chain of changes: `payer` pays more of `cost`, and less of the cost that it leaves.
// The chain's first payer leaves none, since it brings new money.
data Move { payer: Size, cost: Size, leaves: Size? }

// How much more of these costs could be paid, at most, by the payers who may pay no others. That's
// what is unpaid, and what is being paid by payers who might move elsewhere.
pub spec fn Network.room(self, subset: Subset) -> Int {
  opaque

  claim result >= 0

  room_in(@costs, @payable, subset)
}

// The costs that are known to have no room.
pub spec fn Network.closed(self) -> Subset {
  opaque

  claim @room(result) == 0 by { closed_have_no_room(@costs, @payable) }

  closed_in(@costs)
}

// Whether the payer may pay no costs but these.
pub spec fn Network.confines(self, payer: Int, subset: Subset) -> Bool {
  0 <= payer < @payable.size and subset.has_all(@payable[payer])
}

pub proof fn empty_has_no_room(network: Network) { claim network.room(Subset { picked: [] }) == 0 }

pub proof fn full_costs_add_no_room(network: Network, subset: Subset, full: Subset) {
  require network.room(full) == 0
  claim network.room(subset.union(full)) <= network.room(subset)

  room_of_union(network.costs, network.payable, subset, full)
}

pub fn Network.new(costs: [Int], payable: [List<Size>]) -> Network {
  proved require every cost in costs { cost >= 0 }
  claim result.payable == payable
  claim every subset: Subset { result.room(subset) == subset.total(costs) }

  Network {
    payable,
    paid_up: List.filled(payable.size, 0),
    costs: costs.map(amount => Cost { unpaid: amount }),
  }
}

// Pays as much of `amount` as possible, and returns how much that was. Other payers may be moved to
// other costs to make room, but each goes on paying the same total.
pub fn Network.pay(edit self, payer: Size, amount: i128) -> i128 {
  claim @payable == old @payable
  claim if amount >= 0 { 0 <= result <= amount }
  claim every subset: Subset {
    @room(subset) == (old self).room(subset) - if @confines(payer, subset) { result } else { 0 }
  }

  // It stops short only if there's no room in any cost that the payer may pay.
  claim if result < amount { @confines(payer, @closed()) }
  claim @closed().includes((old self).closed())

  var left = amount
  while left > 0 {
    invariant every subset: Subset {
      @room(subset)
        == (old self).room(subset) - if @confines(payer, subset) { amount - left } else { 0 }
    }

    chain = @find_chain(payer) else break
    left -= @push(chain, left)
  }

  amount - left
}

pub fn Network.has_room_for(edit self, payer: Size) -> Bool {
  claim @payable == old @payable and @closed().includes((old self).closed())
  claim every subset: Subset { @room(subset) == (old self).room(subset) }
  claim if result {
    every subset: Subset {
      if @confines(payer, subset) { @room(subset) > 0 }
    }
  } else {
    @confines(payer, @closed())
  }

  chain = @find_chain(payer) else return false
  proof chain_finds_room(chain, payer, @costs, @payable)
  true
}

// The same payments in a unit that's `factor` times smaller, so that fractions can be paid exactly.
pub fn Network.scaled(self, factor: Int) -> Network {
  require factor > 0
  claim result.payable == @payable
  claim every subset: Subset { result.room(subset) == factor * @room(subset) }

  var network = copy self
  for at, edit cost in network.costs {
    invariant every later in at..@costs.size { identical(network.costs[later], @costs[later]) }

    cost.scale(factor)
  }

  proof after_scaling(@costs, network.costs, @payable, factor)
  network
}

fn Cost.scale(edit self, factor: Int) {
  claim is_scaled(self, old self, factor)

  @unpaid *= factor
  for _, edit paid in @paid_by { paid *= factor }
}

// Searches breadth first for a chain from `first` to an unpaid cost, and returns it last move
// first.
fn Network.find_chain(edit self, first: Size) -> List<Move>? {
  claim @payable == old @payable and have_same_payments(@costs, old @costs)
  claim if result is some(chain) { is_chain(chain, first, @payable) and is_open(chain, @costs) }
  claim if result is some(chain) { has_capacity(chain, @costs) }
  claim if result is none { @confines(first, @closed()) }
  claim @closed().includes((old self).closed())

  if @unpaid_cost_of(first) is some(cost) { return [Move { payer: first, cost, leaves: none }] }

  var reached = List<Move?>.filled(@costs.size, none), queue = Map<Size, Size?>(), next = 0
  queue[first] = none
  while next < queue.size {
    invariant @payable == old @payable and identical(@costs, old @costs)
    invariant is_search(reached, queue, first, @costs, @payable) and 0 <= next <= queue.size
    invariant has_explored(next, reached, queue, @costs, @payable)

    payer = queue.key_at(next)
    leaves = queue.value_at(next)
    next += 1

    for at, full in @payable[payer] {
      invariant @payable == old @payable and identical(@costs, old @costs)
      invariant is_search(reached, queue, first, @costs, @payable)
      invariant has_explored(next - 1, reached, queue, @costs, @payable)
      invariant next <= queue.size and queue.key_at(next - 1) == payer
      invariant is_explored(@payable[payer][..at], reached, @costs)

      if reached[full] is not none or @costs[full].is_closed { continue }
      reached[full] = Move { payer, cost: full, leaves }
      spec before = queue
      others = @costs[full].paid_by.keys()
      for seen, other in others {
        invariant is_search(reached, queue, first, @costs, @payable) and has_grown(queue, before)
        invariant every done in 0..seen { queue.has(others[done]) }

        if @unpaid_cost_of(other) is some(cost) {
          return chain_ending_in(Move { payer: other, cost, leaves: full }, reached)
        }

        if not queue.has(other) { queue[other] = full }
      }
    }
  }

  for cost, move in reached {
    invariant have_same_payments(@costs, old @costs)
    invariant every at in 0..@costs.size {
      @costs[at].is_closed
        == ((old @costs)[at].is_closed or (at < cost and reached[at] is not none))
    }

    if move is not none { @costs[cost].is_closed = true }
  }

  none
}

fn Network.unpaid_cost_of(edit self, payer: Size) -> Size? {
  claim @payable == old @payable and identical(@costs, old @costs)
  claim match result {
    some(cost) => may_pay(payer, cost, @payable) and cost < @costs.size and @costs[cost].unpaid > 0
    none => has_only_paid_costs(payer, @costs, @payable)
  }

  edit skipped = @paid_up[payer]
  while @payable[payer].get(skipped) is some(cost) {
    if @costs[cost].unpaid > 0 { return cost }
    skipped += 1
  }

  none
}

fn chain_ending_in(last: Move, reached: [Move?]) -> List<Move> {
  claim result.size > 0 and result[0] == last and result[result.size - 1].leaves is none
  claim follows(result, reached)
  claim result.all_distinct(move => move.leaves)

  var chain: List<Move> = [last]
  while chain[chain.size - 1].leaves is some(cost) {
    chain.push(reached[cost] else panic("a payer is found through a cost that was reached"))
  }

  chain
}

// Moves as much along the chain as it can carry, up to `limit`, and returns how much that was.
fn Network.push(edit self, chain: [Move], limit: i128) -> i128 {
  spec first = chain[chain.size - 1].payer
  proved require limit >= 0 and chain.size > 0 and is_chain(chain, first, @payable)
  proved require is_open(chain, @costs)
  claim @payable == old @payable and 0 <= result <= limit and @closed() == (old self).closed()
  claim every subset: Subset {
    @room(subset) == (old self).room(subset) - if @confines(first, subset) { result } else { 0 }
  }

  var amount = min(limit, @costs[chain[0].cost].unpaid)
  for at, move in chain {
    invariant 0 <= amount <= limit and amount <= @costs[chain[0].cost].unpaid
    invariant every done in 0..at { can_leave(chain[done], amount, @costs, @payable) }

    if move.leaves is some(cost) { amount = min(amount, @costs[cost].paid_by[move.payer]) }
  }

  for at, move in chain {
    invariant every cost in 0..@costs.size {
      @costs[cost].unpaid
        == (old @costs)[cost].unpaid
          - (if cost == chain[0].cost { amount } else { 0 })
          + (if at < chain.size and cost == chain[at].cost { amount } else { 0 })
    }

    invariant every subset: Subset {
      room_in(@costs, @payable, subset)
        == room_in(old @costs, @payable, subset)
          - if at == chain.size and confined_to(subset, @payable).has(first) { amount } else { 0 }
    }

    spec before = @costs
    @costs[move.cost].add_payment(move.payer, amount)
    proof after_payment(before, @costs, @payable, move.cost, move.payer, amount)
    prove every later in at..chain.size { can_leave(chain[later], amount, @costs, @payable) }
    if move.leaves is some(cost) {
      prove every later in at + 1..chain.size { chain[later].leaves != some(cost) }
      spec between = @costs
      @costs[cost].add_payment(move.payer, -amount)
      proof after_payment(between, @costs, @payable, cost, move.payer, -amount)
    }
  }

  amount
}

fn Cost.add_payment(edit self, payer: Size, amount: i128) {
  claim is_paid_more(self, old self, payer, amount)

  @unpaid -= amount
  @paid_by.get_or_insert(payer, 0) += amount
  if @paid_by[payer] == 0 { @paid_by.swap_remove(payer) }
}
