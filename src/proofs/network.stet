// Terms and lemmas for the proofs in network.stet.
part of network

spec fn may_pay(payer: Int, cost: Size, payable: [List<Size>]) -> Bool {
  0 <= payer < payable.size and payable[payer].has(cost)
}

spec fn are_allowed(costs: [Cost], payable: [List<Size>]) -> Bool {
  every at, cost in costs {
    every payer, paid in cost.paid_by { paid >= 0 and may_pay(payer, at, payable) }
  }
}

spec fn have_same_payments(costs: [Cost], others: [Cost]) -> Bool {
  costs.size == others.size and every at, cost in costs {
    cost.unpaid == others[at].unpaid and identical(cost.paid_by, others[at].paid_by)
  }
}

// The payers who may pay no costs but these.
spec fn confined_to(subset: Subset, payable: [List<Size>]) -> Subset {
  Subset { picked: payable.map(costs => subset.has_all(costs)) }
}

// The part of this cost that isn't being paid by these payers.
spec fn Cost.left_by(self, payers: Subset) -> Int {
  @unpaid + @paid_by.entry_list().sum(entry => if payers.has(entry.key) { 0 } else { entry.value })
}

spec fn room_in(costs: [Cost], payable: [List<Size>], subset: Subset) -> Int {
  subset.total(costs.map(cost => cost.left_by(confined_to(subset, payable))))
}

spec fn Cost.paid(self, payer: Size) -> Int { @paid_by.get(payer) else 0 }

spec fn is_paid_more(cost: Cost, before: Cost, payer: Size, amount: Int) -> Bool {
  cost.unpaid == before.unpaid - amount
    and cost.is_closed == before.is_closed
    and cost.paid(payer) == before.paid(payer) + amount
    and (every other: Size {
      other == payer or cost.paid_by.get(other) == before.paid_by.get(other)
    })
    and every payers: Subset {
      cost.left_by(payers) == before.left_by(payers) - if payers.has(payer) { amount } else { 0 }
    }
}

proof fn after_payment(
  before: [Cost],
  costs: [Cost],
  payable: [List<Size>],
  at: Size,
  payer: Size,
  amount: Int,
) {
  require costs.size == before.size and at < costs.size and may_pay(payer, at, payable)
  require every other in 0..costs.size { other == at or identical(costs[other], before[other]) }
  require is_paid_more(costs[at], before[at], payer, amount)
  require are_allowed(before, payable) and before[at].paid(payer) + amount >= 0
  claim are_allowed(costs, payable)
  claim every subset: Subset {
    room_in(costs, payable, subset)
      == room_in(before, payable, subset)
        - if confined_to(subset, payable).has(payer) { amount } else { 0 }
  }
}

spec fn can_leave(move: Move, amount: Int, costs: [Cost], payable: [List<Size>]) -> Bool {
  if move.leaves is some(cost) {
    cost < costs.size
      and may_pay(move.payer, cost, payable)
      and costs[cost].paid(move.payer) >= amount
  }
}

// Each move leaves the cost that the next one pays, and no cost is left twice.
spec fn is_chain(chain: [Move], first: Size, payable: [List<Size>]) -> Bool {
  chain.size > 0
    and chain[chain.size - 1].payer == first
    and chain[chain.size - 1].leaves is none
    and (every move in chain { may_pay(move.payer, move.cost, payable) })
    and (every at in 1..chain.size { chain[at - 1].leaves == some(chain[at].cost) })
    and chain.all_distinct(move => move.leaves)
}

spec fn is_search(
  reached: [Move?],
  queue: Map<Size, Size?>,
  first: Size,
  payable: [List<Size>],
) -> Bool {
  (every payer, leaves in queue { leaves is not none or payer == first })
    and every cost, found in reached {
      if found is some(move) {
        move.cost == cost
          and may_pay(move.payer, move.cost, payable)
          and (move.leaves is not none or move.payer == first)
      }
    }
}

spec fn follows(chain: [Move], reached: [Move?]) -> Bool {
  every at in 1..chain.size {
    chain[at - 1].leaves is some(cost) and cost < reached.size and reached[cost] == some(chain[at])
  }
}

// A chain that left a cost twice would go round forever.
proof fn never_doubles_back(chain: [Move], reached: [Move?]) {
  require chain.size > 0 and chain[chain.size - 1].leaves is none and follows(chain, reached)
  claim chain.all_distinct(move => move.leaves)

  prove every later in 0..chain.size {
    every earlier in 0..later { chain[earlier].leaves != chain[later].leaves }
  } by {
    leave_different_costs(chain, reached, earlier, later)
  }
}

proof fn leave_different_costs(chain: [Move], reached: [Move?], earlier: Int, later: Int) {
  require 0 <= earlier < later < chain.size
  require chain[chain.size - 1].leaves is none and follows(chain, reached)
  decreases chain.size - later
  claim chain[earlier].leaves != chain[later].leaves

  prove chain[earlier + 1] == chain[earlier + 1]

  if later + 1 < chain.size {
    leave_different_costs(chain, reached, earlier + 1, later + 1)
  }
}
