// Terms and lemmas for the proofs in network.stet.
part of network

spec fn may_pay(payer: Int, cost: Size, payable: [List<Size>]) -> Bool {
  0 <= payer < payable.size and payable[payer].has(cost)
}

spec fn are_allowed(costs: [Cost], payable: [List<Size>]) -> Bool {
  every at, cost in costs {
    every payer, paid in cost.paid_by { paid > 0 and may_pay(payer, at, payable) }
  }
}

spec fn have_same_payments(costs: [Cost], others: [Cost]) -> Bool {
  costs.size == others.size and every at, cost in costs {
    cost.unpaid == others[at].unpaid and identical(cost.paid_by, others[at].paid_by)
  }
}

// The payers who may pay no costs but these.
spec fn confined_to(subset: Subset, payable: [List<Size>]) -> Subset {
  Subset { picked: payable.map(costs => subset.has_all(costs)) }
}

// The part of this cost that isn't being paid by these payers.
spec fn Cost.left_by(self, payers: Subset) -> Int {
  @unpaid + @paid_by.entry_list().sum(entry => if payers.has(entry.key) { 0 } else { entry.value })
}

spec fn room_in(costs: [Cost], payable: [List<Size>], subset: Subset) -> Int {
  subset.total(costs.map(cost => cost.left_by(confined_to(subset, payable))))
}

spec fn Cost.paid(self, payer: Size) -> Int { @paid_by.get(payer) else 0 }

spec fn is_paid_more(cost: Cost, before: Cost, payer: Size, amount: Int) -> Bool {
  cost.unpaid == before.unpaid - amount
    and cost.is_closed == before.is_closed
    and cost.paid_by.get(payer) != some(0)
    and cost.paid(payer) == before.paid(payer) + amount
    and (every other: Size {
      other == payer or cost.paid_by.get(other) == before.paid_by.get(other)
    })
    and every payers: Subset {
      cost.left_by(payers) == before.left_by(payers) - if payers.has(payer) { amount } else { 0 }
    }
}

proof fn after_payment(
  before: [Cost],
  costs: [Cost],
  payable: [List<Size>],
  at: Size,
  payer: Size,
  amount: Int,
) {
  require costs.size == before.size and at < costs.size and may_pay(payer, at, payable)
  require every other in 0..costs.size { other == at or identical(costs[other], before[other]) }
  require is_paid_more(costs[at], before[at], payer, amount)
  require are_allowed(before, payable) and before[at].paid(payer) + amount >= 0
  require are_closed_to_others(before, payable) and (amount <= 0 or not before[at].is_closed)
  claim are_allowed(costs, payable)
  claim closed_in(costs) == closed_in(before) and are_closed_to_others(costs, payable)
  claim every subset: Subset {
    room_in(costs, payable, subset)
      == room_in(before, payable, subset)
        - if confined_to(subset, payable).has(payer) { amount } else { 0 }
  } by {
    // Only one term of the sum has changed.
    payers = confined_to(subset, payable)
    left = costs.map(cost => cost.left_by(payers))
    prove left == before.map(cost => cost.left_by(payers)).with_item_at(at, left[at])
    prove if payers.has(payer) { subset.has(at) }
  }
}

spec fn can_leave(move: Move, amount: Int, costs: [Cost], payable: [List<Size>]) -> Bool {
  if move.leaves is some(cost) {
    cost < costs.size
      and may_pay(move.payer, cost, payable)
      and costs[cost].paid(move.payer) >= amount
  }
}

// Each move leaves the cost that the next one pays, and no cost is left twice.
spec fn is_chain(chain: [Move], first: Size, payable: [List<Size>]) -> Bool {
  chain.size > 0
    and chain[chain.size - 1].payer == first
    and chain[chain.size - 1].leaves is none
    and (every move in chain { may_pay(move.payer, move.cost, payable) })
    and (every at in 1..chain.size { chain[at - 1].leaves == some(chain[at].cost) })
    and chain.all_distinct(move => move.leaves)
}

// Each move that a search has found can be made, and no payer in its queue has an unpaid cost.
spec fn is_search(
  reached: [Move?],
  queue: Map<Size, Size?>,
  first: Size,
  costs: [Cost],
  payable: [List<Size>],
) -> Bool {
  reached.size == costs.size
    and queue.has(first)
    and (every payer, leaves in queue {
      has_only_paid_costs(payer, costs, payable) and came_from(payer, leaves, first, costs)
    })
    and every cost, found in reached {
      if found is some(move) {
        move.cost == cost
          and may_pay(move.payer, move.cost, payable)
          and came_from(move.payer, move.leaves, first, costs)
      }
    }
}

spec fn came_from(payer: Size, leaves: Size?, first: Size, costs: [Cost]) -> Bool {
  match leaves {
    some(cost) => cost < costs.size and costs[cost].paid_by.has(payer)
    none => payer == first
  }
}

spec fn follows(chain: [Move], reached: [Move?]) -> Bool {
  every at in 1..chain.size {
    chain[at - 1].leaves is some(cost) and cost < reached.size and reached[cost] == some(chain[at])
  }
}

// Why searches may skip what they do.

spec fn is_paid(cost: Size, costs: [Cost]) -> Bool { cost < costs.size and costs[cost].unpaid == 0 }

spec fn are_paid_up(paid_up: [Size], costs: [Cost], payable: [List<Size>]) -> Bool {
  paid_up.size == payable.size and every payer, count in paid_up {
    count <= payable[payer].size and every at in 0..count { is_paid(payable[payer][at], costs) }
  }
}

spec fn has_only_paid_costs(payer: Size, costs: [Cost], payable: [List<Size>]) -> Bool {
  payer < payable.size and every cost in payable[payer] { is_paid(cost, costs) }
}

spec fn closed_in(costs: [Cost]) -> Subset { Subset { picked: costs.map(cost => cost.is_closed) } }

spec fn are_rightly_closed(costs: [Cost], payable: [List<Size>]) -> Bool {
  are_closed_to_others(costs, payable) and every cost in costs {
    if cost.is_closed { cost.unpaid == 0 }
  }
}

// Those who pay a closed cost may pay only closed costs.
spec fn are_closed_to_others(costs: [Cost], payable: [List<Size>]) -> Bool {
  every cost in costs {
    every payer, paid in cost.paid_by {
      if cost.is_closed and paid > 0 { confined_to(closed_in(costs), payable).has(payer) }
    }
  }
}

proof fn closed_have_no_room(costs: [Cost], payable: [List<Size>]) {
  require are_allowed(costs, payable) and are_rightly_closed(costs, payable)
  claim room_in(costs, payable, closed_in(costs)) == 0
}

spec fn is_open(chain: [Move], costs: [Cost]) -> Bool {
  every move in chain { move.cost < costs.size and not costs[move.cost].is_closed }
}

spec fn is_explored(positions: [Size], reached: [Move?], costs: [Cost]) -> Bool {
  reached.size == costs.size and every at in positions {
    at < costs.size and (reached[at] is not none or costs[at].is_closed)
  }
}

// A search has been through every cost of the first `count` payers, and queued all who pay those.
spec fn has_explored(
  count: Int,
  reached: [Move?],
  queue: Map<Size, Size?>,
  costs: [Cost],
  payable: [List<Size>],
) -> Bool {
  0 <= count <= queue.size
    and reached.size == costs.size
    and (every at in 0..count {
      queue.key_at(at) < payable.size and is_explored(payable[queue.key_at(at)], reached, costs)
    })
    and every at, cost in costs {
      if reached[at] is not none {
        cost.unpaid == 0
          and not cost.is_closed
          and every payer, _ in cost.paid_by { queue.has(payer) }
      }
    }
}

spec fn has_grown(queue: Map<Size, Size?>, before: Map<Size, Size?>) -> Bool {
  before.size <= queue.size
    and (every at in 0..before.size { queue.key_at(at) == before.key_at(at) })
    and every payer, _ in before { queue.has(payer) }
}

// Why a chain shows that there's room.

spec fn has_capacity(chain: [Move], costs: [Cost]) -> Bool {
  chain.size > 0
    and chain[0].cost < costs.size
    and costs[chain[0].cost].unpaid > 0
    and every move in chain {
      if move.leaves is some(cost) { cost < costs.size and costs[cost].paid_by.has(move.payer) }
    }
}

// Costs with no room are paid in full by payers who may pay no others, so no chain leads out of
// them.
proof fn chain_finds_room(chain: [Move], first: Size, costs: [Cost], payable: [List<Size>]) {
  require are_allowed(costs, payable), every cost in costs { cost.unpaid >= 0 }
  require is_chain(chain, first, payable) and has_capacity(chain, costs)
  claim every subset: Subset {
    if confined_to(subset, payable).has(first) { room_in(costs, payable, subset) > 0 }
  }

  prove every subset: Subset {
    if confined_to(subset, payable).has(first) { room_in(costs, payable, subset) > 0 }
  } by {
    payers = confined_to(subset, payable)
    if room_in(costs, payable, subset) <= 0 {
      prove every cost in costs { cost.left_by(payers) >= 0 }
      prove every at, cost in costs {
        if subset.has(at) { cost.left_by(payers) == 0 }
      }

      prove every at, cost in costs {
        if subset.has(at) {
          cost.unpaid == 0 and every payer, _ in cost.paid_by { payers.has(payer) }
        }
      }

      prove every back in 0..chain.size { payers.has(chain[chain.size - 1 - back].payer) }
      prove payers.has(chain[chain.size - 1 - (chain.size - 1)].payer)
    }
  }
}

proof fn room_of_union(costs: [Cost], payable: [List<Size>], a: Subset, b: Subset) {
  require are_allowed(costs, payable), every cost in costs { cost.unpaid >= 0 }
  claim room_in(costs, payable, a.union(b))
    <= room_in(costs, payable, a) + room_in(costs, payable, b)

  payers = confined_to(a.union(b), payable)
  prove payers.includes(confined_to(a, payable)) and payers.includes(confined_to(b, payable))
  prove every cost in costs {
    0 <= cost.left_by(payers) <= cost.left_by(confined_to(a, payable))
  }

  prove every cost in costs {
    cost.left_by(payers) <= cost.left_by(confined_to(b, payable))
  }
}

// Scaling.

spec fn is_scaled(cost: Cost, before: Cost, factor: Int) -> Bool {
  cost.unpaid == factor * before.unpaid
    and cost.is_closed == before.is_closed
    and cost.paid_by.size == before.paid_by.size
    and every at, entry in cost.paid_by.entry_list() {
      entry.key == before.paid_by.entry_list()[at].key
        and entry.value == factor * before.paid_by.entry_list()[at].value
    }
}

proof fn after_scaling(before: [Cost], costs: [Cost], payable: [List<Size>], factor: Int) {
  require factor > 0 and costs.size == before.size
  require every at in 0..costs.size { is_scaled(costs[at], before[at], factor) }
  require are_allowed(before, payable) and are_rightly_closed(before, payable)
  claim are_allowed(costs, payable) and are_rightly_closed(costs, payable)
  claim every subset: Subset {
    room_in(costs, payable, subset) == factor * room_in(before, payable, subset)
  }

  prove closed_in(costs) == closed_in(before)
  prove every subset: Subset {
    room_in(costs, payable, subset) == factor * room_in(before, payable, subset)
  } by {
    payers = confined_to(subset, payable)
    left = costs.map(cost => cost.left_by(payers))
    left_before = before.map(cost => cost.left_by(payers))
    prove every at in 0..costs.size { left[at] == factor * left_before[at] } by {
      entries = costs[at].paid_by.entry_list()
      entries_before = before[at].paid_by.entry_list()
      sum_of_multiples(
        entries.map(entry => if payers.has(entry.key) { 0 } else { entry.value }),
        entries_before.map(entry => if payers.has(entry.key) { 0 } else { entry.value }),
        factor,
      )
    }

    sum_scaled(
      range_list(0, costs.size),
      factor,
      at => if subset.has(at) { left_before[at] } else { 0 },
      at => if subset.has(at) { left[at] } else { 0 },
    )
  }
}

proof fn sum_of_multiples(multiples: [Int], amounts: [Int], factor: Int) {
  require multiples.size == amounts.size,
    every at in 0..amounts.size { multiples[at] == factor * amounts[at] }
  claim multiples.sum() == factor * amounts.sum()

  if amounts.size > 0 { sum_of_multiples(multiples[1..], amounts[1..], factor) }
}
