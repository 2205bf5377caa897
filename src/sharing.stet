// Shares costs fairly among offers of money, when each offer may pay only some of the costs.
import ./fairness { Sharing }
import ./money { Money }
import ./network { Network, empty_has_no_room, full_costs_add_no_room }
import ./subsets { Subset }

part rounding, proofs/sharing, proofs/evenness, proofs/rounding

// `payable` holds the positions of the costs that this money may pay.
pub data Offer { amount: Money, payable: List<Size> }

// Offers that may pay the same costs. They act as one payer, and bear the same fraction.
data Pool { payer: Size, payable: ProofOnly<List<Size>>, cents: Int, members: List<Member> }
data Member { position: Size, cents: Int }

pub spec fn described(costs: [Money], offers: [Offer], shares: [Money]) -> Sharing {
  Sharing {
    costs: costs.map(cost => cost.units),
    payable: offers.map(offer => offer.payable),
    offered: offers.map(offer => offer.amount.units),
    taken: shares.map(amount => amount.units),
  }
}

// Returns how much is taken from each offer, for what the `earlier` offers can't pay.
//
// As much is paid as can be. Every offer bears the same fraction of itself, unless it can't be used
// for the costs that others bear more of. Each share is within a cent of exact: the odd cents go to
// the largest remainders, and then to the offers that are listed first.
//
// The offers' total, in cents, has to fit in an Int.
pub fn share(costs: [Money], offers: [Offer], earlier: [Offer] = []) -> List<Money> {
  claim result.size == offers.size and every at, offer in offers { result[at] <= offer.amount }

  claim described(costs, offers, result).fits() by { as_described(costs, offers, result) }
  claim if earlier.is_empty() { described(costs, offers, result).is_fair() } by {
    as_described(costs, offers, result)
  }

  first = pools_of(earlier, 0)
  pools = pools_of(offers, first.size)
  payable = first.keys() + pools.keys()
  var network = Network.new(costs.map(cost => cost.units), payable)
  for _, pool in first {
    invariant network.payable == payable
    invariant every subset: Subset {
      if first.is_empty() { network.room(subset) == total_of(subset, costs) }
    }

    invariant every subset: Subset { network.room(subset) <= total_of(subset, costs) }

    _ = network.pay(pool.payer, pool.cents)
  }

  var shares = List.filled(offers.size, money.from_cents(0))

  // The order doesn't change any share, but few payments have to be moved if the pools with the
  // least choice go first.
  everyone = pools.values().sorted_by(pool => payable[pool.payer].size)
  prove is_group(pools.values(), offers, network)
  proof after_sorting(everyone, pools.values(), offers, network)
  prove every subset: Subset { taken_within(subset, offers, shares) == 0 }
  prove if earlier.is_empty() {
    every subset: Subset { network.room(subset) == total_of(subset, costs) }
  }

  prove every offer in offers {
    if offer.amount > 0 { is_in(offer, everyone) }
  }

  share_among(edit network, everyone, proof_only(offers), edit shares)
  proof evenly_described(costs, offers, everyone, network, shares)
  shares
}

// Charges a group evenly if it can, and otherwise divides it in two.
fn share_among(
  edit network: Network,
  group: [Pool],
  offers: ProofOnly<List<Offer>>,
  edit shares: List<Money>,
) {
  proved require is_group(group, offers, network) and is_uncharged(group, offers, shares)
  claim is_shared(group, offers, stage(old network, old shares), stage(network, shares))

  spec start = stage(network, shares)
  proof empty_has_no_room(network)
  if group.is_empty() { return }

  fraction = average_fraction(network, group)
  if split_at(fraction, network, group) is some((lighter, heavier)) {
    // The lighter pools are charged first, since their costs are all that they can pay.
    share_among(edit network, lighter, offers, edit shares)
    spec middle = stage(network, shares)
    share_among(edit network, heavier, offers, edit shares)
    spec end = stage(network, shares)
    proof halves_are_shared(fraction, lighter, heavier, group, offers, start, middle, end)
  } else {
    charge(edit network, group, fraction, offers, edit shares)
    proof even_group_is_shared(fraction, group, offers, start, stage(network, shares))
  }
}

// Returns how much of each cost the offers can pay. If they fall short, every cost is paid the same
// fraction of itself, as nearly as the offers allow.
pub fn coverage(costs: [Money], offers: [Offer]) -> List<Money> {
  claim result.size == costs.size and every at, cost in costs { result[at] <= cost }

  // This is the same problem the other way around: the pools are shared out among the costs.
  pools = pools_of(offers, 0)
  var reversed = costs.map(amount => Offer { amount, payable: [] })
  for payable, pool in pools {
    for cost in payable { reversed[cost].payable.push(pool.payer) }
  }

  share(pools.map((_, pool) => money.from_cents(pool.cents)), reversed)
}

// Makes one offer of all those that may pay the same costs, which changes no cost's coverage.
pub fn combined(offers: [Offer]) -> List<Offer> {
  pools_of(offers, 0)
    .map((payable, pool) => Offer { amount: money.from_cents(pool.cents), payable })
}

// Groups the offers by the costs that they may pay, and numbers the groups from `first_payer`.
fn pools_of(offers: [Offer], first_payer: Size) -> Map<List<Size>, Pool> {
  claim are_pools(result, offers, offers.size, first_payer) and result.size <= offers.size

  var pools = Map<List<Size>, Pool>()
  for position, offer in offers {
    invariant are_pools(pools, offers, position, first_payer)

    if offer.amount == 0 { continue }
    payer = first_payer + pools.size
    edit pool = pools.get_or_insert(offer.payable, Pool {
      payer,
      payable: proof_only(offer.payable),
      cents: 0,
      members: [],
    })

    pool.cents += offer.amount.units
    pool.members.push(Member { position, cents: offer.amount.units })
  }

  pools
}

// A group can pay `used` cents of the `offered` cents that it holds.
data Fraction { used: Int, offered: Int }

fn average_fraction(network: Network, group: [Pool]) -> Fraction {
  proved require every pool in group { pool.cents > 0 and is_payer(pool, network) }
  claim is_average(result, group, network)

  var trial = copy network, used = 0
  for at, pool in group {
    invariant trial.payable == network.payable and 0 <= used <= group[..at].sum(each => each.cents)
    invariant every subset: Subset {
      most = network.room(subset) - trial.room(subset) + cents_outside(subset, group[..at])
      used <= most and if subset.includes(trial.closed()) { used == most }
    }

    used += Int(trial.pay(pool.payer, pool.cents))
  }

  // The costs that the trial has closed are the group's narrowest bottleneck.
  prove used == network.room(trial.closed()) + cents_outside(trial.closed(), group)
  Fraction { used, offered: group.sum(pool => pool.cents) }
}

// Returns none if every pool can bear the group's average fraction. Otherwise it returns the pools
// that run out of costs by then, and the pools that therefore have to bear more.
fn split_at(fraction: Fraction, network: Network, group: [Pool]) -> (List<Pool>, List<Pool>)? {
  proved require every pool in group { pool.cents > 0 and is_payer(pool, network) }
  proved require fraction.is_proper()
  claim if result is none { can_bear(fraction, group, network) }
  claim if result is some((lighter, heavier)) {
    adds_up(lighter, heavier, group)
      and any full: Subset { is_split(fraction, full, lighter, heavier, network) }
  }

  claim if result is some((lighter, heavier)) and group.all_distinct(pool => pool.payable) {
    is_division(lighter, heavier, group)
  }

  var trial = network.scaled(fraction.offered), is_even = true
  for at, pool in group {
    invariant trial.payable == network.payable and has_tried(fraction, group[..at], network, trial)
    invariant every subset: Subset {
      if is_even {
        trial.room(subset)
          == fraction.offered * network.room(subset)
            - fraction.used * cents_within(subset, group[..at])
      }
    }

    due = i128(pool.cents) * fraction.used
    if trial.pay(pool.payer, due) < due { is_even = false }
  }

  if is_even { return none }

  spec tried = trial
  var lighter = List<Pool>(), heavier = List<Pool>()
  for at, pool in group {
    invariant trial.payable == network.payable and trial.closed().includes(tried.closed())
    invariant every subset: Subset { trial.room(subset) == tried.room(subset) }
    invariant every subset: Subset {
      if subset.includes(trial.closed()) and tried.room(subset) == 0 {
        lighter == group[..at].filter(each => subset.has_all(each.payable))
          and heavier == group[..at].filter(each => not subset.has_all(each.payable))
      }
    }

    invariant if group.all_distinct(each => each.payable) {
      is_division(lighter, heavier, group[..at])
    }

    if trial.has_room_for(pool.payer) { heavier.push(pool) } else { lighter.push(pool) }
  }

  proof after_trying(fraction, lighter, heavier, group, network, trial)
  (lighter, heavier)
}
