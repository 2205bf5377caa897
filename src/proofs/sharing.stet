// Why the shares fit the costs, and why as much is paid as can be. Each proof follows the room that
// the network has in every subset of the costs.
part of sharing

// The total of the shares of those offers that may pay no costs but these.
spec fn taken_within(subset: Subset, offers: [Offer], shares: [Money]) -> Int {
  range_list(0, min(offers.size, shares.size))
    .sum(at => if subset.has_all(offers[at].payable) { shares[at].units } else { 0 })
}

spec fn total_of(subset: Subset, costs: [Money]) -> Int {
  subset.total(costs.map(cost => cost.units))
}

spec fn Pool.has(self, offer: Offer) -> Bool { offer.amount > 0 and offer.payable == @payable }

spec fn is_in(offer: Offer, group: [Pool]) -> Bool {
  any pool in group { pool.has(offer) }
}

// Its members are just those of the first `count` offers that may pay its costs.
spec fn is_pool(pool: Pool, offers: [Offer], count: Int) -> Bool {
  0 <= count <= offers.size
    and pool.cents > 0
    and pool.cents == pool.members.sum(member => member.cents)
    and pool.members.all_distinct(member => member.position)
    and (every member in pool.members {
      member.position < count
        and pool.has(offers[member.position])
        and member.cents == offers[member.position].amount.units
    })
    and every at in 0..count {
      if pool.has(offers[at]) {
        any member in pool.members { member.position == at }
      }
    }
}

spec fn are_pools(
  pools: Map<List<Size>, Pool>,
  offers: [Offer],
  count: Int,
  first_payer: Int,
) -> Bool {
  0 <= count <= offers.size
    and (every at, entry in pools.entry_list() {
      entry.value.payer == first_payer + at
        and entry.value.payable == entry.key
        and is_pool(entry.value, offers, count)
    })
    and every at in 0..count {
      if offers[at].amount > 0 { pools.has(offers[at].payable) }
    }
}

spec fn is_payer(pool: Pool, network: Network) -> Bool {
  pool.payer < network.payable.size and network.payable[pool.payer] == pool.payable
}

spec fn is_group(group: [Pool], offers: [Offer], network: Network) -> Bool {
  group.all_distinct(pool => pool.payable) and every pool in group {
    is_pool(pool, offers, offers.size) and is_payer(pool, network)
  }
}

proof fn after_sorting(sorted: [Pool], group: [Pool], offers: [Offer], network: Network) {
  require is_permutation(sorted, group) and is_group(group, offers, network)
  claim is_group(sorted, offers, network)
}

spec fn is_division(lighter: [Pool], heavier: [Pool], group: [Pool]) -> Bool {
  lighter.all_distinct(pool => pool.payable)
    and heavier.all_distinct(pool => pool.payable)
    and (every pool in lighter { group.has(pool) })
    and (every pool in heavier { group.has(pool) })
    and (every pool in group { lighter.has(pool) or heavier.has(pool) })
    and every a in lighter {
      every b in heavier { a.payable != b.payable }
    }
}

spec fn is_uncharged(group: [Pool], offers: [Offer], shares: [Money]) -> Bool {
  shares.size == offers.size and every at, offer in offers {
    if is_in(offer, group) { shares[at] == 0 }
  }
}

// Only the group's shares have changed, and the network has paid just what they went up by.
spec fn is_charged(
  group: [Pool],
  offers: [Offer],
  before: Network,
  after: Network,
  had: [Money],
  shares: [Money],
) -> Bool {
  after.payable == before.payable
    and shares.size == offers.size
    and had.size == offers.size
    and (every at, offer in offers {
      if not is_in(offer, group) { shares[at] == had[at] }
    })
    and every subset: Subset {
      after.room(subset) + taken_within(subset, offers, shares)
        == before.room(subset) + taken_within(subset, offers, had)
    }
}

spec fn is_remainder(
  remainder: Remainder,
  group: [Pool],
  offers: [Offer],
  network: Network,
) -> Bool {
  remainder.position < offers.size
    and is_in(offers[remainder.position], group)
    and remainder.payer < network.payable.size
    and network.payable[remainder.payer] == offers[remainder.position].payable
}

proof fn after_raising(offers: [Offer], had: [Money], shares: [Money], at: Size) {
  require at < offers.size
    and had.size == offers.size
    and shares.size == offers.size
    and shares == had.with_item_at(at, shares[at])
  claim every subset: Subset {
    taken_within(subset, offers, shares)
      == taken_within(subset, offers, had)
        + if subset.has_all(offers[at].payable) { shares[at].units - had[at].units } else { 0 }
  }
}

proof fn as_described(costs: [Money], offers: [Offer], shares: [Money]) {
  require shares.size == offers.size
  claim every subset: Subset {
    described(costs, offers, shares).taken_within(subset) == taken_within(subset, offers, shares)
  }
}

spec fn cents_within(subset: Subset, group: [Pool]) -> Int {
  group.sum(pool => if subset.has_all(pool.payable) { pool.cents } else { 0 })
}

spec fn cents_outside(subset: Subset, group: [Pool]) -> Int {
  group.sum(pool => if subset.has_all(pool.payable) { 0 } else { pool.cents })
}

spec fn is_within(group: [Pool], subset: Subset) -> Bool {
  every pool in group { subset.has_all(pool.payable) }
}

spec fn Fraction.is_proper(self) -> Bool { 0 <= @used <= @offered and @offered > 0 }

// The group can use as much as its narrowest bottleneck: the room in some of the costs, plus all
// that's held by the pools that may pay any other.
spec fn is_average(fraction: Fraction, group: [Pool], network: Network) -> Bool {
  0 <= fraction.used <= fraction.offered
    and fraction.offered == group.sum(pool => pool.cents)
    and (every subset: Subset {
      fraction.used <= network.room(subset) + cents_outside(subset, group)
    })
    and any subset: Subset {
      fraction.used == network.room(subset) + cents_outside(subset, group)
    }
}

// There's room for every pool to pay this fraction of itself at once.
spec fn can_bear(fraction: Fraction, group: [Pool], network: Network) -> Bool {
  every subset: Subset {
    fraction.used * cents_within(subset, group) <= fraction.offered * network.room(subset)
  }
}

// The share is less than a cent below this fraction of the offer, if it's below it at all.
spec fn is_at_least(fraction: Fraction, share: Money, offer: Offer) -> Bool {
  (share.units + 1) * fraction.offered > offer.amount.units * fraction.used
}

spec fn bear_at_least(fraction: Fraction, group: [Pool], offers: [Offer], shares: [Money]) -> Bool {
  shares.size == offers.size and every at, offer in offers {
    if is_in(offer, group) { is_at_least(fraction, shares[at], offer) }
  }
}

spec fn has_paid(cents: Int, group: [Pool], before: Network, after: Network) -> Bool {
  every subset: Subset {
    if is_within(group, subset) { after.room(subset) <= before.room(subset) - cents }
  }
}

// Each offer is used up, unless there's no room for it.
spec fn leaves_no_room(group: [Pool], offers: [Offer], network: Network, shares: [Money]) -> Bool {
  shares.size == offers.size and every at, offer in offers {
    if is_in(offer, group) and shares[at] < offer.amount {
      any full: Subset { full.has_all(offer.payable) and network.room(full) == 0 }
    }
  }
}

proof fn room_only_falls(
  group: [Pool],
  offers: [Offer],
  before: Network,
  after: Network,
  had: [Money],
  shares: [Money],
) {
  require is_uncharged(group, offers, had) and is_charged(group, offers, before, after, had, shares)
  claim every subset: Subset { after.room(subset) <= before.room(subset) }
}

// If every pool can bear the average, and that isn't all of it, they share one bottleneck.
proof fn even_group_fills_its_costs(
  fraction: Fraction,
  group: [Pool],
  before: Network,
  after: Network,
) {
  require every pool in group { pool.cents > 0 }
  require is_average(fraction, group, before) and can_bear(fraction, group, before)
  require has_paid(fraction.used, group, before, after)
  claim fraction.used == fraction.offered
    or any full: Subset { is_within(group, full) and after.room(full) == 0 }

  prove every subset: Subset {
    if fraction.used < fraction.offered
        and fraction.used == before.room(subset) + cents_outside(subset, group) {
      is_within(group, subset) and after.room(subset) == 0
    }
  } by {
    prove cents_within(subset, group) + cents_outside(subset, group) == fraction.offered

    // A pool outside the bottleneck would be used up, so those inside would bear less than average.
    prove cents_outside(subset, group) == 0
  }
}
