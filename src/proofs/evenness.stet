// Why nobody bears more than an offer that could have taken their place.
//
// A group is divided at its average fraction. The lighter pools bear no more than that and fill
// their costs, and the heavier ones bear no less. By induction, each half is even within itself.
part of sharing

// The share is less than a cent above this fraction of the offer, if it's above it at all.
spec fn is_at_most(fraction: Fraction, share: Money, offer: Offer) -> Bool {
  (share.units - 1) * fraction.offered < offer.amount.units * fraction.used
}

spec fn bear_at_most(fraction: Fraction, group: [Pool], offers: [Offer], shares: [Money]) -> Bool {
  shares.size == offers.size and every at, offer in offers {
    if is_in(offer, group) { is_at_most(fraction, shares[at], offer) }
  }
}

// The group may pay only these costs, and this fraction of each pool is enough to fill them.
spec fn can_fill(fraction: Fraction, full: Subset, group: [Pool], network: Network) -> Bool {
  is_within(group, full) and every subset: Subset {
    fraction.offered * (network.room(full) - network.room(subset))
      <= fraction.used * cents_outside(subset, group)
  }
}

// The lighter pools can fill these costs, and the heavier ones can bear the fraction elsewhere.
spec fn is_split(
  fraction: Fraction,
  full: Subset,
  lighter: [Pool],
  heavier: [Pool],
  network: Network,
) -> Bool {
  can_fill(fraction, full, lighter, network)
    and (every pool in heavier { not full.has_all(pool.payable) })
    and every subset: Subset {
      if subset.includes(full) {
        fraction.used * cents_within(subset, heavier)
          <= fraction.offered * (network.room(subset) - network.room(full))
      }
    }
}

spec fn adds_up(lighter: [Pool], heavier: [Pool], group: [Pool]) -> Bool {
  every subset: Subset {
    cents_within(subset, group) == cents_within(subset, lighter) + cents_within(subset, heavier)
      and cents_outside(subset, group)
        == cents_outside(subset, lighter) + cents_outside(subset, heavier)
  }
}

spec fn cents_between(inner: Subset, outer: Subset, group: [Pool]) -> Int {
  group.sum(pool => if outer.has_all(pool.payable) and not inner.has_all(pool.payable) {
    pool.cents
  } else {
    0
  })
}

// In the trial, each pool has paid its fraction, or less if all of its costs are closed.
spec fn has_tried(fraction: Fraction, group: [Pool], network: Network, trial: Network) -> Bool {
  every inner: Subset {
    every outer: Subset {
      paid = fraction.offered * (network.room(outer) - network.room(inner))
        - (trial.room(outer) - trial.room(inner))
      due = fraction.used * cents_between(inner, outer, group)
      paid <= due and if outer.includes(inner) and inner.includes(trial.closed()) { paid == due }
    }
  }
}

proof fn after_trying(
  fraction: Fraction,
  lighter: [Pool],
  heavier: [Pool],
  group: [Pool],
  network: Network,
  trial: Network,
) {
  require fraction.is_proper(), every pool in group { pool.cents > 0 }
  require has_tried(fraction, group, network, trial)
  require lighter == group.filter(pool => trial.closed().has_all(pool.payable))
  require heavier == group.filter(pool => not trial.closed().has_all(pool.payable))
  claim is_split(fraction, trial.closed(), lighter, heavier, network)
  claim adds_up(lighter, heavier, group)

  full = trial.closed()
  prove every subset: Subset {
    cents_between(subset, full, group) == cents_outside(subset, lighter)
  }

  prove every subset: Subset {
    cents_between(full, subset, group) == cents_within(subset, heavier)
  }
}

// What the induction needs: the group's shares lie between any fraction that it could all bear, and
// any that would fill its costs.
spec fn is_bounded(
  group: [Pool],
  offers: [Offer],
  before: Network,
  after: Network,
  shares: [Money],
) -> Bool {
  (every low: Fraction {
    if low.is_proper() and can_bear(low, group, before) {
      bear_at_least(low, group, offers, shares)
    }
  })
    and every high: Fraction {
      every full: Subset {
        if high.is_proper() and can_fill(high, full, group, before) {
          bear_at_most(high, group, offers, shares) and after.room(full) == 0
        }
      }
    }
}

spec fn bears_more(a: Int, b: Int, offers: [Offer], shares: [Money]) -> Bool {
  0 <= a < offers.size
    and 0 <= b < offers.size
    and shares.size == offers.size
    and (shares[a].units - 1) * offers[b].amount.units
      >= (shares[b].units + 1) * offers[a].amount.units
}

spec fn is_evenly_charged(
  group: [Pool],
  offers: [Offer],
  network: Network,
  shares: [Money],
) -> Bool {
  every a in 0..offers.size {
    every b in 0..offers.size {
      if is_in(offers[a], group) and is_in(offers[b], group) and bears_more(a, b, offers, shares) {
        is_cut_off(offers[b], offers[a], network)
      }
    }
  }
}

// There's no room for this offer, even if the other one paid less.
spec fn is_cut_off(offer: Offer, other: Offer, network: Network) -> Bool {
  any full: Subset {
    full.has_all(offer.payable) and not full.has_all(other.payable) and network.room(full) == 0
  }
}

spec fn Fraction.is_up_to(self, other: Fraction) -> Bool {
  @used * other.offered <= other.used * @offered
}

proof fn average_is_bounded(average: Fraction, group: [Pool], network: Network) {
  require is_average(average, group, network), every pool in group { pool.cents > 0 }
  claim every low: Fraction {
    if low.is_proper() and can_bear(low, group, network) { low.is_up_to(average) }
  } by {
    prove every subset: Subset {
      if average.used == network.room(subset) + cents_outside(subset, group) {
        low.is_up_to(average)
      }
    } by {
      prove cents_within(subset, group) + cents_outside(subset, group) == average.offered
    }
  }

  claim every high: Fraction {
    every full: Subset {
      if high.is_proper() and can_fill(high, full, group, network) {
        average.used == network.room(full) and average.is_up_to(high)
      }
    }
  } by {
    prove cents_outside(full, group) == 0
    prove every subset: Subset {
      network.room(full) <= network.room(subset) + cents_outside(subset, group)
    } by {
      prove high.used * cents_outside(subset, group) <= high.offered * cents_outside(subset, group)
    }

    empty_has_no_room(network)
    prove cents_outside(Subset { picked: [] }, group) <= average.offered
  }
}

proof fn bounds_carry_over(fraction: Fraction, group: [Pool], offers: [Offer], shares: [Money]) {
  require fraction.is_proper()
  claim every low: Fraction {
    if low.is_proper()
        and low.is_up_to(fraction)
        and bear_at_least(fraction, group, offers, shares) {
      bear_at_least(low, group, offers, shares)
    }
  }

  claim every high: Fraction {
    if high.is_proper()
        and fraction.is_up_to(high)
        and bear_at_most(fraction, group, offers, shares) {
      bear_at_most(high, group, offers, shares)
    }
  }
}

// Once the lighter pools have filled their costs, this is what's left for the heavier ones.
proof fn after_lighter(
  fraction: Fraction,
  full: Subset,
  lighter: [Pool],
  heavier: [Pool],
  group: [Pool],
  offers: [Offer],
  before: Network,
  after: Network,
  had: [Money],
  shares: [Money],
) {
  require fraction.is_proper() and is_split(fraction, full, lighter, heavier, before)
  require adds_up(lighter, heavier, group), every pool in heavier { pool.cents > 0 }
  require is_division(lighter, heavier, group)
  require is_charged(lighter, offers, before, after, had, shares) and after.room(full) == 0
  claim can_bear(fraction, heavier, after)
  claim every high: Fraction {
    every whole: Subset {
      if high.is_proper() and can_fill(high, whole, group, before) {
        can_fill(high, whole, heavier, after)
      }
    }
  } by {
    prove is_within(lighter, whole) and is_within(heavier, whole)
    prove every subset: Subset {
      high.offered * (after.room(whole) - after.room(subset))
        <= high.used * cents_outside(subset, heavier)
    } by {
      wider = subset.union(full)
      full_costs_add_no_room(after, subset, full)
      prove is_within(lighter, wider)
      prove cents_outside(wider, lighter) == 0
      prove cents_outside(wider, heavier) <= cents_outside(subset, heavier)
      prove after.room(whole) - after.room(subset) <= before.room(whole) - before.room(wider)
    }
  }

  prove every subset: Subset {
    if is_within(lighter, subset) {
      after.room(subset) == before.room(subset) - before.room(full)
    }
  } by {
    prove taken_within(subset, offers, shares) + taken_within(full, offers, had)
      == taken_within(full, offers, shares) + taken_within(subset, offers, had)
  }

  prove every subset: Subset {
    fraction.used * cents_within(subset, heavier) <= fraction.offered * after.room(subset)
  } by {
    wider = subset.union(full)
    full_costs_add_no_room(after, subset, full)
    prove cents_within(subset, heavier) <= cents_within(wider, heavier)
  }
}

proof fn halves_are_bounded(
  fraction: Fraction,
  lighter: [Pool],
  heavier: [Pool],
  group: [Pool],
  offers: [Offer],
  start: Stage,
  middle: Stage,
  end: Stage,
) {
  require fraction.is_proper() and is_average(fraction, group, start.network)
  require is_group(group, offers, start.network)
    and is_division(lighter, heavier, group)
    and adds_up(lighter, heavier, group)
  require any full: Subset { is_split(fraction, full, lighter, heavier, start.network) }
  require is_charged(lighter, offers, start.network, middle.network, start.shares, middle.shares)
  require is_charged(heavier, offers, middle.network, end.network, middle.shares, end.shares)
  require is_bounded(lighter, offers, start.network, middle.network, middle.shares)
  require is_bounded(heavier, offers, middle.network, end.network, end.shares)
  claim bear_at_most(fraction, lighter, offers, end.shares)
    and bear_at_least(fraction, heavier, offers, end.shares)
  claim is_bounded(group, offers, start.network, end.network, end.shares)

  prove every full: Subset {
    if is_split(fraction, full, lighter, heavier, start.network) {
      bear_at_most(fraction, lighter, offers, end.shares)
        and bear_at_least(fraction, heavier, offers, end.shares)
        and is_bounded(group, offers, start.network, end.network, end.shares)
    }
  } by {
    prove middle.network.room(full) == 0 and bear_at_most(fraction, lighter, offers, end.shares)
    after_lighter(
      fraction, full, lighter, heavier, group, offers, start.network, middle.network, start.shares,
      middle.shares,
    )
    prove bear_at_least(fraction, heavier, offers, end.shares)
    average_is_bounded(fraction, group, start.network)
    prove every offer in offers {
      is_in(offer, group) == (is_in(offer, lighter) or is_in(offer, heavier))
    }

    // Each bound on the group, from below and then from above, holds because both halves meet it.
    prove every low: Fraction {
      if low.is_proper() and can_bear(low, group, start.network) {
        bear_at_least(low, group, offers, end.shares)
      }
    } by {
      prove can_bear(low, lighter, start.network)
      prove bear_at_least(low, lighter, offers, middle.shares)
      prove bear_at_least(low, heavier, offers, end.shares)
    }

    prove every high: Fraction {
      every whole: Subset {
        if high.is_proper() and can_fill(high, whole, group, start.network) {
          bear_at_most(high, group, offers, end.shares) and end.network.room(whole) == 0
        }
      }
    } by {
      prove bear_at_most(high, lighter, offers, end.shares)
      prove bear_at_most(high, heavier, offers, end.shares)
    }
  }
}

proof fn halves_are_even(
  fraction: Fraction,
  lighter: [Pool],
  heavier: [Pool],
  group: [Pool],
  offers: [Offer],
  start: Stage,
  middle: Stage,
  end: Stage,
) {
  require fraction.is_proper() and is_division(lighter, heavier, group)
  require any full: Subset { is_split(fraction, full, lighter, heavier, start.network) }
  require is_bounded(lighter, offers, start.network, middle.network, middle.shares)
  require is_charged(heavier, offers, middle.network, end.network, middle.shares, end.shares)
  require every subset: Subset { end.network.room(subset) <= middle.network.room(subset) }
  require bear_at_most(fraction, lighter, offers, end.shares)
    and bear_at_least(fraction, heavier, offers, end.shares)
  require is_evenly_charged(lighter, offers, middle.network, middle.shares)
    and is_evenly_charged(heavier, offers, end.network, end.shares)
  claim is_evenly_charged(group, offers, end.network, end.shares)

  prove every a in 0..offers.size {
    every b in 0..offers.size {
      if is_in(offers[a], heavier) and is_in(offers[b], lighter) {
        is_cut_off(offers[b], offers[a], end.network)
      }
    }
  }

  prove every a in 0..offers.size {
    every b in 0..offers.size {
      if is_in(offers[a], lighter)
          and is_in(offers[b], lighter)
          and bears_more(a, b, offers, end.shares) {
        is_cut_off(offers[b], offers[a], end.network)
      }
    }
  }
}

proof fn evenly_described(
  costs: [Money],
  offers: [Offer],
  everyone: [Pool],
  network: Network,
  shares: [Money],
) {
  require shares.size == offers.size and is_evenly_charged(everyone, offers, network, shares)
  require every offer in offers {
    if offer.amount > 0 { is_in(offer, everyone) }
  }

  spec sharing = described(costs, offers, shares)
  claim if every subset: Subset {
    network.room(subset) + taken_within(subset, offers, shares) == total_of(subset, costs)
  } {
    sharing.is_even()
  } by {
    as_described(costs, offers, shares)
  }
}

// The induction that `share_among` makes, and its two cases.

spec data Stage { network: Network, shares: List<Money> }

spec fn stage(network: Network, shares: [Money]) -> Stage { Stage { network, shares } }

spec fn is_shared(group: [Pool], offers: [Offer], start: Stage, end: Stage) -> Bool {
  is_charged(group, offers, start.network, end.network, start.shares, end.shares)
    and (every at, offer in offers {
      if is_in(offer, group) { end.shares[at] <= offer.amount }
    })
    and leaves_no_room(group, offers, end.network, end.shares)
    and is_bounded(group, offers, start.network, end.network, end.shares)
    and is_evenly_charged(group, offers, end.network, end.shares)
}

proof fn even_group_is_shared(
  fraction: Fraction,
  group: [Pool],
  offers: [Offer],
  start: Stage,
  end: Stage,
) {
  require is_group(group, offers, start.network) and fraction.is_proper()
  require is_average(fraction, group, start.network) and can_bear(fraction, group, start.network)
  require is_charged(group, offers, start.network, end.network, start.shares, end.shares)
  require has_paid(fraction.used, group, start.network, end.network)
  require bear_at_least(fraction, group, offers, end.shares)
  require bear_at_most(fraction, group, offers, end.shares)
  claim is_shared(group, offers, start, end)

  average_is_bounded(fraction, group, start.network)
  even_group_fills_its_costs(fraction, group, start.network, end.network)
  bounds_carry_over(fraction, group, offers, end.shares)
}

proof fn halves_are_shared(
  fraction: Fraction,
  lighter: [Pool],
  heavier: [Pool],
  group: [Pool],
  offers: [Offer],
  start: Stage,
  middle: Stage,
  end: Stage,
) {
  require is_group(group, offers, start.network) and is_uncharged(group, offers, start.shares)
  require fraction.is_proper() and is_average(fraction, group, start.network)
  require is_division(lighter, heavier, group) and adds_up(lighter, heavier, group)
  require any full: Subset { is_split(fraction, full, lighter, heavier, start.network) }
  require is_shared(lighter, offers, start, middle) and is_shared(heavier, offers, middle, end)
  claim is_shared(group, offers, start, end)

  room_only_falls(heavier, offers, middle.network, end.network, middle.shares, end.shares)
  halves_are_bounded(fraction, lighter, heavier, group, offers, start, middle, end)
  halves_are_even(fraction, lighter, heavier, group, offers, start, middle, end)
}
