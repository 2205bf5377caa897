// Turns a group's exact shares into whole cents.
part of sharing

data Remainder { size: i128, position: Size, payer: Size }

// Takes the same fraction from every offer in the group, in whole cents.
fn charge(
  edit network: Network,
  group: [Pool],
  fraction: Fraction,
  offers: ProofOnly<List<Offer>>,
  edit shares: List<Money>,
) {
  proved require is_group(group, offers, network) and is_uncharged(group, offers, shares)
  proved require fraction.is_proper() and fraction.offered == group.sum(pool => pool.cents)
  proved require can_bear(fraction, group, network)
  claim is_charged(group, offers, old network, network, old shares, shares)
  claim bear_at_least(fraction, group, offers, shares)
    and bear_at_most(fraction, group, offers, shares)
  claim has_paid(fraction.used, group, old network, network)

  var odd_cents = fraction.used, remainders = List<Remainder>()
  for at, pool in group {
    invariant is_charged(group[..at], offers, old network, network, old shares, shares)
    invariant are_rounded_down(fraction, group[..at], offers, shares)
    invariant remainders.all_distinct(remainder => remainder.position)
    invariant every remainder in remainders { is_left_over(remainder, fraction, offers) }
    invariant has_paid(fraction.used - odd_cents, group, old network, network)
    invariant every remainder in remainders {
      is_remainder(remainder, group[..at], offers, network)
    }

    invariant exact_shares_fit(fraction, group[at..], remainders, offers, network)
    invariant odd_cents * fraction.offered
      == fraction.used * group[at..].sum(each => each.cents) + remainders.sum(each => each.size)

    spec before = network
    spec earlier = remainders
    due = round_down(pool, fraction, offers, edit shares, edit remainders)
    proof rounding_down_fits(fraction, group[at..], due, earlier, remainders, offers, before)
    _paid = network.pay(pool.payer, due)
    prove _paid == due  // The exact shares fit, so smaller ones do.
    odd_cents -= due
  }

  proof odd_cents_fit(fraction, odd_cents, remainders, offers, network)
  spec unsorted = remainders
  remainders.sort_by(remainder => (-remainder.size, remainder.position))
  prove is_permutation(remainders, unsorted)
  round_up(edit network, remainders, odd_cents, proof_only(group), offers, edit shares)
}

// Sets each member's share to the whole cents in its fraction, and returns their total.
fn round_down(
  pool: Pool,
  fraction: Fraction,
  offers: ProofOnly<List<Offer>>,
  edit shares: List<Money>,
  edit remainders: List<Remainder>,
) -> Int {
  proved require is_pool(pool, offers, offers.size) and shares.size == offers.size
  proved require every member in pool.members { shares[member.position] == 0 }
  proved require fraction.is_proper()
  claim shares.size == offers.size and result >= 0
  claim every at, offer in offers {
    if pool.has(offer) { is_rounded_down(fraction, shares[at], offer) }
  }

  claim every at, offer in offers {
    if not pool.has(offer) { shares[at] == (old shares)[at] }
  }

  claim every subset: Subset {
    taken_within(subset, offers, shares)
      == taken_within(subset, offers, old shares)
        + if subset.has_all(pool.payable) { result } else { 0 }
  }

  claim (old remainders).is_prefix_of(remainders)
  claim are_remainders_of(
    pool,
    pool.members.size,
    remainders[old remainders.size..],
    fraction,
    offers,
  )

  claim result * fraction.offered + remainders[old remainders.size..].sum(each => each.size)
    == fraction.used * pool.cents

  var due = 0
  for done, member in pool.members {
    invariant shares.size == offers.size and due >= 0 and (old remainders).is_prefix_of(remainders)
    invariant are_remainders_of(pool, done, remainders[old remainders.size..], fraction, offers)
    invariant due * fraction.offered + remainders[old remainders.size..].sum(each => each.size)
      == fraction.used * pool.members[..done].sum(each => each.cents)
    invariant every earlier in pool.members[..done] {
      is_rounded_down(fraction, shares[earlier.position], offers[earlier.position])
    }

    invariant every later in done..pool.members.size { shares[pool.members[later].position] == 0 }
    invariant every subset: Subset {
      taken_within(subset, offers, shares)
        == taken_within(subset, offers, old shares)
          + if subset.has_all(pool.payable) { due } else { 0 }
    }

    spec before = shares
    exact = i128(member.cents) * fraction.used
    cents = Int(exact / fraction.offered)
    shares[member.position] = money.from_cents(cents)
    proof after_raising(offers, before, shares, member.position)
    due += cents
    size = exact % fraction.offered
    if size > 0 {
      remainders.push(Remainder { size, position: member.position, payer: pool.payer })
    }
  }

  due
}

// Hands out the odd cents in order. An offer is passed over if the costs that it may pay have no
// room for another cent.
fn round_up(
  edit network: Network,
  remainders: [Remainder],
  odd_cents: Int,
  group: ProofOnly<List<Pool>>,
  offers: ProofOnly<List<Offer>>,
  edit shares: List<Money>,
) {
  proved require shares.size == offers.size
  proved require every remainder in remainders { is_remainder(remainder, group, offers, network) }
  proved require remainders.all_distinct(remainder => remainder.position)
  proved require every subset: Subset {
    odd_cents <= network.room(subset) + count_outside(subset, remainders, offers)
  }

  claim is_charged(group, offers, old network, network, old shares, shares)
  claim are_rounded_up(remainders, old shares, shares)
  claim has_paid(odd_cents, group, old network, network)

  var left = odd_cents
  for at, remainder in remainders {
    invariant are_rounded_up(remainders[..at], old shares, shares)
    invariant has_paid(odd_cents - left, group, old network, network)
    invariant is_charged(group, offers, old network, network, old shares, shares)
    invariant every subset: Subset {
      if subset.includes(network.closed()) {
        left <= network.room(subset) + count_outside(subset, remainders[at..], offers)
      }
    }

    if left > 0 and network.pay(remainder.payer, 1) == 1 {
      spec before = shares
      shares[remainder.position] += 0.01
      proof after_raising(offers, before, shares, remainder.position)
      left -= 1
    }
  }

  // The exact shares fit, so some rounding of them does.
  prove left <= network.room(network.closed())
}
