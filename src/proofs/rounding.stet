// Why rounding keeps each share within a cent, and why the rounded shares fit.
part of sharing

spec fn is_rounded_down(fraction: Fraction, share: Money, offer: Offer) -> Bool {
  is_at_least(fraction, share, offer)
    and share.units * fraction.offered <= offer.amount.units * fraction.used
}

spec fn are_rounded_down(
  fraction: Fraction,
  group: [Pool],
  offers: [Offer],
  shares: [Money],
) -> Bool {
  shares.size == offers.size and every at, offer in offers {
    if is_in(offer, group) { is_rounded_down(fraction, shares[at], offer) }
  }
}

spec fn is_left_over(remainder: Remainder, fraction: Fraction, offers: [Offer]) -> Bool {
  remainder.position < offers.size
    and 0 < remainder.size < fraction.offered
    and remainder.size == offers[remainder.position].amount.units * fraction.used % fraction.offered
}

// They belong to different ones of the pool's first `count` members.
spec fn are_remainders_of(
  pool: Pool,
  count: Int,
  remainders: [Remainder],
  fraction: Fraction,
  offers: [Offer],
) -> Bool {
  0 <= count <= pool.members.size
    and remainders.all_distinct(remainder => remainder.position)
    and every remainder in remainders {
      remainder.payer == pool.payer
        and is_left_over(remainder, fraction, offers)
        and any at in 0..count { pool.members[at].position == remainder.position }
    }
}

spec fn are_rounded_up(remainders: [Remainder], had: [Money], shares: [Money]) -> Bool {
  shares.size == had.size and every at, share in shares {
    share == had[at]
      or (share.units == had[at].units + 1
        and any remainder in remainders { remainder.position == at })
  }
}

spec fn Remainder.is_within(self, subset: Subset, offers: [Offer]) -> Bool {
  @position < offers.size and subset.has_all(offers[@position].payable)
}

spec fn left_within(subset: Subset, remainders: [Remainder], offers: [Offer]) -> Int {
  remainders.sum(each => if each.is_within(subset, offers) { each.size } else { 0 })
}

spec fn count_outside(subset: Subset, remainders: [Remainder], offers: [Offer]) -> Int {
  remainders.count(each => not each.is_within(subset, offers))
}

// There's room for the exact shares of these pools, and for the remainders of those before them.
spec fn exact_shares_fit(
  fraction: Fraction,
  pools: [Pool],
  remainders: [Remainder],
  offers: [Offer],
  network: Network,
) -> Bool {
  every subset: Subset {
    fraction.used * cents_within(subset, pools) + left_within(subset, remainders, offers)
      <= fraction.offered * network.room(subset)
  }
}

// `due` is the first pool's share, rounded down.
proof fn rounding_down_fits(
  fraction: Fraction,
  pools: [Pool],
  due: Int,
  earlier: [Remainder],
  remainders: [Remainder],
  offers: [Offer],
  network: Network,
) {
  require fraction.is_proper() and pools.size > 0 and earlier.is_prefix_of(remainders)
  require every pool in pools { is_pool(pool, offers, offers.size) }
  require every remainder in earlier { remainder.size > 0 }
  require exact_shares_fit(fraction, pools, earlier, offers, network)

  spec added = remainders[earlier.size..]

  require are_remainders_of(pools[0], pools[0].members.size, added, fraction, offers)
  require due * fraction.offered + added.sum(each => each.size) == fraction.used * pools[0].cents

  claim every subset: Subset {
    paid = if subset.has_all(pools[0].payable) { due } else { 0 }
    paid <= network.room(subset)
      and fraction.used * cents_within(subset, pools[1..]) + left_within(subset, remainders, offers)
        <= fraction.offered * (network.room(subset) - paid)
  } by {
    prove every remainder in added {
      remainder.is_within(subset, offers) == subset.has_all(pools[0].payable)
    }

    prove left_within(subset, added, offers)
      == if subset.has_all(pools[0].payable) { added.sum(each => each.size) } else { 0 }
    prove left_within(subset, remainders, offers) >= 0 and cents_within(subset, pools[1..]) >= 0
  }
}

// The remainders add up to the odd cents, and each is less than a cent.
proof fn odd_cents_fit(
  fraction: Fraction,
  odd_cents: Int,
  remainders: [Remainder],
  offers: [Offer],
  network: Network,
) {
  require fraction.is_proper(), every remainder in remainders { remainder.size < fraction.offered }
  require exact_shares_fit(fraction, [], remainders, offers, network)
  require odd_cents * fraction.offered == remainders.sum(each => each.size)
  claim every subset: Subset {
    odd_cents <= network.room(subset) + count_outside(subset, remainders, offers)
  } by {
    prove every count in 0..=remainders.size {
      remainders[..count].sum(each => each.size)
        <= left_within(subset, remainders[..count], offers)
          + fraction.offered * count_outside(subset, remainders[..count], offers)
    }

    prove remainders.sum(each => each.size)
      <= left_within(subset, remainders, offers)
        + fraction.offered * count_outside(subset, remainders, offers)
  }
}
