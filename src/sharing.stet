// Shares costs fairly among offers of money, when each offer may pay only some of the costs.
import ./money { Money }
import ./network { Network }

// `payable` holds the positions of the costs that this money may pay.
pub data Offer { amount: Money, payable: List<Size> }

// Offers that may pay the same costs. They act as one payer, and bear the same fraction.
data Pool { payer: Size, cents: Int, members: List<Member> }
data Member { position: Size, cents: Int }

// Returns how much is taken from each offer, for what the `earlier` offers can't pay.
//
// As much is paid as can be. Every offer bears the same fraction of itself, unless it can't be used
// for the costs that others bear more of. Each share is within a cent of exact: the odd cents go to
// the largest remainders, and then to the offers that are listed first.
//
// The offers' total, in cents, has to fit in an Int.
pub fn share(costs: [Money], offers: [Offer], earlier: [Offer] = []) -> List<Money> {
  first = pools_of(earlier, 0)
  pools = pools_of(offers, first.size)
  payable = first.keys() + pools.keys()
  var network = Network.new(costs.map(cost => cost.units), payable)
  for _, pool in first { _ = network.pay(pool.payer, pool.cents) }

  var shares = List.filled(offers.size, money.from_cents(0))

  // The order doesn't change any share, but few payments have to be moved if the pools with the
  // least choice go first.
  everyone = pools.values().sorted_by(pool => payable[pool.payer].size)
  share_among(edit network, everyone, edit shares)
  shares
}

// Charges a group evenly if it can, and otherwise divides it in two.
fn share_among(edit network: Network, group: [Pool], edit shares: List<Money>) {
  if group.is_empty() { return }

  fraction = average_fraction(network, group)
  if split_at(fraction, network, group) is some((lighter, heavier)) {
    // The lighter pools are charged first, since their costs are all that they can pay.
    share_among(edit network, lighter, edit shares)
    share_among(edit network, heavier, edit shares)
  } else {
    charge(edit network, group, fraction, edit shares)
  }
}

// Returns how much of each cost the offers can pay. If they fall short, every cost is paid the same
// fraction of itself, as nearly as the offers allow.
pub fn coverage(costs: [Money], offers: [Offer]) -> List<Money> {
  // This is the same problem the other way around: the pools are shared out among the costs.
  pools = pools_of(offers, 0)
  var reversed = costs.map(amount => Offer { amount, payable: [] })
  for payable, pool in pools {
    for cost in payable { reversed[cost].payable.push(pool.payer) }
  }

  share(pools.map((_, pool) => money.from_cents(pool.cents)), reversed)
}

// Groups the offers by the costs that they may pay, and numbers the groups from `first_payer`.
fn pools_of(offers: [Offer], first_payer: Size) -> Map<List<Size>, Pool> {
  var pools = Map<List<Size>, Pool>()
  for position, offer in offers {
    if offer.amount == 0 { continue }
    payer = first_payer + pools.size
    edit pool = pools.get_or_insert(offer.payable, Pool { payer, cents: 0, members: [] })
    pool.cents += offer.amount.units
    pool.members.push(Member { position, cents: offer.amount.units })
  }

  pools
}

// A group can pay `used` cents of the `offered` cents that it holds.
data Fraction { used: Int, offered: Int }

fn average_fraction(network: Network, group: [Pool]) -> Fraction {
  var trial = copy network, used = 0
  for pool in group { used += Int(trial.pay(pool.payer, pool.cents)) }
  Fraction { used, offered: group.sum(pool => pool.cents) }
}

// Returns none if every pool can bear the group's average fraction. Otherwise it returns the pools
// that run out of costs by then, and the pools that therefore have to bear more.
fn split_at(fraction: Fraction, network: Network, group: [Pool]) -> (List<Pool>, List<Pool>)? {
  var trial = network.scaled(fraction.offered), is_even = true
  for pool in group {
    due = i128(pool.cents) * fraction.used
    if trial.pay(pool.payer, due) < due { is_even = false }
  }

  if is_even { return none }

  var lighter = List<Pool>(), heavier = List<Pool>()
  for pool in group {
    if trial.has_room_for(pool.payer) { heavier.push(pool) } else { lighter.push(pool) }
  }

  (lighter, heavier)
}

data Remainder { size: i128, position: Size, payer: Size }

// Takes the same fraction from every offer in the group, in whole cents.
fn charge(edit network: Network, group: [Pool], fraction: Fraction, edit shares: List<Money>) {
  var odd_cents = fraction.used, remainders = List<Remainder>()
  for pool in group {
    due = round_down(pool, fraction, edit shares, edit remainders)
    if network.pay(pool.payer, due) < due { panic("the exact shares fit, so smaller ones do") }
    odd_cents -= due
  }

  remainders.sort_by(remainder => (-remainder.size, remainder.position))
  round_up(edit network, remainders, odd_cents, edit shares)
}

// Sets each member's share to the whole cents in its fraction, and returns their total.
fn round_down(
  pool: Pool,
  fraction: Fraction,
  edit shares: List<Money>,
  edit remainders: List<Remainder>,
) -> Int {
  var due = 0
  for member in pool.members {
    exact = i128(member.cents) * fraction.used
    cents = Int(exact / fraction.offered)
    shares[member.position] = money.from_cents(cents)
    due += cents
    size = exact % fraction.offered
    if size > 0 {
      remainders.push(Remainder { size, position: member.position, payer: pool.payer })
    }
  }

  due
}

// Hands out the odd cents in order. An offer is passed over if the costs that it may pay have no
// room for another cent.
fn round_up(
  edit network: Network,
  remainders: [Remainder],
  odd_cents: Int,
  edit shares: List<Money>,
) {
  var left = odd_cents
  for remainder in remainders {
    if left > 0 and network.pay(remainder.payer, 1) == 1 {
      shares[remainder.position] += 0.01
      left -= 1
    }
  }

  if left > 0 { panic("the exact shares fit, so some rounding of them does") }
}
