// Says what it means for costs to be shared rightly. These are terms for claims, and never run.
import ./subsets { Subset }

// Amounts are in cents. For each payer, `payable` has the positions of the costs that it may pay.
pub spec data Sharing {
  costs: List<Int>,
  payable: List<List<Int>>,
  offered: List<Int>,
  taken: List<Int>,
}

pub spec fn Sharing.is_fair(self) -> Bool { @fits() and @covers() and @is_even() }

// Pick any of the costs. The payers who may pay no others are charged no more than those come to.
// So nothing is charged for a cost that it may not pay, and no cost is charged twice.
pub spec fn Sharing.fits(self) -> Bool {
  every subset: Subset { @taken_within(subset) <= subset.total(@costs) }
}

// A payer keeps some of its money only if every cost that it may pay is paid in full, by payers who
// couldn't pay any other cost instead. So no rearranging would let it pay more.
pub spec fn Sharing.covers(self) -> Bool {
  @taken.size == @offered.size and every payer in 0..@taken.size {
    if @taken[payer] < @offered[payer] {
      any full: Subset { @is_within(payer, full) and @fills(full) }
    }
  }
}

// One payer bears a larger fraction than another only if the other couldn't take over even a cent.
pub spec fn Sharing.is_even(self) -> Bool {
  every a in 0..@taken.size {
    every b in 0..@taken.size {
      if @bears_more(a, b) { @is_cut_off(b, a) }
    }
  }
}

// Every cost that the payer may pay is paid in full, by payers who couldn't pay any other cost
// instead, and `other` isn't one of them.
pub spec fn Sharing.is_cut_off(self, payer: Int, other: Int) -> Bool {
  any full: Subset {
    @is_within(payer, full) and not @is_within(other, full) and @fills(full)
  }
}

// The first payer's fraction is larger, and rounding each share to a cent can't account for that.
pub spec fn Sharing.bears_more(self, a: Int, b: Int) -> Bool {
  @taken.size == @offered.size
    and 0 <= a < @taken.size
    and 0 <= b < @taken.size
    and @offered[a] > 0
    and @offered[b] > 0
    and (@taken[a] - 1) * @offered[b] >= (@taken[b] + 1) * @offered[a]
}

pub spec fn Sharing.fills(self, subset: Subset) -> Bool {
  @taken_within(subset) == subset.total(@costs)
}

pub spec fn Sharing.taken_within(self, subset: Subset) -> Int {
  range_list(0, @taken.size).sum(payer => if @is_within(payer, subset) { @taken[payer] } else { 0 })
}

// Whether the payer may pay no costs but these.
pub spec fn Sharing.is_within(self, payer: Int, subset: Subset) -> Bool {
  0 <= payer < @payable.size and every cost in @payable[payer] { subset.has(cost) }
}

pub proof fn one_payer_fits(sharing: Sharing, payer: Int, subset: Subset) {
  require sharing.fits(), every cents in sharing.taken { cents >= 0 }
  require 0 <= payer < sharing.taken.size and sharing.is_within(payer, subset)
  claim sharing.taken[payer] <= subset.total(sharing.costs)
}
