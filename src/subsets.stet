// A term for claims about sharing. Each rule there is stated for every subset of the costs.

pub spec data Subset { picked: List<Bool> }

pub spec fn Subset.has(self, at: Int) -> Bool { 0 <= at < @picked.size and @picked[at] }

pub spec fn Subset.has_all(self, positions: [Size]) -> Bool {
  every at in positions { @has(at) }
}

// The total of the amounts whose positions are in the subset.
pub spec fn Subset.total(self, amounts: [Int]) -> Int {
  range_list(0, amounts.size).sum(at => if @has(at) { amounts[at] } else { 0 })
}

pub spec fn Subset.includes(self, other: Subset) -> Bool {
  every at in 0..other.picked.size {
    if other.has(at) { @has(at) }
  }
}

pub spec fn Subset.union(self, other: Subset) -> Subset {
  opaque

  claim result.includes(self) and result.includes(other)
  claim every at in 0..result.picked.size { result.has(at) == (@has(at) or other.has(at)) }

  Subset {
    picked: range_list(0, max(@picked.size, other.picked.size))
      .map(at => @has(at) or other.has(at)),
  }
}

pub proof fn total_of_picked<T: Exact>(items: [T], is_picked: fn(T) -> Bool, amount: fn(T) -> Int) {
  claim Subset { picked: items.map(is_picked) }.total(items.map(amount))
    == items.filter(is_picked).sum(amount)
}
