// Shares a whole number of steps among units, from the largest down, as when making change.
import big { Nat }

// How many of each unit there are, and the steps that are left over.
pub data Carried { counts: List<Nat>, rest: Nat }

// `sizes` has the number of steps in each unit.
pub fn carry(total: Nat, sizes: [Nat]) -> Carried {
  proved require every size in sizes { size.value() > 0 }
  claim result.counts.size == sizes.size
  claim worth(result.counts, sizes, sizes.size) + result.rest.value() == total.value()
  claim result.is_carried(sizes)

  var counts = List<Nat>(), rest = copy total
  for at, size in sizes {
    invariant counts.size == at and worth(counts, sizes, at) + rest.value() == total.value()
    invariant every i in 0..at {
      total.value() - worth(counts, sizes, i + 1) < sizes[i].value()
    }

    division = rest.div_rem(size) else panic("a size is positive")
    counts.push(division.quotient)
    rest = division.remainder
  }

  Carried { counts, rest }
}

// The number of steps in the first `n` counts.
pub spec fn worth(counts: [Nat], sizes: [Nat], n: Int) -> Int {
  claim result >= 0

  if n <= 0 or n > counts.size or n > sizes.size { return 0 }
  worth(counts, sizes, n - 1) + counts[n - 1].value() * sizes[n - 1].value()
}

// Whether all that comes after each unit is, taken together, less than one of that unit.
pub spec fn Carried.is_carried(self, sizes: [Nat]) -> Bool {
  total = worth(@counts, sizes, sizes.size) + @rest.value()
  every i in 0..sizes.size { total - worth(@counts, sizes, i + 1) < sizes[i].value() }
}

pub proof fn worth_grows(counts: [Nat], sizes: [Nat], few: Int, many: Int) {
  require 0 <= few <= many <= counts.size, many <= sizes.size
  decreases many
  claim worth(counts, sizes, few) <= worth(counts, sizes, many)

  if few < many { worth_grows(counts, sizes, few, many - 1) }
}
