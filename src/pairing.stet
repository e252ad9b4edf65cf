// Decides which surplus piece cancels which shortage.
import ./pieces { Piece }

// A piece that a lender is short of, or has too many of, after a return in this shoot.
pub data Stray { piece: Piece, lender_id: Int, shoot_id: Int }

// An item with a serial number is recognized wherever it turns up. A counted piece can only have
// come from the same shoot.
spec fn fits(short: Stray, surplus: Stray) -> Bool {
  short.piece == surplus.piece
    and (short.piece.serial is not none or short.shoot_id == surplus.shoot_id)
}

spec fn is_own(short: Stray, surplus: Stray) -> Bool {
  fits(short, surplus) and short.lender_id == surplus.lender_id
}

// Whether this partner is one of the lender's own surpluses.
spec fn has_own(short: Stray, partner: Int?, surpluses: [Stray]) -> Bool {
  partner is some(to) and surpluses.get(to) is some(surplus) and is_own(short, surplus)
}

// Returns, for each shortage, the position of the surplus that cancels it. A lender's own surplus
// is used first, since nobody has to carry it anywhere. After that, earlier shortages go first.
pub fn pair_up(shortages: [Stray], surpluses: [Stray]) -> List<Int?> {
  claim result.size == shortages.size
  claim every at, partner in result {
    if partner is some(to) {
      0 <= to < surpluses.size and fits(shortages[at], surpluses[to])
    }
  }

  // Each surplus cancels at most one shortage.
  claim every a in 0..result.size {
    every b in 0..result.size {
      if a != b and result[a] is not none { result[a] != result[b] }
    }
  }

  // No shortage is left to be charged while a surplus that fits it is left over.
  claim every at, partner in result {
    every to, surplus in surpluses {
      if partner is none and fits(shortages[at], surplus) { result.has(some(to)) }
    }
  }

  // A lender goes without, or waits for a transfer, only once each of their own surpluses that fits
  // has gone to another of their own shortages.
  claim every at, short in shortages {
    every to, surplus in surpluses {
      if is_own(short, surplus) and not has_own(short, result[at], surpluses) {
        any other in 0..result.size { result[other] == to and is_own(shortages[other], surplus) }
      }
    }
  }

  // A lender's own surpluses go to their earliest shortages.
  claim every later, partner in result {
    every earlier in 0..later {
      if partner is some(to)
          and is_own(shortages[later], surpluses[to])
          and is_own(shortages[earlier], surpluses[to]) {
        has_own(shortages[earlier], result[earlier], surpluses)
      }
    }
  }

  // An earlier shortage is passed over only for a later one of the lender who holds the surplus.
  claim every later, partner in result {
    every earlier in 0..later {
      if partner is some(to)
          and result[earlier] is none
          and fits(shortages[earlier], surpluses[to]) {
        is_own(shortages[later], surpluses[to])
      }
    }
  }

  var pairs = Pairs {
    surplus_of: List.filled(shortages.size, none),
    shortage_of: List.filled(surpluses.size, none),
  }

  pairs.add_equal(
    shortages.map(short => bin_at_lender(short)),
    surpluses.map(extra => bin_at_lender(extra)),
  )
  pairs.add_equal(shortages.map(short => bin_of(short)), surpluses.map(extra => bin_of(extra)))
  pairs.surplus_of
}

// Strays are sorted into bins, so that pairing them takes one pass however many there are.
data Bin { piece: Piece, shoot_id: Int?, lender_id: Int? = none }

fn bin_of(stray: Stray) -> Bin {
  Bin {
    piece: stray.piece,
    shoot_id: if stray.piece.serial is none { stray.shoot_id } else { none },
  }
}

fn bin_at_lender(stray: Stray) -> Bin { Bin { ..bin_of(stray), lender_id: stray.lender_id } }

// Each side holds its partners' positions in the other.
type Pairs { surplus_of: List<Int?>, shortage_of: List<Int?> }
  claim are_mutual(@surplus_of, @shortage_of) and are_mutual(@shortage_of, @surplus_of)

// Pairs the shortages and surpluses that are still single and are in the same bin.
fn Pairs.add_equal(edit self, shortages: [Bin], surpluses: [Bin]) {
  proved require shortages.size == @surplus_of.size and surpluses.size == @shortage_of.size
  claim shortages.size == @surplus_of.size and surpluses.size == @shortage_of.size
  claim only_adds_equal(old @surplus_of, @surplus_of, shortages, surpluses)
  claim leaves_no_equal(@surplus_of, @shortage_of, shortages, surpluses)
  claim skips_no_earlier(old @surplus_of, @surplus_of, shortages)

  var singles = Map<Bin, List<Int>>()
  for to in reverse 0..surpluses.size {
    invariant lists_singles(singles, surpluses, @shortage_of, to)

    if @shortage_of[to] is none { singles.get_or_insert(surpluses[to], []).push(to) }
  }

  for at, bin in shortages {
    invariant shortages.size == @surplus_of.size and surpluses.size == @shortage_of.size
    invariant are_mutual(@surplus_of, @shortage_of) and are_mutual(@shortage_of, @surplus_of)
    invariant lists_singles(singles, surpluses, @shortage_of, 0)
    invariant only_adds_equal(old @surplus_of, @surplus_of, shortages, surpluses)
    invariant leaves_no_equal(@surplus_of, @shortage_of, shortages[..at], surpluses)
    invariant skips_no_earlier(old @surplus_of, @surplus_of, shortages)
    invariant every later in at..shortages.size { @surplus_of[later] == (old @surplus_of)[later] }

    if @surplus_of[at] is not none { continue }
    edit stack = singles.get(bin) else continue
    to = stack.pop() else continue
    @surplus_of[at] = to
    @shortage_of[to] = at
  }
}

// ## Terms for the proof

spec fn are_mutual(one: [Int?], other: [Int?]) -> Bool {
  every at, partner in one {
    if partner is some(to) { other.get(to) == some(some(at)) }
  }
}

spec fn only_adds_equal(before: [Int?], after: [Int?], shortages: [Bin], surpluses: [Bin]) -> Bool {
  before.size == after.size and every at, partner in after {
    partner == before[at]
      or (before[at] is none and partner is some(to) and shortages.get(at) == surpluses.get(to))
  }
}

spec fn leaves_no_equal(
  surplus_of: [Int?],
  shortage_of: [Int?],
  shortages: [Bin],
  surpluses: [Bin],
) -> Bool {
  every at, short in shortages {
    every to, surplus in surpluses {
      if is_single(surplus_of, at) and is_single(shortage_of, to) { short != surplus }
    }
  }
}

// True if no shortage was paired while an earlier one in its bin was left single.
spec fn skips_no_earlier(before: [Int?], after: [Int?], shortages: [Bin]) -> Bool {
  every later, bin in shortages {
    every earlier in 0..later {
      if shortages[earlier] == bin and is_single(after, earlier) and is_single(before, later) {
        is_single(after, later)
      }
    }
  }
}

spec fn is_single(partners: [Int?], at: Int) -> Bool { partners.get(at) == some(none) }

// True if `singles` lists just the unpaired surpluses from this position on, each once, in its bin.
spec fn lists_singles(
  singles: Map<Bin, List<Int>>,
  bins: [Bin],
  shortage_of: [Int?],
  from: Int,
) -> Bool {
  has_only_singles = every bin, stack in singles {
    every depth, to in stack {
      to >= from
        and bins.get(to) == some(bin)
        and is_single(shortage_of, to)
        and every above in depth + 1..stack.size { stack[above] < to }
    }
  }

  has_all_singles = every to, bin in bins {
    if to >= from and is_single(shortage_of, to) {
      singles.get(bin) is some(stack) and stack.has(to)
    }
  }

  has_only_singles and has_all_singles
}
