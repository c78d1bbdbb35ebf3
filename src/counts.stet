// Works out how many items a package holds, from the counts in its title.
import ./numbers
import ./review { Reason }
import ./units { Amount }

// From the innermost out.
pub type Level =
  | piece      // 100 tea bags. A size beside it may be of one piece or of them all.
  | container  // 6 cans, or 6 x 330ml. A size beside it is of one container.
  | outer      // pack of 4, which multiplies the two levels above.
  | overall    // 200 count total, which only confirms the others.

// A multipack is "4 pack" or "12 bars". Sellers put the weight of one item or of all beside it.
pub data Count {
  number: Amount,
  level: Level,
  is_multipack: Bool = false,
  names_pieces: Bool = false,  // "80 bags" does, and "80 count" and "box of 80" don't.
  has_x: Bool = false,  // An x joins it to a size, as in "6 x 330ml" but not "6 cans of 330ml".
  // "10 per box" or "12 pieces each". It's only set beside other counts.
  is_per_pack: Bool = false,
}

pub type Contents = containers | pieces | packs_of_pieces
pub data Items { number: Amount, contents: Contents }

// Returns the one number that's stated at this level, however often it's repeated.
fn stated(counts: [Count], level: Level) -> Amount? {
  claim if succeeds {
    every count in counts {
      if count.level == level { result == count.number }
    }
  }

  claim if succeeds and result is some(number) {
    any count in counts { count.number == number and count.level == level }
  }

  first = try counts.first_where(count => count.level == level)
  if counts.any(count => count.level == level and count.number != first.number) {
    fail Reason.conflicting_counts
  }

  first.number
}

spec fn is_inside(inner: Count, outer: Count) -> Bool {
  inner.level is :piece | :container and outer.level == :outer
}

// "12 cans (pack of 12)" is one count, stated twice.
spec fn in_all(a: Count, b: Count) -> Int {
  if a.number == b.number { a.number } else { a.number * b.number }
}

// As in "10 boxes, 10 per box", where the second count is no repeat of the first.
spec fn may_multiply_equals(counts: [Count]) -> Bool {
  any at, a in counts {
    any other, b in counts {
      at != other and a.is_per_pack and a.number > 1 and a.number == b.number
    }
  }
}

// This is linear once `stated` has passed, since only four counts can then be unlike the rest.
fn has_equal_per_pack(counts: [Count]) -> Bool {
  claim result == may_multiply_equals(counts)

  for at, count in counts {
    if not count.is_per_pack or count.number == 1 { continue }
    for other, equal in counts {
      if other != at and equal.number == count.number { return true }
    }
  }

  false
}

// With no counts, the package is one item.
pub fn items(counts: [Count]) -> Items {
  // Different counts of the same thing are never settled by choosing one.
  claim if succeeds {
    every a in counts {
      every b in counts {
        if a.level == b.level { a.number == b.number }
      }
    }
  }

  // No count is left out, and one that's only repeated isn't multiplied by itself.
  claim if succeeds {
    every count in counts { count.number <= result.number }
  }

  claim if counts.size > 0 and counts.all(count => count.number == counts[0].number) {
    if may_multiply_equals(counts) {
      fails Reason.unclear_counts
    } else {
      succeeds and result.number == counts[0].number
    }
  }

  // Equal counts that "per" multiplies are never counted once, whatever else is stated.
  claim if may_multiply_equals(counts) { fails }

  claim if counts.is_empty() { succeeds and result.number == 1 }

  // An outer pack multiplies what's in it exactly, whatever else is stated.
  claim if succeeds {
    every a in counts {
      every b in counts {
        if is_inside(a, b) and a.number > 1 { result.number == in_all(a, b) }
      }
    }
  }

  // With nothing else stated, they're otherwise refused only if the product doesn't fit.
  claim if counts is [a, b]
      and (is_inside(a, b) or is_inside(b, a))
      and not may_multiply_equals(counts) {
    if in_all(a, b) <= Int.max_value() {
      succeeds and result.number == in_all(a, b)
    } else {
      fails Reason.too_large
    }
  }

  // Packs and pieces that are counted differently are never settled by choosing one either.
  claim if succeeds {
    every packs in counts {
      every held in counts {
        if packs.level == :container and held.level == :piece {
          packs.number == held.number or packs.number == 1 or held.number == 1
        }
      }
    }
  }

  // Nothing else is ever multiplied.
  claim if succeeds and result.number > 1 {
    any a in counts {
      result.number == a.number
        or any b in counts { is_inside(a, b) and result.number == a.number * b.number }
    }
  }

  // A count that's given as the total is never contradicted.
  claim if succeeds {
    every count in counts {
      if count.level == :overall { result.number == count.number }
    }
  }

  // Pieces that are in a counted container are in packs, even if there's only one.
  claim if succeeds {
    every box in counts {
      every held in counts {
        if box.level == :container and held.level == :piece and held.number > box.number {
          result.contents == :packs_of_pieces
        }
      }
    }
  }

  is_boxed = counts.any(count => count.level == :container)
  pieces = stated(counts, :piece) else 1
  containers = stated(counts, :container) else 1
  outer = stated(counts, :outer) else 1
  overall = stated(counts, :overall)

  // In "2 pack, 100 count", the 100 may be in each pack or in both.
  if pieces != containers and min(pieces, containers) > 1 { fail Reason.unclear_counts }
  if has_equal_per_pack(counts) { fail Reason.unclear_counts }

  inner = max(pieces, containers)
  number = if inner == outer { inner } else { numbers.product(inner, outer) }
  if overall is some(all) and all != number {
    if number > 1 { fail Reason.unclear_counts }
    return Items { number: all, contents: if is_boxed { :packs_of_pieces } else { :pieces } }
  }

  contents: Contents = if pieces <= containers {
    :containers
  } else if number == pieces and not is_boxed {
    :pieces
  } else {
    :packs_of_pieces
  }

  Items { number, contents }
}
