// Combines a title's counts and sizes into one total.
import ./counts { Count, Items }
import ./numbers
import ./review { Reason }
import ./units { Amount, Kind, Unit }

// Whether the title says that a size is of each item, or of the whole package.
// With `maybe_whole`, the word "total" is beside it, but could be a brand. `each_container` is
// "12 oz cans", which is of each item unless those are named pieces.
pub type Scope = each_item | each_container | whole_package | maybe_whole | unstated

pub data Measure { amount: Amount, unit: Unit, scope: Scope }
pub data Total { amount: Amount, kind: Kind }

const tolerance_percent = 3

// Whether two amounts can be the same size, once a label has rounded one of them.
pub fn agree(a: Measure, b: Measure) -> Bool {
  if a.unit.kind != b.unit.kind { return false }
  if a.unit.scale == b.unit.scale { return a.amount == b.amount }

  (low, high) = (min(a.amount, b.amount), max(a.amount, b.amount))
  i128(high - low) * 100 <= i128(high) * tolerance_percent
}

// Compares every pair, in linear time. Sizes on one scale have to be equal, so the first on each
// scale can stand for the rest.
fn all_agree(sizes: [Measure]) -> Bool {
  claim result == every a in sizes {
    every b in sizes { agree(a, b) }
  }

  var is_compared = [false; units.scale_count]
  for size in sizes {
    invariant every a in sizes {
      if is_compared[a.unit.scale] {
        every b in sizes { agree(a, b) }
      }
    }

    if is_compared[size.unit.scale] { continue }
    if not sizes.all(other => agree(size, other)) { return false }
    is_compared[size.unit.scale] = true
  }

  true
}

// Returns the one size that they all state. That's the metric one if there is one, or else the one
// in the finest unit, so their order doesn't matter.
fn one_size(sizes: [Measure]) -> Total {
  require sizes.size > 0
  claim succeeds == every a in sizes {
    every b in sizes { agree(a, b) }
  }

  claim if succeeds {
    any size in sizes {
      result == Total { amount: size.amount, kind: size.unit.kind }
    }
  }

  if not all_agree(sizes) { fail Reason.conflicting_sizes }
  best = sizes.min_by(size => size.unit.scale) else never
  Total { amount: best.amount, kind: best.unit.kind }
}

// In "4 x 100g (400g)", a size that's far above the smallest can only be meant as the total.
fn is_of_package(measure: Measure, smallest: Amount) -> Bool {
  match measure.scope {
    :each_item | :each_container => false
    :whole_package => true
    :maybe_whole | :unstated => measure.amount - smallest > smallest / 2
  }
}

inline fn is_of_each(size: Measure, names_pieces: Bool) -> Bool {
  size.scope == :each_item or (size.scope == :each_container and not names_pieces)
}

// Whether the title settles what its sizes are of. "100 tea bags 250g" doesn't, and nor does
// "4 pack 136g" or "80 bags, 250g boxes".
fn is_scope_clear(items: Items, stated: [Count], measures: [Measure], smallest: Amount) -> Bool {
  is_multipack = stated.any(count => count.is_multipack)
  names_pieces = stated.any(count => count.names_pieces)
  has_total = measures.any(measure => is_of_package(measure, smallest))
  has_each = measures.any(measure => is_of_each(measure, names_pieces))
  if is_multipack and measures[0].unit.kind == :weight and not has_each { return has_total }

  match items.contents {
    :containers =>
      has_total or items.number == 1 or measures.all(measure => measure.scope != :maybe_whole)
    :pieces => has_total or has_each
    :packs_of_pieces => has_total  // "Each" could be each piece or each pack.
  }
}

// These two restate the rules for the claims below, apart from the code.
spec fn within_3_percent(a: Int, b: Int) -> Bool { 97 * a <= 100 * b and 97 * b <= 100 * a }

spec fn same_size(a: Measure, b: Measure) -> Bool {
  a.unit.kind == b.unit.kind
    and within_3_percent(a.amount, b.amount)
    and (a.unit.scale != b.unit.scale or a.amount == b.amount)
}

pub fn total(stated_counts: [Count], measures: [Measure]) -> Total {
  // A total is exactly one of the sizes, alone or times the items. Sizes are never added up.
  claim if succeeds and measures.size > 0 {
    any size in measures {
      result.amount == size.amount
        or result.amount == size.amount * counts.items(stated_counts).number
    }
  }

  // Nobody gets a total that one of the title's sizes contradicts.
  claim if succeeds {
    every size in measures {
      size.unit.kind == result.kind
        and (within_3_percent(result.amount, size.amount)
          or within_3_percent(result.amount, size.amount * counts.items(stated_counts).number))
    }
  }

  // With no counts, there's a total just when all the sizes are the same size.
  claim if stated_counts.is_empty() and measures.size > 0 {
    succeeds == every a in measures {
      every b in measures { same_size(a, b) }
    }
  }

  // A size of each item is always multiplied.
  claim if succeeds {
    every size in measures {
      if size.scope is :each_item | :each_container {
        within_3_percent(result.amount, size.amount * counts.items(stated_counts).number)
      }
    }
  }

  // A size that's marked as the whole package's never is.
  claim if succeeds {
    every size in measures {
      if size.scope == :whole_package { within_3_percent(result.amount, size.amount) }
    }
  }

  // If any other size is beside it, then one item's size is stated, and bears it out.
  claim if succeeds and measures.any(size => size.scope != :whole_package) {
    if measures.any(size => size.scope == :whole_package) {
      any one in measures {
        one.scope != :whole_package
          and within_3_percent(result.amount, one.amount * counts.items(stated_counts).number)
      }
    }
  }

  // A lone size isn't multiplied if it may be the total, or is beside pieces and isn't marked.
  claim if succeeds and measures is [size] and result.amount != size.amount {
    size.scope != :maybe_whole
  }

  claim if succeeds and stated_counts is [count] and measures is [size] {
    if count.level == :piece and count.number > 1 {
      size.scope is :each_item | :whole_package
        or (size.scope == :each_container and not count.names_pieces)
    }
  }

  // Different counts of the same thing never give a total, and counts alone give their items.
  claim if succeeds {
    every a in stated_counts {
      every b in stated_counts {
        if a.level == b.level { a.number == b.number }
      }
    }
  }

  claim if succeeds and measures.is_empty() {
    result == Total { amount: counts.items(stated_counts).number, kind: :items }
  }

  // A lone size that may be a container's is never multiplied by the pieces in the containers.
  claim if succeeds and measures is [size] and size.scope != :whole_package {
    every box in stated_counts {
      every pieces in stated_counts {
        if box.level == :container and pieces.level == :piece { pieces.number <= box.number }
      }
    }
  }

  // A multipack gets a weight only if the title says what some size is of, or states both the
  // total and the weight of one item.
  claim if succeeds and result.kind == :weight and stated_counts.any(count => count.is_multipack) {
    measures.any(size => size.scope is :each_item | :each_container | :whole_package)
      or any all in measures {
        any one in measures {
          one.amount < all.amount
            and within_3_percent(result.amount, all.amount)
            and within_3_percent(result.amount, one.amount * counts.items(stated_counts).number)
        }
      }
  }

  // The usual title, with a count of containers and one size, always gets their product if it fits,
  // unless that could be a multipack's whole weight. Then it goes to review.
  claim if stated_counts is [count]
      and measures is [size]
      and count.level == :container
      and (size.scope is :each_item | :unstated
        or (size.scope == :each_container and not count.names_pieces))
      and size.amount * count.number <= Int.max_value() {
    if count.is_multipack and size.unit.kind == :weight and size.scope == :unstated {
      fails Reason.each_or_total
    } else {
      succeeds and result.amount == size.amount * count.number
    }
  }

  if stated_counts.is_empty() and measures.is_empty() { fail Reason.no_quantity }
  items = counts.items(stated_counts)
  least = measures.min_by(measure => measure.amount)
    else return Total { amount: items.number, kind: :items }

  // Each size implies a size for the whole package, and those have to agree.
  implied = measures.map(measure => {
    times = if is_of_package(measure, least.amount) { 1 } else { items.number }
    Measure { ..measure, amount: numbers.product(measure.amount, times) }
  })

  size = one_size(implied)
  if not is_scope_clear(items, stated_counts, measures, least.amount) { fail Reason.each_or_total }
  size
}

// Most titles have one count, one size, one of each or two sizes. These give `total`'s answer for
// each of those, with no lists.

fn total_of_listed_sizes(a: Measure, b: Measure) -> Total { total([], [a, b]) }
fn total_of_listed_pair(count: Count, size: Measure) -> Total { total([count], [size]) }

pub inline fn of_count(count: Count) -> Total {
  claim result == total([count], [])

  Total { amount: count.number, kind: :items }
}

pub inline fn of_size(size: Measure) -> Total {
  claim result == total([], [size])

  Total { amount: size.amount, kind: size.unit.kind }
}

pub inline fn of_sizes(a: Measure, b: Measure) -> Total {
  claim same as total_of_listed_sizes

  if not agree(a, b) { fail Reason.conflicting_sizes }
  amount = if b.unit.scale < a.unit.scale { b.amount } else { a.amount }
  Total { amount, kind: a.unit.kind }
}

pub inline fn of_count_and_size(count: Count, size: Measure) -> Total {
  claim same as total_of_listed_pair

  if size.scope == :whole_package { return Total { amount: size.amount, kind: size.unit.kind } }

  amount = numbers.product(size.amount, count.number)
  may_be_of_all = (count.is_multipack & (size.unit.kind == :weight))
    | ((count.number > 1) & ((count.level is :piece | :overall) | (size.scope == :maybe_whole)))

  if may_be_of_all and not is_of_each(size, count.names_pieces) { fail Reason.each_or_total }
  Total { amount, kind: size.unit.kind }
}
