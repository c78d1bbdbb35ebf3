// Finds titles whose counts and sizes give a total, but are written so that it may be the wrong
// one.
import ./combining
import ./counts { Count }
import ./joints
import ./leads
import ./nutrition
import ./ounces
import ./phrases { Phrase }
import ./review { Reason }
import ./scan { Scan }
import ./scopes
import ./title { Span, Title }
import ./totals { Measure }
import ./units { Amount, Unit }

// Fails if the phrases have a second reading. Their counts and sizes have to have a total.
pub fn rule_out<S: Scan>(title: Title<S>, found: [Phrase]) {
  // A total before an outer pack never stands on its own.
  claim if succeeds {
    every at, size in found {
      every later in found[at + 1..] {
        if size.measure?.scope == :whole_package
            and later.count is some(Count { level: :outer, number, .. })
            and number > 1 {
          any other in found { other.measure is some(one) and one.scope != :whole_package }
        }
      }
    }
  }

  // The titles that `combining.combine` has shortcuts for have no second reading.
  claim if found.size < 2 { succeeds }
  claim if found is [first, second] {
    match (first.count, first.measure, second.count, second.measure) {
      (none, some(a), none, some(b)) => if a.unit != b.unit and are_one_size(a, b) returns true {
        succeeds
      }
      (some(_), none, none, some(_)) => succeeds
      (none, some(size), some(_), none) => if size.scope != :whole_package { succeeds }
      else => true
    }
  }

  rule_out_other_reasons(title, found)
  if may_be_one_packs_total(title, found) { fail Reason.each_or_total }
}

// `rule_out`, for every reason but `each_or_total`. The phrases may be in that one.
pub fn rule_out_other_reasons<S: Scan>(title: Title<S>, found: [Phrase]) {
  if repeats_size_after_name(title, found) { fail Reason.bundle }
  if offers_choice(title, found) or has_unrelated_sizes(title, found) {
    fail Reason.conflicting_sizes
  }

  if repeats_multiplier(title, found) { fail Reason.unclear_counts }
}

// As in "Shampoo 250ml, Conditioner 250ml". But "330ml Original 24 x 330ml" is one product, since
// an x multiplies just one of the two.
fn repeats_size_after_name<S: Scan>(title: Title<S>, found: [Phrase]) -> Bool {
  // One size in two units is never taken for two products.
  claim if result {
    any later in 0..found.size {
      any earlier in 0..later {
        found[earlier].measure is some(size) and found[later].measure?.unit == size.unit
      }
    }
  }

  if found.count(phrase => phrase.measure is not none) < 2 { return false }

  // Each size is listed once, with where it's first stated. Sizes that have a total are few.
  var firsts = List<(Statement, Size)>(), after_last_name: Size = 0
  for at, phrase in found {
    invariant every first in firsts {
      first.1 < at and found[first.1].measure?.unit == first.0.unit
    }

    if at > 0 and has_name(title, found[at - 1].span.end, phrase.span.start) {
      after_last_name = at
    }

    size = phrase.measure else continue
    has_x = joints.count_joined_by_x(title, found, at) is not none
    stated = Statement { amount: size.amount, unit: size.unit, has_x }
    match firsts.first_where(first => first.0 == stated)?.1 {
      some(first) => if first < after_last_name { return true }
      none => firsts.push((stated, at))
    }
  }

  false
}

// Whether a word that the table lacks is in this part of the title, outside any nutrition fact.
fn has_name<S: Scan>(title: Title<S>, start: Size, end: Size) -> Bool {
  var at = start
  while at < end {
    word_end = min(title.scan.word_end(at), end)
    part_end = max(word_end, title.scan.numeral_end(at))
    if at < part_end and nutrition.past_nutrient(title, at) is some(past) {
      at = past
      continue
    }

    if at < word_end and title.scan.meaning(at, word_end) == :unknown { return true }
    at = max(part_end, at + 1)
  }

  false
}

data Statement { amount: Amount, unit: Unit, has_x: Bool }

// As in "500g/1kg, pack of 2", where the larger size only happens to be twice the smaller.
fn offers_choice<S: Scan>(title: Title<S>, found: [Phrase]) -> Bool {
  for at in 1..found.size {
    (before, after) = (found[at - 1], found[at])
    (some(a), some(b)) = (before.measure, after.measure) else continue
    if joints.is_sign_between(title, before.span, after.span, "/")
        and not are_one_size(a, b)
        and not is_marked(title, a, before.span, is_smaller: a.amount < b.amount)
        and not is_marked(title, b, after.span, is_smaller: b.amount < a.amount) {
      return true
    }
  }

  false
}

fn are_one_size(a: Measure, b: Measure) -> Bool {
  totals.agree(combining.beside(a, b), combining.beside(b, a))
}

// A "total" that may be a brand is no mark. Nor is a hint at each item on the larger size, since
// that one is taken for the total.
fn is_marked<S: Scan>(title: Title<S>, size: Measure, span: Span, is_smaller: Bool) -> Bool {
  size.scope is not :unstated | :maybe_whole or (is_smaller and scopes.hints_at_each(title, span))
}

// As in "Shampoo 500ml, Conditioner 250ml (Set of 2)", where nothing says that the larger size is
// the total. Sizes that have a total agree either with the smallest or with each other.
fn has_unrelated_sizes<S: Scan>(title: Title<S>, found: [Phrase]) -> Bool {
  // It takes a count in a phrase of its own, since one in a size's phrase marks that size.
  if found.size < 3 { return false }

  least = found.min_by(phrase => phrase.measure?.amount else Int.max_value())
  smallest = least?.measure else return false
  var last: (Size, Bool)? = none, has_larger = false
  for at, phrase in found {
    size = phrase.measure else continue
    is_larger = not are_one_size(size, smallest)
    if is_marked(title, size, phrase.span, is_smaller: not is_larger)
        or joints.is_joined_to_count(title, found, at)
        or (is_larger and ounces.is_after_weight(title, phrase.span.start)) {
      return false
    }

    if last is some((before, was_larger)) and was_larger != is_larger {
      (first, second) = (found[before].span, phrase.span)
      has_count_between = before + 1 < at

      // With no name beside it, the word of "330ml, total 1.98 L" is no brand.
      if has_count_between
          or joints.is_sign_between(title, first, second, "([")
          or (is_larger and joints.is_total_between(title, first, second)) {
        return false
      }
    }

    (last, has_larger) = ((at, is_larger), has_larger or is_larger)
  }

  has_larger
}

// As in "6 x 330ml (Pack of 6)", which may be 36 cans. Outer packs that have a total are equal, so
// the last stands for them all.
fn repeats_multiplier<S: Scan>(title: Title<S>, found: [Phrase]) -> Bool {
  last = found.find_last_where(phrase => phrase.count?.level == :outer) else return false
  packs = found[last].count?.number
  if packs == 1 { return false }

  for at in 0..last {
    inner = joints.count_joined_by_x(title, found, at) else continue
    if inner < last and found[inner].count?.number == packs { return true }
  }

  false
}

// As in "250g total (Pack of 2)". A size that isn't marked as the total settles it, since there's a
// total only if that's one item's and matches.
fn may_be_one_packs_total<S: Scan>(title: Title<S>, found: [Phrase]) -> Bool {
  first = found.find_where(phrase => phrase.measure is not none) else return false
  found.all(phrase => phrase.measure is none or phrase.measure?.scope == :whole_package)
    and found[first + 1..].any(phrase => is_outer_pack(title, phrase))
}

// Whether it's an outer pack above one. Its count may have an inner level, as "pack of 2 tubes"
// does.
fn is_outer_pack<S: Scan>(title: Title<S>, phrase: Phrase) -> Bool {
  count = phrase.count else return false
  start = phrase.span.start
  is_outer = count.level == :outer
    or title.word_after(start).meaning is :pack | :case
    or (count.level == :container
      and leads.read(title, start, title.start).effect == :count(:outer))

  is_outer and count.number > 1
}
