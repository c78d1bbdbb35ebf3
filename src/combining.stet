// Combines the phrases that were found in a title into its total.
import ./ambiguity
import ./counts { Count }
import ./joints
import ./numbers { Number }
import ./phrases { Phrase }
import ./quantity { Outcome }
import ./review { Reason }
import ./scan { Scan }
import ./scopes
import ./title { Span, Title }
import ./totals { Measure, Total }
import ./units { Amount, Unit }

// Room for one title's counts and sizes. Nothing that's left in it matters.
pub type Scratch { counts: List<Count> = [], measures: List<Measure> = [] }

pub fn Scratch.new() -> Scratch { Scratch {} }

// What `combine_any` makes of the phrases, and which it keeps, in a form that a claim can call.
fn by_lists<S: Scan>(
  title: Title<S>,
  found: [Phrase],
  scratch: Scratch,
) -> (Outcome, List<Phrase>) {
  var kept = copy found, room = copy scratch
  total = combine_any(title, edit kept, edit room) catch reason { return (:review(reason), kept) }
  (:total(total), kept)
}

// Has shortcuts for up to two phrases.
pub inline fn combine<S: Scan>(
  title: Title<S>,
  edit found: List<Phrase>,
  edit scratch: Scratch,
) -> Total {
  claim if by_lists(title, old found, old scratch) returns (outcome, evidence) {
    found == evidence and match outcome {
      :total(total) => succeeds and result == total
      :review(reason) => fails reason
    }
  }

  if not title.scan.has_shortcuts() { return combine_any(title, edit found, edit scratch) }

  match found {
    [] => fail Reason.no_quantity
    [only] => match (only.count, only.measure) {
      (none, some(size)) => return totals.of_size(size)
      (some(count), none) => return totals.of_count(count)
      (some(count), some(size)) if not count.is_multipack => {
        return totals.of_count_and_size(count, size)
      }
      else => {}
    }
    [first, second] if not joints.joins_products(title, first, second) => {
      match (first.count, first.measure, second.count, second.measure) {
        (none, some(a), none, some(b)) if a.unit != b.unit => {
          return totals.of_sizes(beside(a, b), beside(b, a))
        }
        (some(count), none, none, some(size)) if size.unit != :milligram => {
          return totals.of_count_and_size(settled(title, count, size, second.span), size)
        }
        (none, some(size), some(count), none)
            if size.unit != :milligram and size.scope != :whole_package => {
          return totals.of_count_and_size(settled(title, count, size, first.span), size)
        }
        else => {}
      }
    }
    else => {}
  }

  combine_any(title, edit found, edit scratch)
}

// `read_ounces_as_fluid`, for one of two sizes.
pub inline fn beside(size: Measure, other: Measure) -> Measure {
  if (size.unit == :ounce) & (other.unit.kind == :volume) { as_fluid(size) } else { size }
}

// `settle_multipacks`, for one count and one size.
inline fn settled<S: Scan>(title: Title<S>, count: Count, size: Measure, span: Span) -> Count {
  is_in_doubt = count.is_multipack & (size.unit.kind == :weight)
  if is_in_doubt and scopes.hints_at_each(title, span) {
    Count { ..count, is_multipack: false }
  } else {
    count
  }
}

spec fn counts_in(found: [Phrase]) -> [Count] { found.filter_map(phrase => phrase.count) }
spec fn sizes_in(found: [Phrase]) -> [Measure] { found.filter_map(phrase => phrase.measure) }

// Whether the total is exactly this size. Ounces may be fluid ones.
spec fn states(size: Measure, total: Total) -> Bool {
  if size.unit == :ounce and total.kind == :volume {
    total.amount * Unit.ounce.amount == size.amount * Unit.fluid_ounce.amount
  } else {
    total.amount == size.amount and total.kind == size.unit.kind
  }
}

// Whether it has each count and size of these phrases, and nothing from an earlier title.
spec fn Scratch.holds(self, found: [Phrase]) -> Bool {
  has_volume = any size in sizes_in(found) { size.unit.kind == :volume }
  has_counts = @counts.size == counts_in(found).size and every at, count in counts_in(found) {
    @counts[at].number == count.number and @counts[at].level == count.level
  }

  has_counts and @measures.size == sizes_in(found).size and every at, size in sizes_in(found) {
    if has_volume and size.unit == :ounce {
      is_as_fluid(@measures[at], size)
    } else {
      @measures[at] == size
    }
  }
}

// Whether some ounces beside a volume wouldn't be whole as fluid ones, or wouldn't fit.
spec fn has_inexact_ounces(found: [Phrase]) -> Bool {
  sizes_in(found).any(size => size.unit.kind == :volume)
    and any size in sizes_in(found) { size.unit == :ounce and as_fluid(size) fails }
}

fn combine_any<S: Scan>(title: Title<S>, edit found: List<Phrase>, edit scratch: Scratch) -> Total {
  // Only a dose is ever passed over.
  claim found == (old found).filter(phrase => not is_dose(phrase, old found))

  // With no counts, sizes are never added up, and two that differ on one scale never get a total.
  spec is_uncounted = every phrase in old found { phrase.count is none }
  claim if succeeds and is_uncounted {
    any size in sizes_in(found) { states(size, result) }
  }

  claim if succeeds and is_uncounted {
    every a in sizes_in(found) {
      every b in sizes_in(found) {
        if a.unit.scale == b.unit.scale { a.amount == b.amount }
      }
    }
  }

  // Nor do two different counts of the same thing.
  claim if succeeds {
    every a in counts_in(found) {
      every b in counts_in(found) {
        if a.level == b.level { a.number == b.number }
      }
    }
  }

  // Unless it's a bundle or ambiguous, the answer is `totals.total`'s for all that's gathered.
  claim if succeeds {
    not is_bundle(title, found)
      and ambiguity.rule_out(title, found) succeeds
      and scratch.holds(found)
      and result == totals.total(scratch.counts, scratch.measures)
  }

  claim if fails reason {
    is_bundle(title, found)
      or ambiguity.rule_out(title, found) fails reason
      or has_inexact_ounces(found)
      or (scratch.holds(found) and totals.total(scratch.counts, scratch.measures) fails reason)
  }

  drop_doses(edit found)
  if is_bundle(title, found) { fail review.Reason.bundle }

  scratch.gather(title, found)
  total = totals.total(scratch.counts, scratch.measures)
  ambiguity.rule_out(title, found)
  total
}

// Returns how many items the counts give, for phrases that `combine` sent to `each_or_total`. It
// stops at that reason, so this looks for any later one, and returns none if one fits too.
pub fn items_in_review<S: Scan>(
  title: Title<S>,
  found: [Phrase],
  edit scratch: Scratch,
) -> Amount? {
  // It's the number that a total would have been multiplied by, from this title's counts alone.
  claim if result is some(number) {
    scratch.counts == counts_in(found) and number == counts.items(scratch.counts).number
  }

  // No second reading is hidden behind `each_or_total`.
  claim if result is not none and ambiguity.rule_out(title, found) fails reason {
    reason == :each_or_total
  }

  // Only a second reading, or counts that give no number, leave it without one.
  claim if result is none {
    (ambiguity.rule_out(title, found) fails reason and reason != :each_or_total)
      or (scratch.counts == counts_in(found) and counts.items(scratch.counts) fails)
  }

  ambiguity.rule_out_other_reasons(title, found) catch _ { return none }
  scratch.fill(found)
  items = counts.items(scratch.counts) catch _ { return none }
  items.number
}

// Lists the counts and sizes as `totals.total` needs them.
fn Scratch.gather<S: Scan>(edit self, title: Title<S>, found: [Phrase]) {
  claim if succeeds { @holds(found) } else { has_inexact_ounces(found) }

  // These tie the rules to the shortcuts' copies of them.
  claim if found.is_empty() { succeeds and @counts == [] and @measures == [] }
  claim if found is [only] {
    succeeds
      and @measures == listed(only.measure)
      and (@counts == listed(only.count)
        or (only.count?.is_multipack == true and only.measure is not none))
  }

  claim if found is [first, second] {
    match (first.count, first.measure, second.count, second.measure) {
      (some(count), none, none, some(size)) => if settled(
        title, count, size, second.span,
      ) returns one {
        succeeds and @counts == [one] and @measures == [size]
      }
      (none, some(size), some(count), none) => if settled(
        title, count, size, first.span,
      ) returns one {
        succeeds and @counts == [one] and @measures == [size]
      }
      (none, some(a), none, some(b)) => if fails reason {
        beside(a, b) fails reason or (beside(a, b) succeeds and beside(b, a) fails reason)
      } else {
        @counts == [] and @measures == [beside(a, b), beside(b, a)]
      }
      else => true
    }
  }

  @fill(found)
  settle_multipacks(title, found, edit @counts)
  read_ounces_as_fluid(edit @measures)
}

spec fn listed<T: Exact>(value: T?) -> [T] {
  if value is some(item) { [item] } else { [] }
}

fn Scratch.fill(edit self, found: [Phrase]) {
  claim @counts == counts_in(found)
  claim @measures == sizes_in(found)

  @counts.clear()
  @measures.clear()
  for phrase in found {
    if phrase.count is some(count) { @counts.push(count) }
    if phrase.measure is some(measure) { @measures.push(measure) }
  }
}

spec fn is_dose(phrase: Phrase, found: [Phrase]) -> Bool {
  phrase is Phrase { count: none, measure: some(Measure { unit: :milligram, .. }), .. }
    and any other in found { other.count?.level == :piece }
}

// In "500mg, 60 tablets", the milligrams are a dose and not what the tablets weigh.
fn drop_doses(edit found: List<Phrase>) {
  claim found == (old found).filter(phrase => not is_dose(phrase, old found))
  claim if every phrase in old found { not is_dose(phrase, old found) } { found == old found }

  if not found.any(phrase => phrase.count?.level == :piece) { return }

  found.retain(phrase => phrase.measure?.unit != :milligram or phrase.count is not none)
}

// Whether the title adds one product to another, as in "Shampoo 250ml & Conditioner 250ml". Its
// sizes mustn't pass for one size stated twice, nor a gift's count for the number of packs.
fn is_bundle<S: Scan>(title: Title<S>, found: [Phrase]) -> Bool {
  claim result == any at in 1..found.size { joints.joins_products(title, found[at - 1], found[at]) }

  for index in 1..found.size {
    if joints.joins_products(title, found[index - 1], found[index]) { return true }
  }

  false
}

// In "4 pack, each 34g", the pack counts containers as "4 tins" would.
fn settle_multipacks<S: Scan>(title: Title<S>, found: [Phrase], edit stated: [Count]) {
  claim every at, count in old stated {
    stated[at] == Count {
      ..count,
      is_multipack: count.is_multipack and not found.any(phrase => {
        phrase.measure?.unit.kind == :weight and scopes.hints_at_each(title, phrase.span)
      }),
    }
  }

  if not stated.any(count => count.is_multipack) { return }

  is_settled = found.any(phrase => {
    phrase.measure?.unit.kind == :weight and scopes.hints_at_each(title, phrase.span)
  })

  if is_settled {
    for edit count in stated { count.is_multipack = false }
  }
}

// In "12 oz (355 ml)", the ounces are fluid ones.
fn read_ounces_as_fluid(edit measures: [Measure]) {
  spec has_volume = any size in old measures { size.unit.kind == :volume }
  claim if succeeds {
    every at, size in old measures {
      if has_volume and size.unit == :ounce {
        is_as_fluid(measures[at], size)
      } else {
        measures[at] == size
      }
    }
  }

  claim if fails reason {
    has_volume and any size in old measures { size.unit == :ounce and as_fluid(size) fails reason }
  }

  claim if succeeds and old measures is [a, b] {
    measures[0] == beside(a, b) and measures[1] == beside(b, a)
  }

  if not measures.any(measure => measure.unit.kind == :volume) { return }

  for edit measure in measures {
    if measure.unit == :ounce { measure = as_fluid(measure) }
  }
}

// Whether it's exactly as many fluid ounces as it was ounces.
spec fn is_as_fluid(fluid: Measure, ounces: Measure) -> Bool {
  fluid.amount * Unit.ounce.amount == ounces.amount * Unit.fluid_ounce.amount
    and fluid.unit == :fluid_ounce
    and fluid.scope == ounces.scope
}

fn as_fluid(ounces: Measure) -> Measure {
  claim if succeeds { is_as_fluid(result, ounces) }

  number = Number { top: ounces.amount, bottom: Unit.ounce.amount }
  Measure { ..ounces, amount: number.times(Unit.fluid_ounce.amount), unit: :fluid_ounce }
}
