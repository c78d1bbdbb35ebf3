// Finds titles whose counts and sizes give a total, but are written so that it may be the wrong
// one.
import ./leads
import ./phrases { Phrase }
import ./review { Reason }
import ./scan { Scan }
import ./title { Title }

// Fails if the phrases have a second reading. Their counts and sizes have to have a total.
pub fn rule_out<S: Scan>(title: Title<S>, found: [Phrase]) {
  if may_be_one_packs_total(title, found) { fail Reason.each_or_total }
}

// As in "250g total (Pack of 2)". A size that isn't marked as the total settles it, since there's a
// total only if that's one item's and matches.
fn may_be_one_packs_total<S: Scan>(title: Title<S>, found: [Phrase]) -> Bool {
  first = found.find_where(phrase => phrase.measure is not none) else return false
  found.all(phrase => phrase.measure is none or phrase.measure?.scope == :whole_package)
    and found[first + 1..].any(phrase => is_outer_pack(title, phrase))
}

// Whether it's an outer pack above one. Its count may have an inner level, as "pack of 2 tubes"
// does.
fn is_outer_pack<S: Scan>(title: Title<S>, phrase: Phrase) -> Bool {
  count = phrase.count else return false
  start = phrase.span.start
  is_outer = count.level == :outer
    or title.word_after(start).meaning is :pack | :case
    or (count.level == :container and leads.read(title, start, title.start).cue == :count(:outer))

  is_outer and count.number > 1
}
