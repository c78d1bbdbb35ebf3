// Decides one title's total, or why it needs review.
import ./counts { Count }
import ./phrases { Phrase }
import ./review { Reason }
import ./scan { Scan }
import ./title { Title }
import ./totals { Measure, Total }

pub type Outcome = total(Total) | review(Reason)

// It's used for one title after another, to save allocations.
pub type Judge { reader: phrases.Reader, counts: List<Count>, measures: List<Measure> }

pub fn Judge.new() -> Judge {
  Judge { reader: phrases.Reader.new(), counts: [], measures: [] }
}

// The phrases that the last outcome rests on.
pub fn Judge.evidence(self) -> [Phrase] { @reader.found }

pub fn Judge.decide<S: Scan>(edit self, title: Title<S>) -> Outcome {
  @reader.read(title) catch doubt {
    @reader.found.clear()
    @reader.found.push(Phrase { span: doubt.span })
    return :review(doubt.reason)
  }

  @counts.clear()
  @measures.clear()
  for phrase in @reader.found {
    if phrase.count is some(count) { @counts.push(count) }
    if phrase.measure is some(measure) { @measures.push(measure) }
  }

  total = totals.total(@counts, @measures) catch reason { return :review(reason) }
  :total(total)
}
