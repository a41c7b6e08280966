// What each of the searches for remedies finds out about a failing lot.
import ./gap_sets { GapSets }

pub type Prospect =
  | unsure    // The call is too close for this search.
  | hopeless  // All of its missing declarations together aren't enough.
  | rescued   // The ones that have been requested are enough.
  | any_one   // Each of its gaps would rescue it alone.
  | together  // It needs all of its gaps.

// A prospect and a set of gaps for each lot. The set has the gaps of its remedies or, if it's
// rescued, the requested ones that it lacked. If it's unsure or hopeless, the set means nothing.
pub data Answers { prospects: List<Prospect>, gaps: GapSets }

pub fn Answers.unsure(lots: Size, gap_count: Size) -> Answers {
  Answers { prospects: List.filled(lots, :unsure), gaps: GapSets.new(gap_count, lots) }
}
