// An entry in an event's history.
import json { Json }

// An analyst's own words, which may be empty.
pub type Reason = Text where it.size <= 2_000

// A network's own words for why it withdraws or reinstates a solution.
pub type RequiredReason = Text where 1 <= it.size <= 2_000

pub data Cited is Json { solution: Text, revision: Int }
pub data Absorbed { duplicates: List<Text>, reason: Reason }
pub data MergedInto { survivor: Text, reason: Reason }
pub data SplitInto { parts: List<Text>, reason: Reason }
pub data SplitFrom { source: Text, solutions: List<Text>, reason: Reason }
pub data RegionChanged { network: Text, region: Text }
pub data Explained { solution: Text, revision: Int, reason: RequiredReason }

pub type Action =
  | created(Cited)
  | joined(Cited)
  | revised(Cited)
  | absorbed(Absorbed)
  | merged_into(MergedInto)
  | split_into(SplitInto)
  | split_from(SplitFrom)
  | region_changed(RegionChanged)
  | withdrawn(Explained)
  | reinstated(Explained)

pub Action is Json { tag = :member("action") }

// `preferred` cites the solution that's preferred just after the action. It's none if that retired
// the event, or left none of its solutions standing.
pub data Entry { by: Text, at: Moment, action: Action, preferred: Cited? }
