// The facts that the analyst has entered: what's been counted, and how much may be left.
import json { Json }

// The page has six colors that can be told apart.
pub const max_candidates = 6

// This is more than any election has had, and keeps every sum far from overflowing.
pub const max_votes = 999_999_999

// This is in UTF-16 units, as a field's `maxlength` is.
pub const max_district_size = 60

pub type Votes = Int where 0 <= it <= max_votes, "Enter a whole number from 0 to 999,999,999."

// A candidate is known by their position in the race's list.
pub type Candidate = Size

pub table Kind | label: Str     | short_label: Str {
  election_day | "Election day" | "Day"
  early        | "Early"        | "Early"
  mail         | "Mail"         | "Mail"
  provisional  | "Provisional"  | "Prov."
}

pub table Area | label: Str | adjective: Str {
  city         | "City"     | "city"
  suburb       | "Suburb"   | "suburban"
  rural        | "Rural"    | "rural"
}

// The fewest and the most ballots that may still be uncounted.
pub data Estimate { low: Votes, high: Votes } where low <= high

// One type of ballot in one district. `counted` has each candidate's votes so far.
pub data Pile {
  key id: Size,
  district: Text,
  area: Area,
  kind: Kind,
  counted: List<Int>,
  remaining: Estimate,
} where counted.all(votes => 0 <= votes <= max_votes)

// `is_confirmed` is the analyst's word that every pile is entered and every highest estimate right.
pub data Race {
  title: Text,
  candidates: List<Text>,
  piles: List<Pile> = [],
  is_confirmed: Bool = false,
}
  where 2 <= candidates.size <= max_candidates
    and piles.all(pile => pile.counted.size == candidates.size)

Kind is Json
Area is Json
Estimate is Json
Pile is Json
Race is Json

// A scenario knows a pile by its id, so two piles with one id would move together.
pub spec fn Race.has_distinct_ids(self) -> Bool { @piles.all_distinct(pile => pile.id) }

pub fn Estimate.allows(self, ballots: Int) -> Bool { @low <= ballots <= @high }

pub fn Pile.name(self) -> Text { "{@district} · {@kind.label}" }

pub fn Race.counted_for(self, candidate: Candidate) -> Int {
  require candidate < @candidates.size

  @piles.sum(pile => pile.counted[candidate])
}

pub fn Race.total_counted(self) -> Int { @piles.sum(pile => pile.counted.sum()) }

pub fn Race.fewest_remaining(self) -> Int { @piles.sum(pile => pile.remaining.low) }

pub fn Race.most_remaining(self) -> Int { @piles.sum(pile => pile.remaining.high) }

pub fn Race.position_of(self, id: Size) -> Size? { @piles.find_where(pile => pile.id == id) }

// The districts' names, in the order of their first piles.
pub fn Race.districts(self) -> List<Text> {
  var names = List<Text>()
  for pile in @piles {
    if not names.has(pile.district) { names.push(pile.district) }
  }

  names
}
