// Which piles share a district, and how it's spelled once a pile has been entered in it:
//
// 1. An edit asks for the spelling that was typed, and a new pile for the one that's already there.
// 2. The whole district takes the spelling that's asked for.
// 3. But a race from an earlier version may have a pile twice, with only the spellings to tell the
//    two apart, and it couldn't be read again without those. So that district isn't respelled. A
//    pile that stays in its place keeps its spelling, and any other takes the district's first.
import ./names { is_same_name, single_spaced }
import ./race { Pile, Race }

// The entered pile is spelled `name`, and so is the rest of its district if `is_for_all`.
pub data Spelling { name: Text, is_for_all: Bool }

// Rule 1, for the race as the analyst sees it. `seen` is the pile that's being edited, if any.
pub fn spelling_asked_for(race: Race, seen: Pile?, typed: Str) -> Text {
  if seen is none and first_pile_in(race, typed) is some(known) { return known.district }
  single_spaced(typed)
}

// Rules 2 and 3, for the race that `pile` is about to be saved in.
pub fn spelling_given(race: Race, seen: Pile?, pile: Pile) -> Spelling {
  claim result.name == pile.district or is_same_name(result.name, pile.district)

  neighbors = race.piles.filter(other => seen != other and share_a_district(other, pile))
  kinds = neighbors.map(other => other.kind) + [pile.kind]
  has_a_pile_twice = Set.of(kinds).size < kinds.size
  if not has_a_pile_twice { return Spelling { name: pile.district, is_for_all: true } }

  known = if stays_in_place(seen, pile) { seen } else { first_pile_in(race, pile.district) }
  Spelling { name: known?.district else pile.district, is_for_all: false }
}

pub fn first_pile_in(race: Race, district: Str) -> Pile? {
  race.piles.first_where(pile => is_same_name(pile.district, district))
}

// Whether `pile` would be a second one of its type in its district. An old race's doubled pile can
// still be edited where it is.
pub fn is_duplicate(race: Race, seen: Pile?, pile: Pile) -> Bool {
  not stays_in_place(seen, pile) and race.piles.any(other => is_same_place(other, pile))
}

fn stays_in_place(seen: Pile?, pile: Pile) -> Bool {
  seen is some(original) and is_same_place(original, pile)
}

fn is_same_place(first: Pile, second: Pile) -> Bool {
  first.kind == second.kind and share_a_district(first, second)
}

pub fn share_a_district(first: Pile, second: Pile) -> Bool {
  is_same_name(first.district, second.district)
}
