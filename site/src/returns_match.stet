// Finds the pile that each row of a pasted table is for.
import ./names { name_key }
import ./race { Area, Kind, Pile, Race, max_district_size }
import ./returns_table { Addition, Problem, Table, Update }
import ./returns_text { Row, read_rows }

type District { name: Text, area: Area?, is_new: Bool }

// A row that's left out of the table always leaves a problem in it.
pub fn read_table(text: Str, race: Race) -> Table {
  var problems = List<Problem>()
  rows = read_rows(text, race.candidates, edit problems)
  districts = districts_of(race, rows)
  places = race.piles.map(pile => (name_key(pile.district), pile.kind))

  var updates = List<Update>(), additions = List<Addition>()
  var first_lines = Map<(Text, Kind), Size>()
  for row in rows {
    (line, district_key) = (row.line, name_key(row.district else continue))
    district = districts.get(district_key) else panic("every row's district is listed")
    district.check(row, edit problems)

    kind = row.kind else continue
    place = (district_key, kind)
    name = "{district.name} · {kind.label}"
    first_line = copy first_lines.get_or_insert(place, line)
    if first_line != line {
      problems.push(Problem(line, "{name} is listed twice. It's also on line {first_line}."))
    }

    // A race that an earlier version stored may have one pile under two spellings.
    if places.count(other => other == place) > 1 {
      problems.push(Problem(line, "The race has two piles named {name}. Rename one of them."))
    } else if places.find(place) is some(position) {
      totals = row.totals else continue
      updates.push(Update { line, position, totals, estimate: row.estimate })
    } else if row.estimate is some(remaining) {
      (some(area), some(counted)) = (district.area, row.totals) else continue
      pile = Pile { id: 0, district: district.name, area, kind, counted, remaining }
      additions.push(Addition { line, pile })
    } else {
      problems.push(Problem(line, "{name} is a new pile, so it needs Lowest and Highest."))
    }
  }

  Table { updates, additions, problems }
}

// A district has the race's spelling and area. A new one has the first that any of its rows gives.
fn districts_of(race: Race, rows: [Row]) -> Map<Text, District> {
  var districts = Map<Text, District>()
  for pile in race.piles {
    known = District { name: pile.district, area: pile.area, is_new: false }
    _ = districts.get_or_insert(name_key(pile.district), known)
  }

  for row in rows {
    name = row.district else continue
    edit district =
      districts.get_or_insert(name_key(name), District { name, area: none, is_new: true })
    if district.area is none { district.area = row.area }
  }

  districts
}

fn District.check(self, row: Row, edit problems: List<Problem>) {
  if @is_new and @name.utf16_size() > max_district_size {
    problems.push(
      Problem(row.line, "A district's name can't be longer than {max_district_size} characters.")
    )
  }

  match (@area, row.area) {
    (none, _) => problems.push(Problem(row.line, "{@name} is a new district, so it needs an Area."))
    (some(area), some(given)) if given != area => problems.push(
      Problem(row.line, "The Area of {@name} is {area.label}, and not {given.label}.")
    )
    else => {}
  }
}
