// Reads the rows of a pasted table. It goes on past a problem, so that they can all be listed.
import csv
import unicode
import ./names { is_same_name, single_spaced }
import ./number_field { read_votes }
import ./race { Area, Candidate, Estimate, Kind, Votes }
import ./returns_table { Problem }

// A part is none if it's left out, or if it has a problem.
pub data Row {
  line: Size,
  district: Text?,
  kind: Kind?,
  area: Area?,
  totals: List<Int>?,
  estimate: Estimate?,
}

type Column = district | kind | votes(Candidate) | area | lowest | highest

// One line's cells. `cells` lacks a column if the heading line does.
type Line { number: Size, cells: Map<Column, Text> }

const leniency = csv.Leniency { quotes: :allow_bare, trim_around_quotes: true }

pub fn read_rows(text: Str, candidates: [Text], edit problems: List<Problem>) -> List<Row> {
  var rows = List<Row>()
  lines = text.lines()
  top = lines.find_where(line => not is_blank(line)) else return rows
  separator: csv.Separator = if lines[top].has('\t') { '\t' } else { ',' }
  headings = split(lines[top], top + 1, separator, edit problems) else return rows
  columns = find_columns(headings, top + 1, candidates, edit problems)

  for at in top + 1..lines.size {
    if is_blank(lines[at]) { continue }

    number = at + 1
    cells = split(lines[at], number, separator, edit problems) else continue
    if cells.size == headings.size {
      line = Line { number, cells: Map.of(columns, ((column, place)) => (column, cells[place])) }
      rows.push(line.row(candidates, edit problems))
    } else {
      found = cells.size.with_noun("cell", "cells")
      problems.push(
        Problem(number, "This line has {found}, and the heading line has {headings.size}.")
      )
    }
  }

  rows
}

// A spreadsheet writes a blank row as its separators alone.
fn is_blank(line: Str) -> Bool { unicode.trim(line.replace(",", "")).is_empty() }

// No name or number has a line break in it, so a stray quote spoils only its own line.
fn split(
  line: Str,
  number: Size,
  separator: csv.Separator,
  edit problems: List<Problem>,
) -> List<Text>? {
  // Only ordinary spaces are skipped around a cell's quotes.
  plain = if separator == '\t' {
    line.split('\t').list().map(part => single_spaced(part)).join("\t")
  } else {
    single_spaced(line)
  }

  rows = csv.rows(csv.repair(plain, separator, leniency: leniency), separator) catch _ {
    problems.push(Problem(number, "A double quote is out of place, or isn't closed."))
    return none
  }

  rows.flat_map(cells => cells.map(cell => single_spaced(cell)))
}

// Returns each column with its place in the line. A candidate may be named "Type" or "Area", so a
// heading takes the first column of its name that's still free.
fn find_columns(
  headings: [Text],
  line: Size,
  candidates: [Text],
  edit problems: List<Problem>,
) -> List<(Column, Size)> {
  var required: List<(Column, Text)> = [(:district, "District"), (:kind, "Type")]
  for candidate, name in candidates {
    required.push((:votes(candidate), name))

    // A race from an earlier version may have two, and a heading could then mean either.
    if candidates[..candidate].any(earlier => is_same_name(earlier, name)) {
      problems.push(Problem(line, "The race has two candidates named {name}. Rename one of them."))
    }
  }

  optional: List<(Column, Text)> = [(:area, "Area"), (:lowest, "Lowest"), (:highest, "Highest")]
  known = copy required + optional

  var places = Map<Column, Size>()
  for place, heading in headings {
    named = known.filter(((_, name)) => is_same_name(name, heading))
    match named.first_where(((column, _)) => not places.has(column)) {
      some((column, _)) => places[column] = place
      none if named.is_empty() =>
        problems.push(Problem(line, "The heading \"{heading}\" is unknown."))
      none => problems.push(Problem(line, "The heading \"{heading}\" is repeated."))
    }
  }

  for (column, name) in required {
    if not places.has(column) {
      problems.push(Problem(line, "The heading \"{name}\" is missing."))
    }
  }

  places.map((column, place) => (column, place))
}

fn Line.row(self, candidates: [Text], edit problems: List<Problem>) -> Row {
  district = @required(:district, "The District", edit problems)
  kind = @kind(edit problems)
  area = @area(edit problems)

  var totals = List<Int>()
  for candidate, name in candidates {
    what = "{name}'s total"
    cell = @required(:votes(candidate), what, edit problems) else continue
    totals.push(@votes(cell, what, edit problems) else continue)
  }

  Row {
    line: @number,
    district,
    kind,
    area,
    totals: if totals.size == candidates.size { totals } else { none },
    estimate: @estimate(edit problems),
  }
}

fn Line.optional(self, column: Column) -> Text? {
  cell = try @cells.get(column)
  if cell.is_empty() { none } else { cell }
}

fn Line.required(self, column: Column, what: Str, edit problems: List<Problem>) -> Text? {
  if @cells.get(column) == "" { problems.push(Problem(@number, "{what} is blank.")) }
  @optional(column)
}

fn Line.kind(self, edit problems: List<Problem>) -> Kind? {
  cell = try @required(:kind, "The Type", edit problems)
  found = Kind.all.first_where(kind => is_same_name(kind.label, cell))
  if found is none {
    problems.push(@not_among("Type", cell, Kind.all.map(kind => "{kind.label}")))
  }

  found
}

fn Line.area(self, edit problems: List<Problem>) -> Area? {
  cell = try @optional(:area)
  found = Area.all.first_where(area => is_same_name(area.label, cell))
  if found is none {
    problems.push(@not_among("Area", cell, Area.all.map(area => "{area.label}")))
  }

  found
}

fn Line.not_among(self, heading: Str, cell: Str, labels: [Text]) -> Problem {
  Problem(@number, "The {heading} \"{cell}\" isn't one of {labels.join(", ")}.")
}

fn Line.votes(self, cell: Str, what: Str, edit problems: List<Problem>) -> Votes? {
  votes = read_votes(cell)
  if votes is none {
    problems.push(
      Problem(@number, "{what}, \"{cell}\", isn't a whole number from 0 to 999,999,999.")
    )
  }

  votes
}

fn Line.estimate(self, edit problems: List<Problem>) -> Estimate? {
  (lowest, highest) = (@optional(:lowest), @optional(:highest))
  if (lowest is none) != (highest is none) {
    problems.push(Problem(@number, "Give both Lowest and Highest, or neither."))
  }

  fewest = if lowest is some(cell) { @votes(cell, "Lowest", edit problems) } else { none }
  most = if highest is some(cell) { @votes(cell, "Highest", edit problems) } else { none }
  (low, high) = (try fewest, try most)
  if low <= high { return Estimate { low, high } }

  problems.push(Problem(@number, "The lowest estimate can't be above the highest."))
  none
}
