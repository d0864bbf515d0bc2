// What a pasted table would do, row by row and to the race.
import fields
import extra/data_table { column }
import ./call { status }
import ./pile_columns { figure_columns }
import ./race { Race }
import ./returns_table { Change, Table, changes_in, problems_in, with_table }
import ./scoreboard { Badge }
import ./sentence { headline }

data Row { position: Size, line: Size, name: Text, effect: Text }

Row is fields.Fields

pub view Preview(race: Race, pasted: Table) {
  live problems = problems_in(race, pasted)
  live faulty_lines = Set.of(@problems.map(problem => problem.line))
  live changes = changes_in(race, pasted).filter(change => not @faulty_lines.has(change.line))
  live rows = List.filled_by(@changes.size, position => row_for(@changes[position], position))
  live columns = [column("name", "Pile"), column("line", "Line"), column("effect", "Change")]
    + figure_columns(race.candidates, rows_hold_estimates: false)
  live table = data_table.table(@rows, row => "{row.line}", @columns, default_sort: "line")
  live outcome: Race? = with_table(race, pasted) catch _ { none }

  if not @problems.is_empty() {
    <ul id="problems" class="alert danger" aria-label="Problems">
      for at, problem in @problems key at { <li>"Line {problem.line}: {problem.reason}"</li> }
    </ul>
  }
  if not @rows.is_empty() {
    <data_table.Table id="preview" table={@table} label="Preview">
      view cell(row, field) {
        change = @changes.get(row.position) else return
        (before, after) = (change.before, change.after)
        match field {
          "line" => "{row.line}"
          "name" => if before is none { "{row.name} ({after.area.label})" } else { "{row.name}" }
          "effect" => <span class="badge" class.warning={change.effect() == :correction}>
            {row.effect}
          </span>
          "low" => <Figure before={before?.remaining.low} after={after.remaining.low}/>
          "high" => <Figure before={before?.remaining.high} after={after.remaining.high}/>
          else => if field.to_int() is some(candidate) {
            <Figure before={before?.counted[candidate]} after={after.counted[candidate]}/>
          }
        }
      }
    </data_table.Table>
    if @table.page_count > 1 { <data_table.Footer table={@table}/> }
  }
  if @outcome is some(after) {
    <p id="outcome" role="status">
      <span class="eyebrow">"Once applied"</span>
      <strong>{headline(after)}</strong>
      <Badge status={status(after)}/>
    </p>
  }
}

view Figure(before: Int?, after: Int) {
  if before is some(was) and was != after {
    <span class="figure">
      <span class="muted">"{was.with_commas()} → "</span>
      <strong>{after.with_commas()}</strong>
    </span>
  } else {
    {after.with_commas()}
  }
}

fn row_for(change: Change, position: Size) -> Row {
  Row { position, line: change.line, name: change.after.name(), effect: change.effect().label }
}
