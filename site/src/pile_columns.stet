// The columns for a pile's figures, which the count and a table's preview both have.
import extra/data_table { Column, column }

// A candidate's column has their position as its field. The estimates can be sorted by only if the
// table's rows hold them, as `low` and `high`.
pub fn figure_columns(candidates: [Text], rows_hold_estimates: Bool) -> List<Column> {
  var columns = List<Column>()
  for candidate, name in candidates {
    columns.push(column("{candidate}", name, numeric: true, has_data: false))
  }

  columns + [
    column("low", "Left, at least", numeric: true, has_data: rows_hold_estimates),
    column("high", "Left, at most", numeric: true, has_data: rows_hold_estimates),
  ]
}
