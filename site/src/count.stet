// The table of piles, where the analyst keeps the count up to date.
import fields
import icons { Icon }
import extra/data_table { column }
import ./batch_form { BatchForm }
import ./pile_columns { figure_columns }
import ./pile_form { PileForm }
import ./race { Pile }
import ./returns_form { ReturnsForm }
import ./state

type Form = add | correct(Pile) | batch(Pile) | returns

data Row { position: Size, id: Size, name: Text, area: Text, low: Int, high: Int }

Row is fields.Fields

pub view Count() {
  var form: Form? = none

  live columns = [column("name", "Pile"), column("area", "Area")]
    + figure_columns(state.race.candidates, rows_hold_estimates: true)
    + [data_table.actions_column("Changes", width: 190)]
  live rows = List.filled_by(state.race.piles.size, position => row_at(position))
  live table = data_table.table(@rows, row => "{row.id}", @columns)

  <section id="count" class="panel" aria-labelledby="count-title">
    <header>
      <h2 id="count-title">"Counted votes and estimates"</h2>
      <p>"A pile is one type of ballot in one district."</p>
      <div class="row end">
        <button on.click={@form = :returns}>
          <Icon name={icons.clipboard_paste}/>"Paste returns"
        </button>
        <button class="primary" on.click={@form = :add}>
          <Icon name={icons.plus}/>"Add a pile"
        </button>
      </div>
    </header>
    <data_table.Table
      table={@table}
      label="Piles"
      empty="Add a pile for each district and ballot type, even those with nothing counted yet."
    >
      view cell(row, field) {
        pile = state.race.piles.get(row.position) else return
        match field {
          "name" => "{row.name}"
          "area" => "{row.area}"
          "low" => "{row.low.with_commas()}"
          "high" => "{row.high.with_commas()}"
          "actions" => {
            <button
              class="small"
              aria-label="Add batch to {row.name}"
              on.click={@form = :batch(pile)}
            >
              "Add batch"
            </button>
            <button
              class="small ghost"
              aria-label="Edit {row.name}"
              on.click={@form = :correct(pile)}
            >
              "Edit"
            </button>
          }
          else => if field.to_int() is some(candidate) { {pile.counted[candidate].with_commas()} }
        }
      }
    </data_table.Table>
    if @table.page_count > 1 { <data_table.Footer table={@table}/> }
  </section>
  match @form {
    some(:add) => <PileForm key="new" original={none} on.close={@form = none}/>
    some(:correct(pile)) => <PileForm key={pile.id} original={pile} on.close={@form = none}/>
    some(:batch(pile)) => <BatchForm key={pile.id} pile={pile} on.close={@form = none}/>
    some(:returns) => <ReturnsForm on.close={@form = none}/>
    none => {}
  }
}

fn row_at(position: Size) -> Row {
  pile = state.race.piles[position]
  Row {
    position,
    id: pile.id,
    name: pile.name(),
    area: pile.area.label,
    low: pile.remaining.low,
    high: pile.remaining.high,
  }
}
