// The table of the situations that remain possible.
import extra/data_table { column }
import ../art/doors { DoorMark }
import ../game
import ../rules/ledger { Row }
import ../rules/situation { Nature }

pub view Situations() {
  var shows_ruled_out = true

  live all_rows = ledger.rows(game.notebook, game.addressed, game.question)
  live rows = @all_rows.filter(row => row.is_possible or @shows_ruled_out)
  live columns = [
    column("asha", "Asha"),
    column("bast", "Bast"),
    column("cleo", "Cleo"),
    column("situation.yes", "Yes is"),
    column("situation.safe", "Safe"),
    column("note", if game.question is none { "Status" } else { "{game.addressed.title} says" }),
  ]
  live table = data_table.table(@rows, row => row_id(row), @columns)

  <section class="panel situations" aria-label="Situations">
    <header>
      <h2>"Still possible: {game.notebook.remaining.size} of {@all_rows.size}"</h2>
      if game.notebook.remaining.size < @all_rows.size {
        <label>
          <input type="checkbox" role="switch" checked={edit @shows_ruled_out}/>"Show ruled out"
        </label>
      }
    </header>
    <data_table.Table table={@table} label="Situations" cards={false}>
      view cell(row, field) { <Cell row={row} field={field}/> }
    </data_table.Table>
  </section>
}

fn row_id(row: Row) -> Text {
  "{row.asha.name}-{row.bast.name}-{row.situation.yes.name}-{row.situation.safe.name}"
}

view Cell(row: Row, field: Str) {
  live door = row.situation.safe

  match field {
    "asha" => <NatureCell nature={row.asha}/>
    "bast" => <NatureCell nature={row.bast}/>
    "cleo" => <NatureCell nature={row.cleo}/>
    "situation.yes" => "{row.situation.yes.title}"
    "situation.safe" => <span class="door tone-{@door.name}">
      <DoorMark door={@door}/>{@door.title}
    </span>
    else => <NoteCell row={row}/>
  }
}

view NatureCell(nature: Nature) {
  <span class="nature-{nature.name}">{nature.title}</span>
}

view NoteCell(row: Row) {
  if game.ending?.truth == row.situation {
    <span class="note truth">"the truth"</span>
  } else if not row.is_possible {
    <span class="ruled-out">{row.note}</span>
  } else if row.note.is_empty() {
    <span class="muted">"possible"</span>
  } else {
    <span class="note" data-note={row.note}>{row.note}</span>
  }
}
