// The lists for the artist.
import fields
import icons { Icon }
import extra/data_table
import ../rules/artist_lists { Want }
import ../rules/names
import ../rules/piece { Piece }
import ../rules/sheet
import ../state/editor
import ../state/painting
import ../state/spotlight
import ./tiles { Thumbnail }

pub data Line { number: Int, count: Int }
pub Line is fields.Fields

// The order is the point of this list, so the columns don't sort it.
const stand_in_columns: List<data_table.Column> = [
  data_table.column("piece", "Piece", width: 200, cell_class: "wrap", has_data: false),
  data_table.column("count", "Cells", sortable: false, width: 56),
]

const missing_columns = stand_in_columns + [data_table.actions_column("Draw", width: 68)]

pub view MissingPanel() {
  <section class="to-draw missing-pieces"><MissingPieces/></section>
  if not painting.layout.stand_ins.is_empty() {
    <section class="to-draw stand-ins"><StandIns/></section>
  }
}

view MissingPieces() {
  live missing = painting.layout.missing
  live cells = painting.layout.missing_count()

  if @missing.is_empty() {
    <div class="empty">
      <Icon name={icons.circle_check}/>
      <h2>"Every cell has a tile"</h2>
      <p>
        "Paint something thin, or let two more terrains touch, and the pieces that it needs will be listed here."
      </p>
    </div>
  } else {
    <header class="row">
      <h2>
        "{@missing.size.with_noun("piece", "pieces")} for {@cells.with_noun("cell", "cells")}"
      </h2>
      <button class="small end" on.click={draw(@missing.map(want => want.piece))}>
        "Draw all"
      </button>
    </header>
    <p class="muted">
      "The pink cells want these, most wanted first. Export the list for your artist, or have the page draw a stand-in."
    </p>
    <WantTable wants={@missing} label="Missing pieces" columns={missing_columns}/>
  }
}

view StandIns() {
  live stand_ins = painting.layout.stand_ins
  live cells = @stand_ins.sum(want => want.count)

  <h2>
    "{@stand_ins.size.with_noun("stand-in", "stand-ins")} for {@cells.with_noun("cell", "cells")}"
  </h2>
  <p class="muted">
    "The map shows the page's own pictures of these, until your artist draws them."
  </p>
  <WantTable wants={@stand_ins} label="Stand-ins" columns={stand_in_columns}/>
}

view WantTable(wants: List<Want>, label: Str, columns: List<data_table.Column>) {
  live lines = wants.map(want => Line { number: sheet.number_of(want.piece), count: want.count })
  live table = data_table.table(@lines, line => "{line.number}", columns, is_paged: false)

  // A row with no button takes the focus itself, so that the keys can pick out its cells too.
  live has_buttons = columns.any(column => column.is_actions)

  <data_table.Table table={@table} label={label} cards={false} class="wants">
    view row(index, row) {
      <data_table.TableRow
        table={@table}
        index={index}
        row={row}
        cell={LineCell}
        tabindex={if @has_buttons { none } else { some(0) }}
        on.pointerenter={spotlight.shine_on(row.record.piece())}
        on.pointerleave={spotlight.turn_off()}
        on.focusin={spotlight.shine_on(row.record.piece())}
        on.focusout={spotlight.turn_off()}
        on.mount={await spotlight.turn_off_when_gone(row.record.piece())}
      />
    }
  </data_table.Table>
}

view LineCell(line: Line, field: Text) {
  wanted = line.piece()

  match field {
    "piece" => <div class="piece">
      <Thumbnail shape={wanted}/>
      <div>
        <strong>{names.of_picture(wanted)}</strong>
        <small class="muted">"{names.of_family(wanted.family())} · tile {line.number}"</small>
      </div>
    </div>
    "count" => <span class="count">"{line.count}"</span>
    else => <button class="small" aria-label="Draw tile {line.number}" on.click={draw([wanted])}>
      "Draw"
    </button>
  }
}

fn Line.piece(self) -> Piece {
  sheet.piece_at(@number) else panic("a line is made from a piece")
}

fn draw(pieces: [Piece]) { editor.change(it => it.tileset.set(pieces, true)) }
