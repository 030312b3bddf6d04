// Every piece, family by family, and whether it has art, has a stand-in or is missing.
import icons { Icon }
import uploads
import ../rules/names
import ../rules/piece { Family, Piece }
import ../rules/sheet
import ../state/art_loading
import ../state/editor
import ../state/spotlight
import ./tiles { Thumbnail }

pub view TilesetPanel() {
  <div class="row">
    <uploads.FileButton
      class="small"
      accept=".png,image/png"
      multiple={false}
      on.files={for file in value { art_loading.load(file) }}
    >
      <Icon name={icons.image_up}/>"Load art"
    </uploads.FileButton>
    <button class="small" disabled={editor.art.size() == 0} on.click={remove_art(sheet.pieces())}>
      "Remove all art"
    </button>
  </div>
  <p class="muted">
    "Export the sheet to paint over, and load it here when your artist sends it back."
  </p>
  <h2>"Which pieces are drawn?"</h2>
  <p class="muted">
    "The dim ones aren't yet. Click a piece to add a stand-in or take it out. A tick marks art, which a click turns back into a stand-in."
  </p>
  <div>
    <h3>"Centers"</h3>
    <div class="pieces centers">
      for i, center in sheet.centers() key i { <PieceToggle shape={center}/> }
    </div>
    for i, family in sheet.families() key i {
      <FamilyDetails family={family} starts_open={i == 0}/>
    }
  </div>
}

view FamilyDetails(family: Family, starts_open: Bool) {
  var is_open = starts_open
  live name = names.of_family(family)
  live members = sheet.members_of(family)
  live drawn = @members.count(member => editor.current.tileset.has(member))

  <details open={@is_open}>
    <summary on.click.prevent={@is_open = not @is_open}>
      <span>{@name}</span><small class="muted">"{@drawn} of {@members.size}"</small>
    </summary>
    // There are over a thousand pieces in all, so only those that show get a canvas.
    if @is_open {
      <div class="pieces">
        for i, member in @members key i { <PieceToggle shape={member}/> }
      </div>
      <div class="row">
        <button class="small" aria-label="Add all: {@name}" on.click={set(@members, true)}>
          "Add all"
        </button>
        <button class="small" aria-label="Take all out: {@name}" on.click={set(@members, false)}>
          "Take all out"
        </button>
      </div>
    }
  </details>
}

view PieceToggle(shape: Piece) {
  live is_drawn = editor.current.tileset.has(shape)
  live has_art = editor.current.tileset.has_art(shape)
  live of_terrain = if shape.is_center() { " of {shape.terrain.name}" } else { "" }
  live name = "Tile {sheet.number_of(shape)}: {names.of_picture(shape)}{@of_terrain}"
  live label = if @has_art { "{@name}, has art" } else { @name }

  <button
    class="plain"
    aria-label={@label}
    aria-pressed={@is_drawn}
    data-tip={@label}
    on.click={if @has_art { remove_art([shape]) } else { set([shape], not @is_drawn) }}
    on.pointerenter={spotlight.shine_on(shape)}
    on.pointerleave={spotlight.turn_off()}
    on.focus={spotlight.shine_on(shape)}
    on.blur={spotlight.turn_off()}
    on.mount={await spotlight.turn_off_when_gone(shape)}
  >
    <Thumbnail shape={shape}/>
    if @has_art { <span class="art-mark"><Icon name={icons.check}/></span> }
  </button>
}

fn set(pieces: [Piece], is_drawn: Bool) { editor.change(it => it.tileset.set(pieces, is_drawn)) }

fn remove_art(pieces: [Piece]) { editor.change(it => it.tileset.remove_art(pieces)) }
