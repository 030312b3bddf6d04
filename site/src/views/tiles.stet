import browser
import ../art/canvas
import ../rules/piece { Piece }
import ../rules/terrain { Terrain }
import ../rules/tiling { Tile }
import ../state/editor

// A canvas that shows these tiles, and follows them as they change.
pub view Tiles(tiles: List<Tile>, columns: Int, ...canvas) {
  var target: HTMLCanvasElement? = none

  task draw {
    restart on tiles, columns, editor.art, @target

    if @target is some(target) {
      canvas.show(target, tiles.map(tile => some(tile)), columns, editor.art)
    }
  }

  <canvas class="tiles" on.mount={@target = element} ...></canvas>
}

pub view Thumbnail(shape: Piece) {
  <Tiles class="thumbnail" aria-hidden="true" tiles={[Tile.drawn(shape)]} columns={1}/>
}

pub view Swatch(ground: Terrain) {
  <Thumbnail shape={Piece.center(ground, look: 3)}/>
}
