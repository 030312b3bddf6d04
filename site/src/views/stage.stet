// The map, in a frame that zooms and pans.
import browser
import extra/zoomable { Zoom, Zoomable }
import ../rules/grid { Direction, Side, Spot, max_side }
import ../state/painting
import ../state/spotlight
import ./overlay { Overlay }
import ./tiles { Tiles }

type Painter = pointer(id: Int) | keyboard

pub view Stage() {
  var zoom = Zoom()

  // A second finger means that the first wasn't meant to paint.
  <section class="stage" on.pointerdown={painting.cancel_stroke()}>
    <Zoomable label="Map viewer" fills={true} wheel_zooms={true} zoom={edit @zoom}>
      <Board zoom={edit @zoom}/>
    </Zoomable>
  </section>
}

view Board(edit zoom: Zoom) {
  // Only what began a stroke can move it or finish it.
  var painter = Painter.keyboard

  // A press that doesn't paint goes on to the frame, which pans with it.
  fn press(event: PointerEvent) {
    if painting.is_painting or is_extra_finger(event) { return }
    painting.point_at(spot_under(event))
    if event.button != 0 or painting.tool == :move { return }
    event.stop_propagation()
    @painter = :pointer(event.id)
    painting.begin_stroke()
  }

  fn move(event: PointerEvent) {
    if not painting.is_painting or @painter == :pointer(event.id) {
      painting.point_at(spot_under(event))
    }
  }

  fn press_key(event: KeyEvent) {
    if painting.is_painting and @painter != :keyboard { return }
    if arrow(event.key) is some(toward) {
      event.prevent_default()
      point_by_key(painting.painted.nearest(key_cursor(@zoom).step(toward)))
    } else if event.key == " " {
      event.prevent_default()
      if event.repeat { return }
      @painter = :keyboard
      point_by_key(key_cursor(@zoom))
      painting.begin_stroke()
    }
  }

  fn point_by_key(spot: Spot) {
    painting.point_at(spot)
    @zoom = Zoom(
      @zoom.scale,
      x: middle_that_shows(spot.x, painting.painted.width, @zoom.x, @zoom.scale),
      y: middle_that_shows(spot.y, painting.painted.height, @zoom.y, @zoom.scale),
    )
  }

  <div
    class="board"
    role="application"
    aria-label="Map painter. The arrow keys move, and Space paints."
    tabindex="0"
    class.paints={painting.tool != :move}
    style.--shape={F64(painting.painted.width) / F64(painting.painted.height)}
    on.pointerenter={spotlight.turn_off()}
    on.pointerdown={press(event)}
    on.pointermove={move(event)}
    on.pointerup={if @painter == :pointer(event.id) { painting.finish_stroke() }}
    on.pointercancel={painting.cancel_stroke()}
    on.pointerleave={if not event.touch { painting.point_away() }}
    on.keydown={press_key(event)}
    on.keyup={if event.key == " " and @painter == :keyboard { painting.finish_stroke() }}
    on.blur={if @painter == :keyboard { painting.cancel_stroke() }}
  >
    <Tiles
      role="img"
      aria-label="The map"
      tiles={painting.layout.tiles}
      columns={painting.painted.width}
    />
    <Overlay/>
  </div>
}

// Whether another finger is on the screen already, even if it isn't on the map.
fn is_extra_finger(event: PointerEvent) -> Bool {
  event.touch and browser.event_of(event.handle)?.as<browser.PointerEvent>()?.is_primary == false
}

table arrow(key: Str) -> Direction? {
  "ArrowUp"    => :north
  "ArrowRight" => :east
  "ArrowDown"  => :south
  "ArrowLeft"  => :west
  else         => none
}

// The keys go on from where the pointer is, or else start in the middle of the frame.
fn key_cursor(zoom: Zoom) -> Spot {
  painting.painted.nearest(painting.cursor else spot_at(zoom.x, zoom.y))
}

// Moves the frame's middle along one side of the map, which runs from 0 to 1, until a cell shows.
fn middle_that_shows(cell: Int, side: Side, middle: F64, scale: F64) -> F64 {
  wanted = (F64(cell) + 0.5) / F64(side)
  slack = max(0.5 / scale - 0.5 / F64(side), 0.0)
  middle.clamp(wanted - slack, wanted + slack)
}

fn spot_under(event: PointerEvent) -> Spot {
  spot_at(event.x / event.width, event.y / event.height)
}

// The map runs from 0 to 1 each way. A drag may go on past its edges, and is followed for a good
// way beyond them.
fn spot_at(across: F64, down: F64) -> Spot {
  x = (across * F64(painting.painted.width)).floor()
  y = (down * F64(painting.painted.height)).floor()
  Spot {
    x: x.to_int_clamped(-max_side, 2 * max_side),
    y: y.to_int_clamped(-max_side, 2 * max_side),
  }
}
