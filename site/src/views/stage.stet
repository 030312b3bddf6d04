// The map, in a frame that zooms and pans.
import extra/zoomable { Zoomable }
import ../rules/grid { Spot, max_side }
import ../state/painting
import ./overlay { Overlay }
import ./tiles { Tiles }

pub view Stage() {
  <section class="stage">
    <Zoomable label="Map viewer" fills={true} wheel_zooms={true}><Board/></Zoomable>
  </section>
}

view Board() {
  // The pointer that began the latest stroke.
  var painter = 0

  // A press that doesn't paint goes on to the frame, which pans with it.
  fn press(event: PointerEvent) {
    // A second finger means that the first wasn't meant to paint.
    if painting.is_painting { return painting.cancel_stroke() }
    painting.point_at(spot_under(event))
    if event.button != 0 or painting.tool == :move { return }
    event.stop_propagation()
    @painter = event.id
    painting.begin_stroke()
  }

  fn move(event: PointerEvent) {
    if not painting.is_painting or event.id == @painter { painting.point_at(spot_under(event)) }
  }

  <div
    class="board"
    class.paints={painting.tool != :move}
    style.--shape={F64(painting.painted.width) / F64(painting.painted.height)}
    on.pointerdown={press(event)}
    on.pointermove={move(event)}
    on.pointerup={if event.id == @painter { painting.finish_stroke() }}
    on.pointercancel={painting.cancel_stroke()}
    on.pointerleave={if not event.touch { painting.point_away() }}
  >
    <Tiles
      role="img"
      aria-label="The map"
      tiles={painting.layout.tiles}
      columns={painting.painted.width}
    />
    <Overlay/>
  </div>
}

// A drag may go on past the map's edges, and is followed for a map's length beyond them.
fn spot_under(event: PointerEvent) -> Spot {
  x = (event.x / event.width * F64(painting.painted.width)).floor()
  y = (event.y / event.height * F64(painting.painted.height)).floor()
  Spot {
    x: x.to_int_clamped(-max_side, 2 * max_side),
    y: y.to_int_clamped(-max_side, 2 * max_side),
  }
}
