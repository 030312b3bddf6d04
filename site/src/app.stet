import browser
import ./art/canvas
import ./rules/sample

view Page() {
  live layout = sample.island().layout()

  <main class="flow">
    <h1>"Self Joining Tile Map"</h1>
    <canvas
      role="img"
      aria-label="The map"
      on.mount={canvas.show(element, @layout.tiles.map(tile => some(tile)), @layout.ground.width)}
    ></canvas>
  </main>
}
