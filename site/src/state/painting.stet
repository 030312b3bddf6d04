// The chosen tool, the stroke that's under way, and the map as it looks with that stroke on it.
import ../rules/grid { Mark, Spot }
import ../rules/project { Project }
import ../rules/stroke { Diameter, Shape, Stroke }
import ./editor

pub type Tool = brush | box | fill | move

pub var tool = Tool.brush
pub var mark = Mark.paint(:grass)
pub var diameter: Diameter = 4

// The cell that the pointer or the keyboard is on.
pub var cursor: Spot? = none

// A stroke changes the project only when it ends, so one that's interrupted leaves no trace.
var unfinished: Stroke? = none

pub live is_painting = @unfinished is not none
pub live painted = @unfinished?.applied_to(editor.current.painted) else editor.current.painted
pub live layout = Project { ..editor.current, painted: @painted }.layout()

pub live shape: Shape? = match @tool {
  :brush => Shape.brush(@diameter)
  :box => Shape.box
  :fill => Shape.fill
  :move => none
}

pub fn choose_tool(chosen: Tool) { @tool = chosen }

pub fn choose_mark(chosen: Mark) {
  @mark = chosen
  if @tool == :move { @tool = :brush }
}

pub fn set_diameter(cells: Int) { @diameter = Diameter.of(cells) else return }

pub fn point_at(spot: Spot) {
  if @cursor == spot { return }
  @cursor = spot
  if edit @unfinished is some(drag) { drag.move_to(spot, editor.current.painted) }
}

// A stroke that's under way keeps the cursor, since it goes on from there.
pub fn point_away() {
  if not @is_painting { @cursor = none }
}

pub fn begin_stroke() {
  start = @cursor else return
  @unfinished = @shape.map(it => Stroke(it, @mark, start, editor.current.painted))
}

pub fn finish_stroke() {
  drag = @unfinished.take() else return
  editor.change(it => it.painted = drag.applied_to(it.painted))
}

pub fn cancel_stroke() { @unfinished = none }
