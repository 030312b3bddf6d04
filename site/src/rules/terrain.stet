// The terrains, from the lowest ground to the highest. `letter` stands for one in a written map.
pub table Terrain | label: Str | letter: Str {
  water           | "Water"    | "w"
  sand            | "Sand"     | "s"
  grass           | "Grass"    | "g"
  cliff           | "Cliff"    | "c"
}

pub fn Terrain.is_below(self, other: Terrain) -> Bool { Int(self) < Int(other) }

pub fn lower_of(a: Terrain, b: Terrain) -> Terrain {
  if a.is_below(b) { a } else { b }
}
