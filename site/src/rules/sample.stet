import ./grid { Grid }
import ./project { Project }

// The map that the page first opens with. Most of its beach is left to the strips, and its spit,
// ridge and boulder want pieces that the starter tileset lacks.
const rows: List<Text> = [
  "wwwwwwwwwwwwwwwwwwwwwwwwwwww",
  "wwwwwwwwwwwwwwwwwwwwwwwsswww",
  "wwwwwwwgggggggwwwwwwwwssssww",
  "wwwwwgggggggggggggwwwwssswww",
  "wwwwgggggggggggggggwwwwwwwww",
  "wwwgggggccccggggggggwwwwwwww",
  "wwwggggcccccccggggggggwwwwww",
  "wwggggcccccccccccgggggggwwww",
  "wwggggccccccccgggggggggggwww",
  "wwgggggcccccgggggggggggggwww",
  "wwggggggcccggggggggcccgggwww",
  "wwwggggggggggggggggcccgggwww",
  "wwwgggggggggwwwggggccggggwww",
  "wwwwgggggggwwwwwggggggggwwww",
  "wwwwgggggggwwwwwgggggggswwww",
  "wwwsgggcggggwwwgggggggsswwww",
  "wwssgggggggggwwggggggsswwwww",
  "wwssggggggggwwwgggggssssssww",
  "wwsssggggggswwwssssssswwwwww",
  "wwwsssssssswwwwwssssswwwwwww",
  "wwwwwssssswwwwwwwwwwwwwwwwww",
  "wwwwwwwwwwwwwwwwwwwwwwssswww",
  "wwwwwwwwwwwwwwwwwwwwwwssswww",
  "wwwwwwwwwwwwwwwwwwwwwwwwwwww",
]

pub fn island() -> Project {
  Project(Grid.from_rows(rows) else panic("the sample is a rectangle"))
}
