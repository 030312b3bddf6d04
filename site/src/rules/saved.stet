// A project as it's written in the browser's storage and in a file.
import json { Json }
import ./grid { Grid }
import ./project { Project }
import ./sheet
import ./tileset { Tileset }
import ./touching { Pair, Rules, all_pairs }

// `touching` has names such as "water-sand", and `pieces` has the drawn transitions' numbers.
pub data Saved { rows: List<Text>, touching: List<Text>, pieces: List<Int>, seed: u32 }
Saved is Json

// Equal projects are written the same, whatever order their sets were filled in.
pub fn Saved.of(source: Project) -> Saved {
  Saved {
    rows: source.painted.rows(),
    touching: all_pairs.filter(pair => source.rules.pairs.has(pair)).map(name_of),
    pieces: source.tileset.transitions.keys().map(sheet.number_of).sorted(),
    seed: source.seed,
  }
}

// Returns none if any part makes no sense, since to skip that part would lose it without a word.
pub fn Saved.project(self) -> Project? {
  var pairs = Set<Pair>(), tileset = Tileset { transitions: Set() }
  for name in @touching {
    pairs.add(try all_pairs.first_where(pair => name_of(pair) == name))
  }

  for number in @pieces { tileset.transitions.add(try sheet.piece_at(number)) }
  Project { painted: try Grid.from_rows(@rows), rules: Rules { pairs }, tileset, seed: @seed }
}

// Returns none unless the text holds a whole project.
pub fn Saved.read(text: Str) -> Saved? {
  found = try json.try_decode<Saved>(text)
  if found.project() is none { none } else { found }
}

fn name_of(pair: Pair) -> Text { "{pair.low.name}-{pair.high.name}" }
