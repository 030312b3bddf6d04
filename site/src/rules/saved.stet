// A project as it's written in the browser's storage and in a file.
import json { Json }
import ./artwork { Art, no_art }
import ./grid { Grid }
import ./piece { Piece }
import ./project { Project }
import ./sheet
import ./tileset { Tileset }
import ./touching { Pair, Rules, all_pairs }

// `touching` has names such as "water-sand", and `pieces` has the drawn transitions' numbers.
pub data Saved {
  rows: List<Text>,
  touching: List<Text>,
  pieces: List<Int>,
  seed: u32,
  art: Art = no_art,
}

Saved is Json

// Whether this has the project's cells, its rules, its drawn pieces, its art and its seed, and no
// others.
pub spec fn Saved.describes(self, source: Project) -> Bool {
  source.painted.is_written_as(@rows)
    and @seed == source.seed
    and @art == source.tileset.art
    and (every pair in source.rules.pairs { @touching.has(name_of(pair)) })
    and (every name in @touching {
      any pair in source.rules.pairs { name_of(pair) == name }
    })
    and (every shape in source.tileset.transitions {
      any number in @pieces { sheet.piece_at(number) == shape }
    })
    and every number in @pieces {
      sheet.piece_at(number) is some(shape) and source.tileset.transitions.has(shape)
    }
}

// Equal projects are written the same, whatever order their sets were filled in.
pub fn Saved.of(source: Project) -> Saved {
  claim result.describes(source)

  Saved {
    rows: source.painted.rows(),
    touching: all_pairs.filter(pair => source.rules.pairs.has(pair)).map(name_of),
    pieces: source.tileset.transitions.keys().map(sheet.number_of).sorted(),
    seed: source.seed,
    art: source.tileset.art,
  }
}

// Returns none if any part makes no sense, since to skip that part would lose it without a word.
pub fn Saved.project(self) -> Project? {
  claim every source: Project {
    if @describes(source) { result == source }
  }

  Project {
    painted: try Grid.from_rows(@rows),
    rules: try @rules(),
    tileset: try @tileset(),
    seed: @seed,
  }
}

fn Saved.rules(self) -> Rules? {
  claim (result is not none) == every name in @touching {
    any pair: Pair { name_of(pair) == name }
  }

  claim if result is some(found) {
    every pair: Pair { found.pairs.has(pair) == @touching.has(name_of(pair)) }
  }

  var pairs = Set<Pair>()
  for i, name in @touching {
    invariant every pair: Pair { pairs.has(pair) == @touching[..i].has(name_of(pair)) }

    pairs.add(try pair_named(name))
  }

  Rules { pairs }
}

fn Saved.tileset(self) -> Tileset? {
  claim (result is not none) == every number in @pieces { sheet.piece_at(number) is not none }
  claim if result is some(found) { identical(found.art, @art) }
  claim if result is some(found) {
    every shape: Piece {
      found.transitions.has(shape)
        == (tileset.is_drawn_by(@art, shape)
          or any number in @pieces { sheet.piece_at(number) == shape })
    }
  }

  var transitions = Set<Piece>()
  for i, number in @pieces {
    invariant every shape: Piece {
      transitions.has(shape) == any seen in @pieces[..i] { sheet.piece_at(seen) == shape }
    }

    transitions.add(try sheet.piece_at(number))
  }

  Tileset(transitions, art: @art)
}

// Returns none unless the text holds a whole project.
pub fn Saved.read(text: Str) -> Saved? {
  found = try json.try_decode<Saved>(text)
  if found.project() is none { none } else { found }
}

// What Save writes. The browser's storage gets the same JSON on one line.
pub fn Saved.file_text(self) -> Text {
  claim json.means(result, self)

  json.pretty(json.encode(self))
}

// A saved project is never refused, and reads back the same, from the browser's storage or a file.
pub proof fn reads_back(source: Project) {
  claim if json.encode(Saved.of(source)) returns text {
    if Saved.read(text)?.project() returns opened { opened == source }
  }

  claim if Saved.of(source).file_text() returns text {
    if Saved.read(text)?.project() returns opened { opened == source }
  }
}

fn pair_named(name: Str) -> Pair? {
  claim every pair: Pair { (result == pair) == (name_of(pair) == name) }

  all_pairs.first_where(pair => name_of(pair) == name)
}

fn name_of(pair: Pair) -> Text { "{pair.low.name}-{pair.high.name}" }
