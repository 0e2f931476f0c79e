// Finds a path for a brace, past any cases that are in its gap.
import ./block { Block, Span }
import ./piece { Piece }
import ./ways { Way }
import ./words

// A path is this wide, and this high.
pub const thickness = 10

// A path in that way, from one end of the room to the other. It's in the middle if that's clear.
pub fn clear_path(pieces: [Piece], room: Block, way: Way) -> Block? {
  claim if result is some(path) { crosses(path, room, way) and misses(path, pieces) }
  claim if result is none {
    every path: Block { not (crosses(path, room, way) and misses(path, pieces)) }
  }

  width = width_of(room, way)
  if width.size() < thickness or room.up.size() < thickness { return none }
  in_the_way = pieces.filter(piece => room.collides_with(piece.block))
  middle = path_at(room, way, middle_of(width), middle_of(room.up))
  if is_clear(middle, in_the_way) { return middle }

  for up in room.up.from..=room.up.to - thickness {
    invariant every path: Block {
      if crosses(path, room, way) and path.up.from < up { not misses(path, in_the_way) }
    }

    for at in width.from..=width.to - thickness {
      invariant every path: Block {
        if crosses(path, room, way) and path.up.from == up and width_of(path, way).from < at {
          not misses(path, in_the_way)
        }
      }

      path = path_at(room, way, at, up)
      if is_clear(path, in_the_way) { return path }
    }
  }

  none
}

pub spec fn crosses(path: Block, room: Block, way: Way) -> Bool {
  words.is_on_the_face(path, room, way) and match way {
    :nose | :door => path.along == room.along
    :left | :right => path.across == room.across
  }
}

spec fn misses(path: Block, pieces: [Piece]) -> Bool {
  every piece in pieces { not words.overlap(path, piece.block) }
}

fn is_clear(path: Block, pieces: [Piece]) -> Bool {
  not pieces.any(piece => path.collides_with(piece.block))
}

table width_of(block: Block, way: Way) -> Span {
  _ | :nose or :door  => block.across
  _ | :left or :right => block.along
}

fn middle_of(span: Span) -> Int { span.from + (span.size() - thickness) / 2 }

fn path_at(room: Block, way: Way, at: Int, height: Int) -> Block {
  (width, up) =
    (Span { from: at, to: at + thickness }, Span { from: height, to: height + thickness })
  match way {
    :nose | :door => Block { along: room.along, across: width, up }
    :left | :right => Block { along: width, across: room.across, up }
  }
}
