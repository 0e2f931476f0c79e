// Where a brace is drawn.
import ../rules/block { Block, Span }
import ../rules/braces { Brace, Strut }
import ../rules/load { Load }
import ../rules/paths { thickness }

const stub_length = 8

pub fn working(strut: Strut) -> Block {
  strut.path else panic("a brace that isn't idle has a path")
}

// An idle brace is a stub on the side of its case. It's off center, to leave room for the case's
// name and its arrows.
pub fn idle(load: Load, brace: Brace) -> Block {
  piece = load.find(brace.case_id) else panic("a plan's braces are on cases that are aboard")
  own = piece.block
  stub = Block {
    along: off_center(own.along),
    across: off_center(own.across),
    up: off_center(own.up),
  }

  gap = own.beside(brace.side, stub_length)
  match brace.side {
    :nose | :door => Block { ..stub, along: gap.along }
    :left | :right => Block { ..stub, across: gap.across }
  }
}

// It's in the middle of the span's first half.
fn off_center(span: Span) -> Span {
  from = (2 * span.from + span.size() / 2 - thickness) / 2
  Span { from, to: from + thickness }
}
