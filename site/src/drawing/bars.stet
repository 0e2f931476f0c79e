// Where an idle brace is drawn. One that holds is drawn along its path.
import ../rules/block { Block, Span }
import ../rules/braces { Idle }
import ../rules/paths { thickness }

const stub_length = 8

// It's a stub on the side of its case, off center to leave room for the case's name and its arrows.
pub fn idle(brace: Idle) -> Block {
  own = brace.piece.block
  stub = Block {
    along: off_center(own.along),
    across: off_center(own.across),
    up: off_center(own.up),
  }

  gap = own.beside(brace.side, stub_length)
  match brace.side {
    :nose | :door => Block { ..stub, along: gap.along }
    :left | :right => Block { ..stub, across: gap.across }
  }
}

// It's in the middle of the span's first half.
fn off_center(span: Span) -> Span {
  from = (2 * span.from + span.size() / 2 - thickness) / 2
  Span { from, to: from + thickness }
}
