// Where a brace is drawn. The rules give it only a length, so the rest is just for the picture.
import ../rules/block { Block, Span }
import ../rules/braces { Brace, Strut }
import ../rules/load { Load }
import ../rules/securing { Way }

// Two cases meet on at least this much, so a bar never sticks out past either.
const thickness = 10

const stub_length = 8

// The bar is in the middle of the faces that meet, or at the height of its strap.
pub fn working(strut: Strut) -> Block {
  own = strut.piece.block
  contact = match strut.end {
    :wall(_) => own
    :strap(run) => Block {
      ..own,
      up: Span { from: run.strap.rail.height, to: run.strap.rail.height },
    }
    :case(other) => Block {
      along: shared(own.along, other.block.along),
      across: shared(own.across, other.block.across),
      up: shared(own.up, other.block.up),
    }
  }

  bar(own, strut.side, strut.length, contact)
}

// An idle brace is a stub on the side of its case. It's off center, to leave room for the case's
// name and its arrows.
pub fn idle(load: Load, brace: Brace) -> Block {
  piece = load.find(brace.case_id) else panic("a plan's braces are on cases that are aboard")
  own = piece.block
  corner = Block { along: half(own.along), across: half(own.across), up: half(own.up) }
  bar(own, brace.side, stub_length, corner)
}

fn bar(own: Block, side: Way, length: Int, contact: Block) -> Block {
  middle = Block { along: core(contact.along), across: core(contact.across), up: core(contact.up) }
  match side {
    :nose => Block { ..middle, along: before(own.along, length) }
    :door => Block { ..middle, along: after(own.along, length) }
    :left => Block { ..middle, across: before(own.across, length) }
    :right => Block { ..middle, across: after(own.across, length) }
  }
}

fn shared(a: Span, b: Span) -> Span { Span { from: max(a.from, b.from), to: min(a.to, b.to) } }

fn half(span: Span) -> Span { Span { ..span, to: span.from + span.size() / 2 } }

fn core(span: Span) -> Span {
  from = (span.from + span.to - thickness) / 2
  Span { from, to: from + thickness }
}

fn before(span: Span, length: Int) -> Span { Span { from: span.from - length, to: span.from } }

fn after(span: Span, length: Int) -> Span { Span { from: span.to, to: span.to + length } }
