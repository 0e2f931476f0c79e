// The four ways in which a case can roll, as they lie in the truck.

// `side` is what the side of a case that faces that way is called.
pub table Way | label: Str | side: Str {
  nose        | "forward"  | "front"
  door        | "back"     | "back"
  left        | "left"     | "left side"
  right       | "right"    | "right side"
}

pub table opposite(way: Way) -> Way {
  :nose  => :door
  :door  => :nose
  :left  => :right
  :right => :left
}
