// Tackle is some straps and braces, named by where they're fixed. How they lie depends on the load.
import ./braces { Brace, Longest, Strut }
import ./load { Load }
import ./straps { Run, Strap }

pub data Tackle { straps: List<Strap> = [], braces: List<Brace> = [] }

pub fn Tackle.plus(self, more: Tackle) -> Tackle {
  Tackle { straps: @straps + more.straps, braces: @braces + more.braces }
}

// The straps that aren't fouled.
pub fn Tackle.runs(self, load: Load) -> List<Run> { straps.runs(load, @straps) }

// The braces that aren't idle.
pub fn Tackle.struts(self, load: Load, longest: Longest) -> List<Strut> {
  braces.struts(load, @runs(load), @braces, longest)
}
