// Takes away the straps and braces that a load can do without, for `strapping`.
import ./block { Block }
import ./braces { Brace, Longest, Strut }
import ./load { Load }
import ./piece { Piece }
import ./securing
import ./straps { Run, Strap }
import ./tackle { Tackle }
import ./truck { Truck }
import ./ways { Way }

// The `wanted` pieces have to stay secured, and what's `kept` is never taken away. `lines` has how
// each strap lies, since that's the same in every trial and is slow to find.
pub type Goal {
  load: Load,
  longest: Longest,
  kept: Tackle,
  lines: Map<Strap, Run>,
  wanted: List<Piece>,
  has_outsiders: Bool,
}
  claim every piece in @wanted { @load.pieces.has(piece) }

// The goal is to secure all that `most` would, which has every strap that may be tried or kept.
pub fn Goal.of(load: Load, longest: Longest, kept: Tackle, most: Tackle) -> Goal {
  runs = most.runs(load)
  struts = braces.struts(load, runs, most.braces, longest)
  wanted = securing.secured(load, runs, struts)

  // Without a strap in its way, a brace may reach a case that nothing else stops. Such an outsider
  // isn't wanted, but it can help to hold those that are.
  has_outsiders = wanted.size < load.pieces.size and {
    reaching = braces.struts(load, [], most.braces, longest)
    securing.secured(load, runs, struts + reaching).size > wanted.size
  }

  Goal { load, longest, kept, lines: Map.of(runs, run => (run.strap, run)), wanted, has_outsiders }
}

fn Goal.runs(self, used: [Strap]) -> List<Run> { used.filter_map(strap => @lines.get(strap)) }

fn Goal.struts(self, runs: [Run], braced: [Brace]) -> List<Strut> {
  braces.struts(@load, runs, braced, @longest)
}

pub fn Goal.struts_with(self, extra: Tackle) -> List<Strut> {
  all = @kept.plus(extra)
  @struts(@runs(all.straps), all.braces)
}

pub fn Goal.is_met_with(self, extra: Tackle) -> Bool {
  all = @kept.plus(extra)
  runs = @runs(all.straps)
  struts = @struts(runs, all.braces)
  if securing.still_held(@load, runs, struts, @wanted).size == @wanted.size { return true }
  if not @has_outsiders { return false }
  secured = securing.secured(@load, runs, struts)
  @wanted.all(piece => secured.has(piece))
}

// Taking a strap away can turn a brace on to something else, and leave another with nothing to do.
// So this goes round until there's nothing to spare.
pub fn Goal.thinned(self, extra: Tackle) -> Tackle {
  var left = copy extra
  loop {
    needed = @needed_straps(left)
    if needed.size == left.straps.size { return left }
    left = Tackle { straps: needed, braces: @needed_braces(Tackle { ..left, straps: needed }) }
  }
}

// The straight and the high ones are tried first, which leaves straps that pull tight and are easy
// to reach.
fn Goal.needed_straps(self, extra: Tackle) -> List<Strap> {
  var left = copy extra
  runs = @runs(extra.straps)
  for run in runs.sorted_by(it => (it.anchor < it.seam, -it.strap.rail.height, it.anchor)) {
    others = Tackle { ..left, straps: left.straps.filter(it => it != run.strap) }
    if @is_met_with(others) { left = others }
  }

  left.straps
}

// A brace between two cases is tried last, since it may do the work of two others.
pub fn Goal.needed_braces(self, extra: Tackle) -> List<Brace> {
  runs = @runs(@kept.straps + extra.straps)
  tried = @struts(runs, extra.braces)
  var struts = @struts(runs, @kept.braces) + tried
  secured = securing.secured(@load, runs, struts)
  var plays = Way.all.map(way => securing.plays(@load.truck, runs, struts, secured, way))
  var needed = List<Brace>()
  for strut in tried.sorted_by(it => (it.end is :case(_), -it.length)) {
    others = struts.filter(it => it != strut)
    var after = copy plays
    is_spare = stopped_by(strut).all(((block, way)) => {
      stays_held(@load.truck, runs, others, edit after[Int(way)], block, way)
    })

    if is_spare { (struts, plays) = (others, after) } else { needed.push(strut.brace()) }
  }

  needed
}

fn stopped_by(strut: Strut) -> List<(Block, Way)> {
  :case(other) = strut.end else return [(strut.piece.block, strut.side)]
  [(strut.piece.block, strut.side), (other.block, ways.opposite(strut.side))]
}

// Measures the block's play again, now that it has lost something that stopped it, and then that of
// those that lean on it. That's far quicker than measuring the whole load for each brace.
fn stays_held(
  truck: Truck,
  runs: [Run],
  struts: [Strut],
  edit plays: Map<Block, Int>,
  block: Block,
  way: Way,
) -> Bool {
  // A block that has no play was loose already.
  before = plays.get(block) else return true
  play = securing.least_play(truck, runs, struts, plays, block, way) else return false
  if play == before { return true }
  if play > securing.most_play { return false }

  plays[block] = play
  var leaning = plays.keys().filter(other => securing.case_stops(block, other, way))
  for strut in struts {
    if strut.holds(block, ways.opposite(way)) is some(:case(other)) { leaning.push(other.block) }
  }

  leaning.all(other => stays_held(truck, runs, struts, edit plays, other, way))
}
