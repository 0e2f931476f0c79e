// A brace is a pad, a block or a short bar that fills the gap on one side of a case.
import ./securing { Way }

// The side is a way in the truck, so it's the same however the case is turned or tipped.
pub data Brace { case_id: Int, side: Way }

pub type Longest = Int where 10 <= it <= 120, "must be 10 to 120 cm"
