// The state of the game, and all the ways to change it.
import ./rules/chase
import ./rules/sight { Spot }
import ./rules/village { Village }

// The rainbow starts where only Gran can see it, which makes a good first story.
const first_end = Spot { x: 722, y: 210 }

pub var end = first_end

pub live village = Village()
pub live watchers = chase.seekers(@village, @end)

// The rainbow's end stays on the meadow, wherever it's pulled.
pub fn park(x: Int, y: Int) { @end = Spot { x: x.clamp(20, 980), y: y.clamp(150, 645) } }
