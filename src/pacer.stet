// The feedback controller. It decides when a collection starts, and how much the program helps.
//
// A collection should end before the heap reaches the goal. It starts at the trigger, so the room
// between the two is its runway. After each collection, the trigger moves toward the place that
// would have left enough runway.
import ./setting { Setting }
import ./units { Micros, step_micros }

// Without a least goal, a nearly empty heap would be collected on every step.
const least_goal = 4 << 20

const million = 1_000_000
type Millionths = Int where 0 <= it <= million

pub type Pacer {
  pub readonly setting: Setting,
  pub readonly ceiling: Size,
  pub readonly goal: Size,
  pub readonly trigger: Size,
  position: Millionths,  // where the trigger is, from the live data to the goal
}
  // A collection is always due before memory runs out.
  claim @trigger <= @goal <= @ceiling

pub fn Pacer.new(take setting: Setting, ceiling: Size) -> Pacer {
  claim result.ceiling == ceiling and result.setting == old setting

  goal = goal_for(0, setting.growth, ceiling)
  position = Millionths(setting.trigger * (million / 100))
  Pacer { setting, ceiling, goal, trigger: between(0, goal, position), position }
}

pub fn Pacer.is_collection_due(self, heap: Size, allocating: Size) -> Bool {
  heap + allocating > @trigger
}

// Plans the next collection, from the live data that the last one found and the runway that it
// would have needed to finish without help.
pub fn Pacer.learn(edit self, live: Size, runway_needed: i128) {
  require live <= @ceiling and runway_needed >= 0
  claim @ceiling == old @ceiling and @setting == old @setting

  goal = goal_for(live, @setting.growth, @ceiling)
  error = ideal_position(goal - live, runway_needed, @setting.margin) - @position
  @position += error * @setting.gain / 100
  @trigger = between(live, goal, @position)
  @goal = goal
}

// Returns how long the program has to scan in this step, for the collection to end within the goal
// if allocation goes on at this rate. `scan_left` is how long the collector would take alone.
pub fn Pacer.assist_time(self, scan_left: Micros, heap: Size, allocating: Size) -> Micros {
  // The program gives no more of its time than the setting allows.
  claim result >= 0 and result * 100 <= @setting.assist * (result + step_micros)

  if allocating == 0 { return 0 }
  steps_left = max((@goal - heap) / allocating, 1)
  shortfall = (scan_left + steps_left - 1) / steps_left - step_micros
  if shortfall <= 0 { return 0 }

  wanted = (shortfall + 1) / 2  // The collector goes on scanning while the program helps.
  if @setting.assist == 100 { return wanted }
  min(wanted, step_micros * @setting.assist / (100 - @setting.assist))
}

fn goal_for(live: Size, growth: Size, ceiling: Size) -> Size {
  grown = live + i128(live) * growth / 100
  Size(min(max(grown, least_goal), ceiling))
}

// Returns the latest trigger that leaves this runway and its margin, or 0 if none does.
fn ideal_position(headroom: Size, runway: i128, margin: Size) -> Millionths {
  if runway >= headroom { return 0 }
  spare = headroom - runway * (100 + margin) / 100
  if spare <= 0 { 0 } else { Millionths(spare * million / headroom) }
}

fn between(low: Size, high: Size, position: Millionths) -> Size {
  require low <= high
  claim low <= result <= high

  Size(low + i128(high - low) * position / million)
}
