// The feedback controller. It decides when a collection starts, and how much the program helps.
//
// A collection should end before the heap reaches the goal. It starts at the trigger, so the room
// between the two is its runway. After each collection, the trigger moves toward the place that
// would have left enough runway.
import ./setting { Setting }
import ./units { Micros, step_micros }

// Without a least goal, a nearly empty heap would be collected on every step.
const least_goal = 4 << 20

const million = 1_000_000
type Millionths = Int where 0 <= it <= million

pub type Pacer {
  pub readonly setting: Setting,
  pub readonly ceiling: Size,
  pub readonly goal: Size,
  pub readonly trigger: Size,
  pub readonly position: Millionths,  // where the trigger is, from the live data to the goal
}
  // A collection is always due before memory runs out.
  claim @trigger <= @goal <= @ceiling

pub fn Pacer.new(take setting: Setting, ceiling: Size) -> Pacer {
  claim result.ceiling == ceiling and result.setting == old setting

  goal = goal_for(0, setting.growth, ceiling)
  position = Millionths(setting.trigger * (million / 100))
  Pacer { setting, ceiling, goal, trigger: between(0, goal, position), position }
}

pub fn Pacer.is_collection_due(self, heap: Size, allocating: Size) -> Bool {
  heap + allocating > @trigger
}

// The goal is the one for this live data, and the trigger is at its position between the two.
pub spec fn Pacer.is_planned_for(self, live: Int) -> Bool {
  @goal == min(max(live + live * @setting.growth / 100, least_goal), @ceiling)
    and @trigger == live + (@goal - live) * @position / million
}

// Plans the next collection, from the live data that the last one found and the runway that it
// would have needed to finish without help.
pub fn Pacer.learn(edit self, live: Size, runway_needed: i128) {
  require live <= @ceiling and runway_needed >= 0
  claim @ceiling == old @ceiling and @setting == old @setting
  claim @is_planned_for(live)

  goal = goal_for(live, @setting.growth, @ceiling)
  error = ideal_position(goal - live, runway_needed, @setting.margin) - @position
  @position += error * @setting.gain / 100
  @plan(live)
}

// Sets the goal from the live data that the last collection found. The trigger keeps its position
// between the two.
pub fn Pacer.plan(edit self, live: Size) {
  require live <= @ceiling
  claim @ceiling == old @ceiling and @setting == old @setting
  claim @position == old @position and @is_planned_for(live)

  goal = goal_for(live, @setting.growth, @ceiling)
  @trigger = between(live, goal, @position)
  @goal = goal
}

// How far a collection has got. The times are for the collector scanning alone.
pub data Progress {
  scan_time: Micros,
  scan_left: Micros,
  runway: Size,
  runway_left: Size,  // after this step's allocation
}

// Returns how much of the scan may be left after this step. None of it is due in the first quarter
// of the runway, and then it falls due evenly. Going by the runway that's used, and not by the rate
// of the moment, lets the collector's lead absorb a noisy trace's spikes.
fn Progress.scan_allowance(self, allocating: Size) -> Micros {
  if @runway_left < allocating { return 0 }  // One more step like this would pass the goal.
  paced = @runway - @runway / 4
  if @runway_left >= paced { return @scan_time }
  @scan_time.mul_div(@runway_left, paced, :floor) else panic("a part of the scan fits")
}

// Returns how long the program has to scan in this step, to keep the collection on schedule.
pub inline fn Pacer.assist_time(self, progress: Progress, allocating: Size) -> Micros {
  // The program gives no more of its time than the setting allows.
  claim result >= 0 and result * 100 <= @setting.assist * (result + step_micros)

  // It never helps with more of the scan than the collector would leave, but for rounding.
  claim if result > 0 and progress.scan_time >= 0 {
    2 * result <= progress.scan_left - step_micros + 1
  }

  if allocating == 0 { return 0 }
  shortfall = progress.scan_left - step_micros - progress.scan_allowance(allocating)
  if shortfall <= 0 { return 0 }

  wanted = (shortfall + 1) / 2  // The collector goes on scanning while the program helps.
  if @setting.assist == 100 { return wanted }
  min(wanted, step_micros * @setting.assist / (100 - @setting.assist))
}

fn goal_for(live: Size, growth: Size, ceiling: Size) -> Size {
  grown = live + i128(live) * growth / 100
  Size(min(max(grown, least_goal), ceiling))
}

// Returns the latest trigger that leaves this runway and its margin, or 0 if none does.
fn ideal_position(headroom: Size, runway: i128, margin: Size) -> Millionths {
  if runway >= headroom { return 0 }
  spare = headroom - runway * (100 + margin) / 100
  if spare <= 0 { 0 } else { Millionths(spare * million / headroom) }
}

fn between(low: Size, high: Size, position: Millionths) -> Size {
  require low <= high
  claim low <= result <= high

  Size(low + i128(high - low) * position / million)
}
