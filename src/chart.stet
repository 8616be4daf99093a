// A timeline of the trace, as strips of characters. Each column shows the worst of its steps, so
// that a short stall or spike is never averaged away.
import unicode
import ./population { StepCount }
import ./simulation { Run, Simulation }
import ./units { position_text, size_text }

const most_columns = 64
const bars: List<Text> = ["▁", "▂", "▃", "▄", "▅", "▆", "▇", "█"]

// From the best to the worst.
table Activity | mark: Str {
  idle         | " "
  collecting   | "."
  assisting    | "+"
  stalled      | "!"
}

fn activity_of(run: Run) -> Activity {
  if run.tick.lost.stalled > 0 { return :stalled }
  if run.tick.lost.assisted > 0 { return :assisting }
  if run.runtime.is_collecting() or not run.tick.finished.is_empty() { :collecting } else { :idle }
}

data RunCell { heap: Size = 0, activity: Activity = :idle }
data Column { born: Size = 0, live: Size = 0, runs: List<RunCell> }

pub type Chart { steps: StepCount, columns: List<Column> }

pub fn Chart.new(steps: StepCount, run_count: Size) -> Chart {
  blank = Column { runs: List.filled(run_count, RunCell {}) }
  Chart { steps, columns: List.filled(min(steps, most_columns), blank) }
}

// Takes in the step that has just been played.
pub fn Chart.record(edit self, now: Simulation) {
  at = (now.population.now - 1) * @columns.size / @steps
  edit column = @columns[at]
  column.born = max(column.born, now.born)
  column.live = max(column.live, now.population.live)
  if now.first_excess is not none { return }

  for index, edit cell in column.runs {
    run = now.runs[index]
    activity = activity_of(run)
    cell.heap = max(cell.heap, run.tick.heap)
    if Int(activity) > Int(cell.activity) { cell.activity = activity }
  }
}

// What a full bar stands for. No step may have had more.
pub data Scale { born: Size, memory: Size }

// Draws the program's strips, and two for each run that is named.
pub fn Chart.draw(self, scale: Scale, run_names: [Text]) -> Text {
  var rows: List<List<Text>> = [
    ["", @axis()],
    ["allocation", @strip(column => bar(column.born, scale.born))],
    ["live data", @strip(column => bar(column.live, scale.memory))],
  ]

  for index, name in run_names {
    rows.push([name, @strip(column => bar(column.runs[index].heap, scale.memory))])
    rows.push(["", @strip(column => column.runs[index].activity.mark)])
  }

  var legend = "A full bar is {size_text(scale.memory)}, or an allocation rate of "
    + "{size_text(i128(scale.born) * 1000)}/s.\n"
  if not run_names.is_empty() {
    legend += "Under each heap:  . collecting   + the program assists   ! the program is stalled\n"
  }

  unicode.format_table(rows, []) + "\n" + legend
}

fn Chart.strip(self, draw: fn(Column) -> Text) -> Text { @columns.map(draw).join("").trim_end() }

fn Chart.axis(self) -> Text {
  "0 " + position_text(@steps).pad_start(max(@columns.size - 2, 0))
}

// Rounds up, so that only zero is blank.
fn bar(amount: Size, top: Size) -> Text {
  require amount <= top

  if amount == 0 { " " } else { bars[(amount * bars.size).ceil_div(top) - 1] }
}
