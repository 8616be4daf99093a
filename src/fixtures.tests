// Inputs and helpers that several modules' tests share.
import ./budget { BadBudget }
import ./bursts { Burst }
import ./cases { Case }
import ./comparison { Scenario }
import ./input_file { BadInput }
import ./lifetimes
import ./model
import ./population { StepCount }
import ./runtime { Machine }
import ./setting { BadSetting }
import ./workload { Workload }

pub const lifetimes_csv = """
  kind,percent,lifetime
  cache,100,forever
  scratch,100,1ms
  request,90,5ms
  request,10,50ms
  """

// Reads a trace, given without its header, whose kinds are those above.
pub fn trace(rows: Str) -> Workload {
  workload.read("duration,bytes,kind\n{rows}", lifetimes.read(lifetimes_csv))
}

pub fn scenario_of(case: Case) -> Scenario {
  Scenario {
    workload: workload.read(case.trace_csv(), lifetimes.read(case.lifetimes_csv())),
    machine: Machine {
      scan_speed: case.scan_speed,
      ceiling: case.ceiling,
      pause_micros: case.pause,
      timer: case.timer.map(period => StepCount(period)),
    },
    bursts: model.bursts(case).map(((start, end)) => Burst { start, end }),
  }
}

// Returns the message with which a reader refuses its input.
pub fn mistake<T>(read: fn() -> T fails BadInput | BadSetting | BadBudget) -> Text {
  _ = read() catch failure {
    return match failure {
      BadInput(e) => e.message
      BadSetting(e) => e.message
      BadBudget(e) => e.message
    }
  }

  panic("the input was accepted")
}
