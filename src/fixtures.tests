// Inputs that several modules' tests share.
import ./lifetimes
import ./workload { Workload }

pub const lifetimes_csv = """
  kind,percent,lifetime
  cache,100,forever
  scratch,100,1ms
  request,90,5ms
  request,10,50ms
  """

// Reads a trace, given without its header, whose kinds are those above.
pub fn trace(rows: Str) -> Workload {
  workload.read("duration,bytes,kind\n{rows}", lifetimes.read(lifetimes_csv))
}
