// What each view should print, worked out from the slow model.
import ./cases { Case }
import ./model

pub fn steps(case: Case) -> Text {
  var text = "setting,step,clock_us,allocated,live,unreclaimed,freed,heap,trigger,goal,collecting,"
    + "paused_us,assisted_us,stalled_us\n"
  for knobs in case.settings {
    for at, step in model.play(case, knobs).steps {
      text += "\"{knobs.name()}\",{at},{step.clock},{step.allocated},{step.live},{step.unreclaimed},"
        + "{step.freed},{step.heap},{step.trigger},{step.goal},{if step.is_collecting { 1 } else { 0 }},"
        + "{step.paused},{step.assisted},{step.stalled}\n"
    }
  }

  text
}
