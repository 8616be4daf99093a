// Compares all that the command prints for a drawn case with what the slow model gives.
import server/scenarios { CommandResult, run_command }
import ../cases { Case }
import ../main { View, with_case }
import ../model
import ../model_budget
import ../model_views

// Runs the command on a drawn case, and compares all that it prints.
fn expect_view(case: Case, view: View, wanted: CommandResult) {
  with_case(case, () => {
    expect run_command("{case.arguments()} --view {view.name}") == wanted
  })
}

test "every step matches the slow model" (seed: u32) with scenarios {
  case = cases.draw(seed)
  if model.fits(case) {
    expect_view(case, :steps, CommandResult { stdout: model_views.steps(case) })
  }
}

test "the list of collections, and each recovery, match the slow model" (seed: u32) with scenarios {
  case = cases.draw(seed)
  if model.fits(case) {
    expect_view(case, :collections, CommandResult { stdout: model_views.collections(case) })
  }
}

test "the verdict, scores, winners and chart match the slow model" (seed: u32) with scenarios {
  case = cases.draw(seed)
  stdout = model_views.summary(case)
  if model.fits(case) {
    expect_view(case, :summary, CommandResult { stdout })
  } else {
    expect_view(case, View.all[seed % 3], CommandResult { exit_code: 1, stdout })
  }
}

test "each setting's misses, and the choice, match the slow model" (seed: u32) with scenarios {
  case = model_budget.draw(seed)
  wanted = CommandResult {
    exit_code: model_views.exit_code(case),
    stdout: model_views.summary(case),
  }

  expect_view(case, :summary, wanted)
}

test "a budget changes no step or collection" (seed: u32) with scenarios {
  case = model_budget.draw(seed)
  if model.fits(case) {
    exit_code = model_views.exit_code(case)
    expect_view(case, :steps, CommandResult { exit_code, stdout: model_views.steps(case) })
    expect_view(case, :collections, CommandResult {
      exit_code,
      stdout: model_views.collections(case),
    })
  }
}

test "each view of a search matches the slow model" (seed: u32) with scenarios {
  set_time_limit(120s)
  case = model_budget.draw_search(seed)
  shown = model_budget.shown(case)
  exit_code = model_views.exit_code(shown)
  expect_view(case, :summary, CommandResult { exit_code, stdout: model_views.summary(shown) })
  if model.fits(case) {
    expect_view(case, :steps, CommandResult { exit_code, stdout: model_views.steps(shown) })
    expect_view(case, :collections, CommandResult {
      exit_code,
      stdout: model_views.collections(shown),
    })
  }
}
