// What a user relies on, tried on drawn cases without repeating the rule that should ensure it.
import server/scenarios { run_command }
import ../cases { Case }
import ../main { View, with_case }
import ../model
import ../model_budget

// This doesn't use the rule for the caution. It looks at how much each collection left unscanned.
test "a summary warns if any scan misses over a tenth of the most live data" (seed: u32)
    with scenarios {
  case = cases.draw(seed)
  if not model.fits(case) { return }
  live = model.live_by_step(case)
  cycles = case.settings.flat_map(knobs => model.play(case, knobs).cycles)
  missed = cycles.map(cycle => live[cycle.start_step] - cycle.live).max() else 0
  with_case(case, () => {
    if live.all(bytes => missed * 10 > bytes) {
      expect run_command(case.arguments()).stdout.contains("\nCaution  ")
    }
  })
}

// Returns the ceiling and the setting that a summary advises.
fn advised(report: Str, ceiling: Int) -> (Int, Text)? {
  for line in report.lines() {
    match line.words().list() {
      ["Choose", name] => return (ceiling, name)
      ["With", "--ceiling", bytes, _, _, "choose", name] =>
        return (bytes.to_int() else panic("it's in bytes"), name)
      else => {}
    }
  }

  none
}

test "a setting that a search names meets the budget when it's run alone" (seed: u32)
    with scenarios {
  set_time_limit(120s)
  case = model_budget.draw_search(seed)
  with_case(case, () => {
    if advised(run_command(case.arguments()).stdout, case.ceiling) is some((ceiling, name)) {
      alone = Case { ..case, ceiling, settings: [], searches: false }
      result = run_command("{alone.arguments()} --try {name}")
      expect result.exit_code == 0 and result.stdout.contains("  -\n\nChoose {name}\n")
    }
  })
}

// This asks the command itself, and knows nothing of what a search tries.
test "a search never gives up on a budget that a preset meets, here or at the memory limit" (
  seed: u32,
) with scenarios {
  set_time_limit(120s)
  case = model_budget.draw_search(seed)
  presets = Case { ..case, settings: [], searches: false }
  with_case(case, () => {
    if run_command(presets.arguments()).exit_code == 0 {
      expect run_command("{case.arguments()} --view {View.all[seed % 3].name}").exit_code == 0
    }

    if case.limits?.memory is some(ceiling)
        and ceiling < case.ceiling
        and run_command(Case { ..presets, ceiling }.arguments()).exit_code == 0 {
      report = run_command(case.arguments()).stdout
      expect advised(report, case.ceiling) is some((named, _)) and named <= case.ceiling
    }
  })
}
