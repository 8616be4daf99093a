// What --help has to mention.
import server/scenarios { run_command }
import ../budget
import ../main { with_tool }
import ../setting

test "the help names every preset" with scenarios {
  with_tool(() => {
    help = run_command("--help").stdout
    expect setting.presets.all(preset => help.contains(" {preset.name}"))
  })
}

test "the help names every limit, and describes the options for a budget" with scenarios {
  with_tool(() => {
    help = run_command("--help").stdout
    expect budget.Limit.all.all(limit => help.contains(" {limit.name}="))
    expect help.contains("the memory limit")
    for (option, word) in [
      ("--budget", "afford"),
      ("--window", "100ms"),
      ("--search", "120"),
      ("--search", "presets"),
    ] {
      expect help.lines().any(line => line.starts_with("  {option} ") and line.contains(word))
    }
  })
}

test "the help describes the timer" with scenarios {
  with_tool(() => {
    lines = run_command("--help").stdout.lines()
    expect lines.any(line => line.starts_with("  --every TIME ") and line.contains("each multiple"))
  })
}
