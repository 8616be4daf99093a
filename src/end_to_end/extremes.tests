// Sizes, speeds and limits from the smallest to the largest.
import server/scenarios { run_command, write_file }
import ../main { View, with_tool }
import ../setting { Setting }

// Sizes of every magnitude, up to the largest that is accepted.
type Power = Int where 0 <= it <= 56

test "each view prints for extreme sizes, speeds and settings" (
  kept: Power,
  scan: Power,
  ceiling: Power,
  pause_hours: u16,
  knobs: Setting,
  view: View,
  has_timer: Bool,
) with scenarios {
  // Half of the bytes stay, and a quarter come on each of two steps and die at once.
  half = (1 << kept) / 2
  quarter = half / 2
  command = "trace lifetimes --scan {1 << scan} --ceiling {1 << ceiling} --pause {pause_hours}h "
    + "--try {knobs.knobs()} --try default --view {view.name}"
    + if has_timer { " --every 1ms" } else { "" }
  with_tool(() => {
    write_file("trace", "duration,bytes,kind\n1ms,{half},cache\n2ms,{quarter * 2},scratch\n")
    result = run_command(command)
    is_hopeless = half + quarter > 1 << ceiling
    expect result.stderr == "" and result.exit_code == if is_hopeless { 1 } else { 0 }
    expect result.stdout.contains("No tuning can help") == is_hopeless
  })
}

test "a search ends, and says what it found, for extreme sizes, speeds and limits" (
  kept: Power,
  scan: Power,
  pause_hours: u16,
  limit: Power,
  has_timer: Bool,
) with scenarios {
  half = (1 << kept) / 2
  most = 1 << limit
  percent = "{most / 10_000}.{(most % 10_000).zero_pad(4)}"
  command = "trace lifetimes --scan {1 << scan} --ceiling {max(half + half / 2, 1)} --pause {pause_hours}h "
    + "--budget memory={most},lost={percent},delay={most}us,scanning={percent} --search"
    + if has_timer { " --every 1ms" } else { "" }
  with_tool(() => {
    write_file("trace", "duration,bytes,kind\n1ms,{half},cache\n2ms,{half / 2 * 2},scratch\n")
    result = run_command(command)
    is_unmet = result.stdout.contains("\nNo setting tried meets the budget.\n")
    expect result.stderr == "" and result.exit_code == if is_unmet { 4 } else { 0 }
    expect result.stdout.contains("\nChoose ") != is_unmet
  })
}
