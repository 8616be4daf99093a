// Bad files and options, and what the command says about them.
import server/scenarios { run_command, write_file }
import ../lifetimes
import ../main { refused_with, small, with_tool }
import ../workload

test "bad input is refused, with its place" with scenarios {
  with_tool(() => {
    expect run_command("x lifetimes --scan 1 --ceiling 1")
      == refused_with("x: no such file or folder")
    expect run_command("lifetimes trace --scan 1 --ceiling 1")
      == refused_with("trace: line 2: percent: there's no column with this name")
    expect run_command("{small} --try gain=101")
      == refused_with("--try gain=101: gain can't be over 100")

    write_file("trace", "duration,bytes,kind\n1s,1,other\n")
    expect run_command(small)
      == refused_with(`trace: line 2: kind: no lifetimes are given for "other"`)
  })
}

// Just past the limit that a message names, a time is refused, and up to it, it's read.
test "each time in the files may be as long as its refusal says" with scenarios {
  hours = 292 * 8766
  too_long = "{each(hours + 8766, hours * 1000, Int.max_value())}h"
  with_tool(() => {
    (duration, lifetime) = each((too_long, "1s"), ("1s", too_long))
    write_file("trace", "duration,bytes,kind\n{duration},1,a\n")
    write_file("lifetimes", "kind,percent,lifetime\na,100,{lifetime}\n")
    result = run_command(small)
    expect result.exit_code == 2 and result.stderr.contains(" 292 years")
  })

  mixes = lifetimes.read("kind,percent,lifetime\na,100,{hours}h\n")
  expect workload.read("duration,bytes,kind\n{hours}h,1,a\n", mixes).steps == hours * 3_600_000
}

test "a machine that can't run anything is refused" with scenarios {
  with_tool(() => {
    expect run_command("trace lifetimes --scan 0 --ceiling 1")
      == refused_with("--scan: must be at least one byte (see --help)")
    expect run_command("trace lifetimes --scan 1 --ceiling 0")
      == refused_with("--ceiling: must be at least one byte (see --help)")
    expect run_command("trace lifetimes --scan 1 --ceiling 1 --pause=-1s") == refused_with(
      "--pause has to be a length of time, such as 250ms, 30s or 1h30m (see --help)"
    )
  })
}

test "a bad budget or window is refused, and so is a window or a search with no budget"
    with scenarios {
  bad_window = refused_with("--window: must be whole milliseconds from 1ms to 60s (see --help)")
  with_tool(() => {
    expect run_command("{small} --budget=")
      == refused_with("--budget: expected LIMIT=VALUE, as in lost=2%,delay=40ms")
    expect run_command("{small} --budget lost=1 --budget lost=1")
      == refused_with("--budget: lost is given twice")
    expect run_command("{small} --window 100ms")
      == refused_with("--window needs --budget (see --help)")
    expect run_command("{small} --search") == refused_with("--search needs --budget (see --help)")
    for window in ["0", "999us", "1.5ms", "60001ms"] {
      expect run_command("{small} --budget lost=1 --window {window}") == bad_window
    }

    for window in ["-1ms", "100", "1.0000001ms"] {
      expect run_command("{small} --budget lost=1 --window={window}") == refused_with(
        "--window has to be a length of time, such as 250ms, 30s or 1h30m (see --help)"
      )
    }
  })
}

test "a timer is refused unless it's whole milliseconds, and at least one" with scenarios {
  with_tool(() => {
    for period in ["0", "0s", "999us", "1500us", "1.5ms"] {
      expect run_command("{small} --every {period}")
        == refused_with("--every: must be whole milliseconds, and at least 1ms (see --help)")
    }

    for period in ["", "-1ms", "100", "1.0000001ms", "forever"] {
      expect run_command("{small} --every={period}") == refused_with(
        "--every has to be a length of time, such as 250ms, 30s or 1h30m (see --help)"
      )
    }
  })
}

test "a kind whose percents don't add up to 100 is refused, with their sum" with scenarios {
  with_tool(() => {
    write_file("trace", "duration,bytes,kind\n1s,1MiB,temp\n")
    write_file("lifetimes", "kind,percent,lifetime\ntemp,60,2ms\ntemp,39.5,1s\n")
    expect run_command("trace lifetimes --scan 500MiB --ceiling 24MiB")
      == refused_with(`lifetimes: the percents of "temp" add up to 99.5, and not 100`)
  })
}

test "a limit is refused if another --budget has it too, among others" with scenarios {
  with_tool(() => {
    expect run_command("{small} --budget lost=2 --budget delay=5ms,lost=2")
      == refused_with("--budget: lost is given twice")
  })
}
