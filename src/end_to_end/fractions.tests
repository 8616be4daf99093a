// Percents with exponents, and sizes and shares that aren't whole bytes.
import server/scenarios { run_command, write_file }
import ../main { expect_report, with_tool }

test "a kind's percent may have an exponent" with scenarios {
  expected = """
    default: growth=100,trigger=70,gain=50,margin=20,assist=50

    No collection was needed.

    Time   0 lost: 0 paused, 0 assisting, 0 stalled
    Bytes  2,000,000 allocated = 75,000 live + 1,925,000 unreclaimed + 0 freed

    """
  expect_report(
    "1s,1000000,a\n1s,1000000,b\n",
    "a,2.5e0,forever\na,9.750000e+01,20ms\nb,1e2,50ms\n",
    "--scan 1MiB --ceiling 16MiB --try default --view collections",
    expected,
  )
}

test "a size's fraction of a byte is dropped, in the trace and in options" with scenarios {
  expected = """
    default: growth=100,trigger=70,gain=50,margin=20,assist=50

      Start  Live  Heap  Goal  Runway  Needed  Assisted  Stalled  Freed  Timing
    3.999 s   2 B   2 B   3 B     1 B     1 B         0        0    0 B  on time

    Time   100 us lost: 100 us paused, 0 assisting, 0 stalled
    Bytes  3 allocated = 3 live + 0 unreclaimed + 0 freed

    """
  expect_report(
    "1s,0.0009KiB,\n1s,1.5B,a\n1s,0.5B,a\n1s,2.999B,a\n",
    "a,100,forever\n",
    "--scan 1MiB --ceiling 3.9B --try default --burst 1000.5B --view collections",
    expected,
  )
}

test "a size that drops to 0 is treated like 0" with scenarios {
  option = each(
    "--scan 1 --ceiling ",
    "--ceiling 1000 --scan ",
    "--scan 1 --ceiling 1000 --burst ",
    "--scan 1 --ceiling 1000 --budget memory=",
  )
  with_tool(() => {
    expect run_command("trace lifetimes {option}{each("0.5B", "0.0009KiB")}")
      == run_command("trace lifetimes {option}0")
  })
}

test "a leak of less than a byte in each row still adds up" with scenarios {
  with_tool(() => {
    write_file("lifetimes", "kind,percent,lifetime\na,99,1ms\na,1,forever\n")
    write_file("trace", "duration,bytes,kind\n" + "1ms,48,a\n".repeat(1000))
    result = run_command("trace lifetimes --scan 1MB --ceiling 300")

    // The first 999 rows leak 479.52 bytes, and all of the last one is live.
    expect result.exit_code == 1 and result.stdout.contains("It peaks at 528 bytes")
  })
}

test "a row of less than a byte a step is still allocated evenly" with scenarios {
  with_tool(() => {
    write_file("lifetimes", "kind,percent,lifetime\nslow,100,500ms\nbig,100,1s\n")

    // At half a byte a step, 250 bytes are live at a time.
    write_file("trace", "duration,bytes,kind\n2s,1000,slow\n")
    fitting = run_command("trace lifetimes --scan 1MB --ceiling 300")
    expect fitting.exit_code == 0 and fitting.stdout.contains("at most 250 B live")

    // They're there before the big object has gone.
    write_file("trace", "duration,bytes,kind\n1ms,800,big\n2s,1000,slow\n")
    hopeless = run_command("trace lifetimes --scan 1MB --ceiling 1000")
    expect hopeless.exit_code == 1 and hopeless.stdout.contains("It peaks at 1,050 bytes")
  })
}
