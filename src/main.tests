// These tests run the real main on a simulated machine.
import server/scenarios { run_command }

fn with_tool(scene: fn()) { scenarios.run(main, autostart: false, scene) }

fn output_of(arguments: Str) -> Text {
  result = run_command(arguments)
  expect result.exit_code == 0 and result.stderr == ""
  result.stdout
}

test "a plain run shows each deal moving between regions, and repeats for a seed" with scenarios {
  with_tool(() => {
    output = output_of("")
    expect output.starts_with("Deal 1, first led by asia-1\n")
    expect output.contains("Deal 2, first led by asia-2\n")
    expect output.contains("* takes over") and output.contains("* gives way")
    expect output_of("--seed 1") == output and output_of("--seed 2") != output
    expect output.ends_with("\n\n" + output_of("--summary"))
  })
}

test "a margin that's above the window keeps each deal where it started" with scenarios {
  with_tool(() => {
    expect output_of("--summary --window 4 --margin 5").contains("Takeovers: 0 tried")
  })
}

test "a region that's unreachable all day blocks every takeover" with scenarios {
  with_tool(() => {
    output = output_of("--deals 1 --edits 4 --rushes 0 --outage americas 0h 25h")
    expect output.contains("Takeovers: 0 tried")
    expect output.contains("no majority answers in americas")
    expect output.contains("not committed: americas")
  })
}

test "a day with no edits has an empty summary" with scenarios {
  with_tool(() => {
    expect output_of("--summary --edits 0 --rushes 0").contains("Median time to win the vote: -\n")
  })
}

test "wrong options are refused with a reason" with scenarios {
  with_tool(() => {
    for (arguments, reason) in [
      ("--nodes 0", "--nodes"),
      ("--margin 0", "--margin"),
      ("--loss 101", "--loss"),
      ("--outage mars 1h 2h", "must be asia, europe or americas"),
      ("--outage asia 2h 2h", "an outage has to end after it starts"),
      ("--outage asia-4 1h 2h", "an outage names a node that isn't there"),
    ] {
      result = run_command(arguments)
      expect result.exit_code == 2 and result.stdout == "" and result.stderr.contains(reason)
    }
  })
}
