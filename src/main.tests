// These tests run the real main on a simulated machine.
import server/scenarios { run_command }

fn with_tool(scene: fn()) { scenarios.run(main, autostart: false, scene) }

test "a morning runs from the opening to Wednesday" with scenarios {
  with_tool(() => {
    run = run_command("98", input: "north\nwait for the eclipse\nwait\n")
    expect run.exit_code == 0 and run.stderr == ""
    expect run.stdout.starts_with("A BRIEF NIGHT FOR HENS\nFarmyard 98\n")
    expect run.stdout.contains("9:05. You walk north") and run.stdout.contains("You have lost.")
    expect run.stdout.contains("It is Wednesday") and run.stdout.ends_with("\n")
  })
}

test "README's example wins farmyard 1" with scenarios {
  set_time_limit(120s)
  commands = """
    go to the dairy
    take the ladder
    go to the barn
    persuade the astronomer to stand in the orchard
    wait until 11:15
    raise the ladder
    go to the yard
    lay a trail of corn to the barn
    """
  new_order: List<Text> = [
    "  1. Maureen   the weathervane, 30 feet",
    "  2. Philippa  the tractor's cab, 7 feet",
    "  3. Augusta   Dr Pell's hat, 6 feet",
    "  4. Denise    the scarecrow, 5 feet",
    "  5. Prudence  the milk churn, 3 feet",
  ]
  with_tool(() => {
    run = run_command("1", input: commands)
    expect run.exit_code == 0 and run.stdout.contains(new_order.join("\n"))
    expect run.stdout.contains("You have won.")
  })
}

test "nothing is read after quit" with scenarios {
  with_tool(() => {
    expect run_command("98", input: "quit\nnorth\n") == run_command("98", input: "")
  })
}

test "EXIT ends the game as QUIT does" with scenarios {
  set_time_limit(120s)
  with_tool(() => {
    expect run_command("1", input: "EXIT\nnorth\n") == run_command("1", input: "QUIT\nnorth\n")
  })
}

test "a seed has to be a number" with scenarios {
  with_tool(() => {
    expect run_command("goat").exit_code == 2
    expect run_command("--help").stdout.contains("SEED")
  })
}
