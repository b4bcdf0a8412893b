// These tests run the real main on a simulated machine.
import server/scenarios { CommandResult, run_command }

fn with_tool(scene: fn()) { scenarios.run(main, autostart: false, scene) }

test "the head start can decide the race" with scenarios {
  with_tool(() => {
    expect run_command("3 m of dry sedge --head-start 0s").stdout.contains("The fire wins")
    expect run_command("3 m of dry sedge --head-start 0.5s").stdout.contains("The wind wins")
    expect run_command("sedge --head-start={each("-1s", "8h", "soon")}").exit_code == 2
  })
}

test "an unknown word is named, and the help lists the known ones" with scenarios {
  with_tool(() => {
    expect run_command("cactus") == CommandResult {
      exit_code: 2,
      stderr: "firewind: \"cactus\" isn't a word for land. --help lists the words\n",
    }

    expect run_command("--help").stdout.contains("wormwood")
  })
}
