// These tests run the real main on a simulated machine.
import server/scenarios { CommandResult, run_command }

fn with_tool(scene: fn()) { scenarios.run(main, autostart: false, scene) }

test "the land is read back" with scenarios {
  with_tool(() => {
    expect run_command("tall reeds, salt")
      == CommandResult { stdout: "24 m of tall reeds\n6 m of salt flat\n" }
  })
}

test "an unknown word is named, and the help lists the known ones" with scenarios {
  with_tool(() => {
    expect run_command("cactus") == CommandResult {
      exit_code: 2,
      stderr: "firewind: \"cactus\" isn't a word for land. --help lists the words\n",
    }

    expect run_command("--help").stdout.contains("wormwood")
  })
}
