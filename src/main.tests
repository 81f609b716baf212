// These tests run the real main on a simulated machine.
import server/scenarios { CommandResult, run_command, write_file }

const bike = """
  1. A bike.
  2. The bike of claim 1, further comprising a bell.
  3. The bike of claim 1 or 2, further comprising a lamp and
     the bell.
  """

fn with_tool(scene: fn()) {
  scenarios.run(main, autostart: false, files: [("bike", bike)], scene)
}

test "sound claims exit with 0" with scenarios {
  with_tool(() => {
    for arguments in ["", "-"] {
      expect run_command(arguments, input: "1. A pin.")
        == CommandResult { stdout: "1 claim, 0 findings\n" }
    }
  })
}

test "findings exit with 1" with scenarios {
  stdout = """
    bike:4:4: claim 3: missing: "the bell" has no introduction; claim 2 has one, but isn't inherited [chain 1 > 3]
    3 claims, 1 finding

    """
  with_tool(() => {
    expect run_command("bike") == CommandResult { exit_code: 1, stdout }
  })
}

test "input that can't be read exits with 2" with scenarios {
  stderr = """
    <stdin>:1:6: expected the name of a part, but found "?"
    claimcheck: the claims can't be read, so nothing was checked

    """
  with_tool(() => {
    expect run_command("", input: "1. A ?") == CommandResult { exit_code: 2, stderr }
    expect run_command("x")
      == CommandResult { exit_code: 2, stderr: "claimcheck: \"x\": no such file or folder\n" }
    write_file("latin", [u8(0xe9)])
    expect run_command("latin")
      == CommandResult { exit_code: 2, stderr: "claimcheck: latin isn't UTF-8 text\n" }
  })
}

test "--show lists what each chain gathers" with scenarios {
  input = """
    1. A bike having a mass of less than 9 kg.
    2. The bike of claim 1, further comprising a bell made of tin or brass.
    3. The bike of claim 1 or 2, wherein the bell is made of brass.
    """
  stdout = """
    chain 1 > 3
      bike (claim 1)
        mass: less than 9 kg (claim 1)
      "the bell", which doesn't resolve
        material: brass (claim 3)
    chain 1 > 2 > 3
      bike (claim 1)
        mass: less than 9 kg (claim 1)
      bell (claim 2)
        material: tin or brass (claim 2)
        material: brass (claim 3)

    """
  with_tool(() => {
    expect run_command("--show 3", input: input) == CommandResult { stdout }
    expect run_command("--show 4", input: input)
      == CommandResult { exit_code: 2, stderr: "claimcheck: there is no claim 4\n" }
  })
}
