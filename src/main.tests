// These run the real main, with the real Python module, on a simulated machine.
import server/scenarios { CommandResult, run_command, write_file }

fn with_files(memory: Str, job: Str, scene: fn()) {
  scenarios.run(main, autostart: false, files: [("memory", memory), ("job", job)], scene)
}

const dog_memory = "The dog bit the man.\n"
const dog_job = "The man bit the dog.\nClose the <b>top</b> lid.\n\nClose the side lid.\nStop.\n"

test "both counts are priced" with scenarios {
  expected = """
    Match           Paid    Old    New  Change
    100%             25%      5      0      -5
    95-99%           40%      0      0       0
    85-94%           60%      0      0       0
    75-84%           80%      0      4      +4
    no match        100%     11     10      -1
    Words                    16     14      -2
    Weighted words        12.25  13.20   +0.95
    Price                  1.23   1.32   +0.09

    """
  with_files(dog_memory, dog_job, () => {
    expect run_command("job --memory memory --rate 0.10") == CommandResult { stdout: expected }
  })
}

test "an empty job costs nothing, and needs no memory" with scenarios {
  with_files("", "", () => {
    ran = run_command("job --rate 0.10")
    expect ran.exit_code == 0
    expect ran.stdout.lines()[8].words().list() == ["Price", "0.00", "0.00", "0.00"]
  })
}

test "a bad rate or file is refused" with scenarios {
  with_files("", dog_job, () => {
    write_file("latin1", [0xa3])
    for arguments in [
      "job",
      "job --rate=-0.1",
      "job --rate free",
      "job --rate 0.0000001",
      "latin1 --rate 1",
      "job --rate 1 --memory latin1",
    ] {
      ran = run_command(arguments)
      expect ran.exit_code == 2 and ran.stdout == "" and ran.stderr.starts_with("recount: ")
    }

    expect run_command("job --rate 1 --memory x")
      == CommandResult { exit_code: 2, stderr: "recount: \"x\": no such file or folder\n" }
  })
}

test "a price that's too large is refused" with scenarios {
  with_files("", "a ".repeat(20_000), () => {
    expect run_command("job --rate 9000000000000")
      == CommandResult { exit_code: 1, stderr: "recount: the price is too large to hold\n" }
  })
}
