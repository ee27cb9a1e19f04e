import server/scenarios { CommandResult, run_command }
import /src/main { refusal, with_tool }
import /src/samples { thread }

test "messages read back byte for byte" with scenarios {
  with_tool(() => {
    expect run_command("show club") == CommandResult { stdout: thread.join("") }
    expect run_command("show club 5 2") == CommandResult { stdout: thread[4] + thread[1] }
    expect run_command("show club 1 6") == refusal("there's no message 6: the archive has 5")
    expect run_command("show club 0") == refusal("there's no message 0: the archive has 5")
  })
}
