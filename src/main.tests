// These tests run the real main on a simulated machine.
import server/scenarios {
  CommandResult, check_all_or_nothing, check_concurrent, read_file, read_file_bytes, run_command,
  write_file,
}
import ./samples { thread }

// Runs a test's commands on a machine that has the thread in `mbox`, and its archive in `club`.
fn with_tool(scene: fn()) {
  scenarios.run(main, autostart: false, () => {
    write_file("mbox", thread.join(""))
    write_file("note", "Subject: hi\n\nhello")
    expect run_command("build mbox -o club").exit_code == 0
    scene()
  })
}

fn refusal(message: Str) -> CommandResult {
  CommandResult { exit_code: 2, stderr: "quotes: {message}\n" }
}

test "messages read back byte for byte" with scenarios {
  with_tool(() => {
    expect run_command("show club") == CommandResult { stdout: thread.join("") }
    expect run_command("show club 5 2") == CommandResult { stdout: thread[4] + thread[1] }
    expect run_command("show club 1 6") == refusal("there's no message 6: the archive has 5")
    expect run_command("show club 0") == refusal("there's no message 0: the archive has 5")
  })
}

test "files are numbered on in the order given, and may be empty" with scenarios {
  with_tool(() => {
    write_file("empty", "")
    expect run_command("build note empty mbox -o club").stdout.starts_with("6 messages")
    expect run_command("show club 1 2").stdout == "Subject: hi\n\nhello{thread[0]}"
    expect run_command("build empty -o club").stdout.starts_with("0 messages of 0 bytes")
    expect run_command("show club") == CommandResult {}
  })
}

test "the depth is chosen, and checked" with scenarios {
  with_tool(() => {
    expect run_command("build mbox -o club --depth 0").stdout.contains(" and 0 references\n")
    expect run_command("show club").stdout == thread.join("")
    expect run_command("build mbox -o club --depth 256").exit_code == 2
    expect run_command("build mbox -o club --depth -1").exit_code == 2
  })
}

test "a build replaces nothing but an archive" with scenarios {
  with_tool(() => {
    expect run_command("build mbox -o mbox")
      == refusal("mbox isn't an archive, so it won't be replaced")
    expect run_command("build -o note mbox")
      == refusal("note isn't an archive, so it won't be replaced")
    expect run_command("build club -o club") == refusal("club is an archive, and not mail")
    expect run_command("build lost -o club") == refusal("lost: no such file or folder")
    expect read_file("mbox") == thread.join("")
    expect run_command("show club").stdout == thread.join("")
  })
}

test "a file that isn't a whole archive is refused" with scenarios {
  with_tool(() => {
    expect run_command("show lost") == refusal("lost: no such file or folder")
    expect run_command("show mbox")
      == refusal("mbox: this isn't an archive made by this version of quotes")
    var file = read_file_bytes("club") else panic("it was just built")
    write_file("short", file[..file.size - 1])
    expect run_command("show short") == refusal("short: the archive is damaged")
    file[300] ^= 1
    write_file("flipped", file)
    expect run_command("show flipped") == refusal("flipped: the archive is damaged")
  })
}

test "whatever fails, the archive is the old one or the new one" with scenarios {
  with_tool(() => check_all_or_nothing("build note -o club", reads: ["show club"]))
}

table Concurrent | arguments: Str {
  build_one      | "build note -o club"
  build_both     | "build mbox note -o club"
  show           | "show club"
}

test "two commands at once act as if one ran after the other" (
  first: Concurrent,
  second: Concurrent,
) with scenarios {
  with_tool(() => check_concurrent(first.arguments, second.arguments))
}
