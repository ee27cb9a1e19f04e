// Runs the real main on a simulated machine, for the tests in commands/.
import server/scenarios { CommandResult, run_command, write_file }
import ./commands/letters { odd_list }
import ./samples { thread }

// Runs a test's commands on a machine that has no files yet.
pub fn on_machine(scene: fn()) { scenarios.run(main, autostart: false, scene) }

// The same on one that has a `note`, the thread in `mbox`, and its archive in `club`.
pub fn with_tool(scene: fn()) {
  on_machine(() => {
    write_file("mbox", thread.join(""))
    write_file("note", "Subject: hi\n\nhello")
    expect run_command("build mbox -o club").exit_code == 0
    scene()
  })
}

pub fn refusal(message: Str) -> CommandResult {
  CommandResult { exit_code: 2, stderr: "quotes: {message}\n" }
}

// What a search prints if it finds one occurrence.
pub fn only_original(heading: Str, excerpt: Str) -> CommandResult {
  CommandResult { stdout: "{heading}\n   {excerpt}\n\n1 occurrence: 1 original and 0 repeats\n" }
}

pub fn with_odd_list(scene: fn()) {
  on_machine(() => {
    write_file("list.mbox", odd_list)
    expect run_command("build list.mbox -o club --depth 1").exit_code == 0
    scene()
  })
}
