// Helpers for the tests that run the real main on a simulated machine.
import json
import server/scenarios { CommandResult, run_command, write_file }
import ./comments { Comment }
import ./made_up { three_authors }
import ./main

// Runs a scene on a machine that has these texts in the files `comments` and `nicknames`.
pub fn with_files(export: Str, nicknames: Str = three_authors, scene: fn()) {
  scenarios.run(
    main.main,
    autostart: false,
    files: [("comments", export), ("nicknames", nicknames)],
    scene,
  )
}

// The same, with an export of these comments.
pub fn with_thread(thread: [Comment], nicknames: Str = three_authors, scene: fn()) {
  with_files(thread.map(comment => json.encode(comment)).join("\n"), nicknames, scene)
}

// Runs a command on those two files, with this text as its decisions file.
pub fn run_deciding(command: Str, file: Str) -> CommandResult {
  write_file("decisions", file)
  run_command("{command} comments nicknames --decisions decisions")
}

pub fn printed(lines: [Text]) -> CommandResult { CommandResult { stdout: lines.join("\n") + "\n" } }

pub fn refusal(message: Str) -> CommandResult {
  CommandResult { exit_code: 2, stderr: "rethread: {message}\n" }
}

pub const sheet_header = "\u{feff}reply,parent,doubt,candidates,record,choices"
