// Helpers for the tests that run the real main on a simulated machine, in its folder `books`.
import server/scenarios { CommandResult, HostProcess, becomes_true, start_command }

// Returns a worker that has issued the draft, and is waiting for more.
pub fn start_worker(line: Str) -> HostProcess {
  worker = start_command("issue books")
  worker.type_text(line)
  expect becomes_true(5s, () => worker.stdout().contains("issued"))
  worker
}

// How a command ends when it prints nothing but that message.
pub fn refusal(exit_code: Int, message: Str) -> CommandResult {
  CommandResult { exit_code, stderr: "docnum: {message}\n" }
}
