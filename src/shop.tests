// These tests run the real table and the real sender together, on simulated machines.
import server/scenarios { CommandResult, host, kill }
import ./main as simulator
import ./sender/main as sender

with scenarios

// The table has room for three segments.
fn with_shop(faults: [Str] = [], scene: fn()) {
  settings: List<Str> = ["--listen", "0.0.0.0:8090", "--buffer", "3"]
  scenarios.run(
    simulator.main,
    settings: settings + faults,
    other_programs: _ => sender.main(),
    scene,
  )
}

fn run(command: Str) -> CommandResult {
  host("desk").run_command("--table server:8090 {command}", program: "sender")
}

fn printed(line: Str) -> CommandResult { CommandResult { exit_code: 0, stdout: "{line}\n" } }

fn failed(message: Str) -> CommandResult {
  CommandResult { exit_code: 1, stderr: "sender: {message}\n" }
}

test "each of the operator's commands shows how the table stands" {
  with_shop(() => {
    expect run("status") == printed("idle; blank sheet")
    expect run("resume") == failed("there's no flameout to resume from")
    expect run("flameout") == printed("flamed out; blank sheet")
    expect run("new-sheet") == printed("flamed out; blank sheet")
    expect run("resume") == printed("idle; blank sheet")

    kill()
    expect run("status") == failed("can't reach the table")
  })
}
