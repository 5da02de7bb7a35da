// These tests run the real main on a simulated machine.
import server/scenarios { CommandResult, run_command }

fn with_tool(scene: fn()) { scenarios.run(main, autostart: false, scene) }

// The record of "api 2 8 0 32", whose bytes happen to be text.
const api_record = "\u{2}\0\0@\0H\0\0\0P"

test "pack writes a header, and a record for each line that isn't blank" with scenarios {
  with_tool(() => {
    expect run_command("pack", input: "") == CommandResult { stdout: "CANARY v1\n" }
    expect run_command("pack", input: "api 2 8 0 32\r\n \napi 2.0001 8 0 32")
      == CommandResult { stdout: "CANARY v1\n{api_record}{api_record}" }
    scenarios.write_file("in", "api 2 8 0 32\n")
    expect run_command("pack in") == CommandResult { stdout: "CANARY v1\n{api_record}" }
  })
}

test "pack stops at a bad line, and keeps the records before it" with scenarios {
  with_tool(() => {
    expect run_command("pack", input: "api 2 8 0 32\n\napi 2 8 5 32\napi 2 8 0 32\n")
      == CommandResult {
        exit_code: 2,
        stdout: "CANARY v1\n{api_record}",
        stderr: "canary: line 3: error rate must be a number from 0 to 1\n",
      }

    expect run_command("pack", input: "web 2 8 0 32").stderr
      == "canary: line 1: the metric must be one of pages, api, login, search, database, cache\n"
  })
}

test "a wrong command line or a missing file exits with 2" with scenarios {
  with_tool(() => {
    expect run_command("").exit_code == 2
    expect run_command("pack x")
      == CommandResult { exit_code: 2, stderr: "canary: \"x\": no such file or folder\n" }
  })
}
