// These tests run the real main on a simulated machine.
import server/scenarios { CommandResult, run_command, start_command, write_file }

const example_grants: [u8] = embed "../example/grants.csv"
const example_expenses: [u8] = embed "../example/expenses.csv"
const example_report: [u8] = embed "../example/report.txt"

fn with_tool(scene: fn()) {
  files = [("grants.csv", example_grants), ("expenses.csv", example_expenses)]
  scenarios.run(main, autostart: false, files: files, scene)
}

fn refusal(message: Str) -> CommandResult {
  CommandResult { exit_code: 2, stderr: "penny-planner: {message}\n" }
}

test "the example" with scenarios {
  with_tool(() => {
    expect run_command("grants.csv expenses.csv")
      == CommandResult { stdout: example_report.utf8_lossy() }
  })
}

test "a mistake names its file and line, and no report is printed" with scenarios {
  with_tool(() => {
    write_file("bad.csv", "expense,category,amount,split\nPen,office,1,CZI\nInk,office,2,NIH\n")
    expect run_command("grants.csv bad.csv")
      == refusal(`bad.csv:3: split: there's no grant called "NIH"`)
    expect run_command("expenses.csv grants.csv") == refusal(
      `expenses.csv:1: there's no "grant" column. The headings have to include: `
        + "grant, award, rate, basis, cap, exempt, forbidden, backups"
    )
  })
}

test "a file that can't be read is refused" with scenarios {
  with_tool(() => {
    expect run_command("grants.csv x") == refusal("x: no such file or folder")
    write_file("latin1.csv", [u8(0xe9)])
    expect run_command("latin1.csv expenses.csv") == refusal("latin1.csv: it isn't UTF-8 text")
  })
}

test "both files are required" with scenarios {
  with_tool(() => {
    expect run_command("grants.csv").exit_code == 2
    expect run_command("--help").stdout.contains("GRANTS EXPENSES")
  })
}

test "a reader that goes away ends the tool with 141" with scenarios {
  with_tool(() => {
    process = start_command("grants.csv expenses.csv")
    process.close_output()
    expect process.wait_for_exit(1m) == 141
  })
}
