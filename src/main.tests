// Runs the real main on a simulated machine, to test its command line, files and exit codes. The
// tests in command/ use these helpers to check whole reports and refusals, with a file per topic.
import server/scenarios { CommandResult, run_command, write_file }
import ./samples { bill_header }

pub const bicycle = "0,Bicycle,8712.00,DE,400.00"
pub const shirt = "0,Shirt,6205.20,PT,60.00"

pub const bicycle_rules = "members: DE, FR\n8712: shift 2 or (shift 4 and foreign <= 40%)\n"

pub fn bill_with_frame_from(origin: Str) -> Text {
  "{bill_header}0,Bicycle,8712.00,DE,100\n1,Frame,8714.91,{origin},45\n2,Tube,7304,FR,5\n"
}

fn with_tool(bill: Str, scene: fn()) {
  scenarios.run(
    main,
    autostart: false,
    files: [("bill.csv", bill), ("rules.txt", bicycle_rules)],
    scene,
  )
}

pub fn outcome_of_files(bill: Str, rules: Str) -> CommandResult {
  var outcome = CommandResult {}
  with_tool(bill, () => {
    write_file("rules.txt", rules)
    outcome = run_command("bill.csv rules.txt")
  })

  outcome
}

// Runs the command on a bill with these rows, and a rules file with these lines.
pub fn outcome_of(rows: [Str], rule_lines: [Str]) -> CommandResult {
  outcome_of_files("{bill_header}{rows.join("\n")}\n", "{rule_lines.join("\n")}\n")
}

pub fn refusal(message: Str) -> CommandResult {
  CommandResult { exit_code: 2, stderr: "origin-check: {message}\n" }
}

test "each verdict has its own exit code" with scenarios {
  (origin, code, ending) = each(
    ("FR", 0, "qualifies for the lower tariff.\n"),
    ("CN", 1, "does not qualify for the lower tariff.\n"),
    ("", 3, "is undetermined.\n  Needed: the origin of Frame (line 3)\n"),
  )
  with_tool(bill_with_frame_from(origin), () => {
    outcome = run_command("bill.csv rules.txt")
    expect outcome.exit_code == code and outcome.stderr == ""
    expect outcome.stdout.ends_with("\nVerdict: Bicycle {ending}")
  })
}

test "a wrong command line is an error, and not a verdict" with scenarios {
  with_tool(bill_with_frame_from("FR"), () => {
    expect run_command("bill.csv absent") == refusal("absent: no such file or folder")
    expect run_command("bill.csv").exit_code == 2
    expect run_command("--help").stdout.contains("BILL RULES")
  })
}

test "a mistake is reported with its file and line, and no verdict" with scenarios {
  with_tool(bill_with_frame_from("China"), () => {
    expect run_command("bill.csv rules.txt")
      == refusal(`bill.csv:3: the origin is "China", but must be two letters such as DE`)

    write_file("bill.csv", bill_with_frame_from("CN"))
    write_file("rules.txt", "")
    expect run_command("bill.csv rules.txt")
      == refusal(`rules.txt: no members are listed, as in "members: DE, FR"`)
  })
}

test "a byte that isn't UTF-8 is reported with its line, in either file" with scenarios {
  latin1_e_acute: List<u8> = [0xe9]
  with_tool(bill_with_frame_from("CN"), () => {
    write_file("rules.txt", concat(["members: DE\r\n# caf", latin1_e_acute]))
    expect run_command("bill.csv rules.txt") == refusal("rules.txt:2: this line isn't UTF-8 text")

    start = "{bill_header}0,Vélo,8712,DE,9\n1,P"
    write_file("bill.csv", concat([start, latin1_e_acute, "dale,8714,FR,1\n"]))
    expect run_command("bill.csv rules.txt") == refusal("bill.csv:3: this line isn't UTF-8 text")
  })
}
