// Runs the real main on a simulated machine, and tests its files, streams and exit codes. The tests
// in end_to_end/ use the helpers here to try each of its subjects.
import server/scenarios { CommandResult, run_command, start_command, write_file }
import ./classes { csv_of, responses_in }
import ./gradebook { Response }

const sample_key = "question,answer\nq1,A\nq2,B\nq3,C\n"

pub const sample_class = responses_in("""
  student q1 q2 q3
  ann     A  B  .
  bo      .  C  _
  """)

// The machine starts with the sample key and responses.
pub fn with_tool(scene: fn()) {
  scenarios.run(
    main,
    autostart: false,
    files: [("key", sample_key), ("responses", csv_of(sample_class))],
    scene,
  )
}

// Spaces separate the rows, as in "q1,A q2,B".
pub fn write_key(rows: Str) {
  write_file("key", "question,answer\n{rows.replace(" ", "\n")}\n")
}

// Gives the tool this class on standard input, and the key that's on the machine.
pub fn run_on(class: [Response], options: Str = "") -> CommandResult {
  run_command("- key {options}", input: csv_of(class))
}

test "the responses can be read from standard input" with scenarios {
  with_tool(() => { expect run_on(sample_class) == run_command("responses key") })
}

test "a mistake in a file is reported with its name" with scenarios {
  with_tool(() => {
    write_file("short", "question,answer\nq1,A\n")
    expect run_command("responses short") == CommandResult {
      exit_code: 1,
      stderr: "calibrate: responses: line 3: question q2 isn't in the key\n",
    }

    expect run_command("responses key --not-shown B") == CommandResult {
      exit_code: 1,
      stderr: "calibrate: key: line 3: the answer B also marks a question that wasn't shown\n",
    }

    write_file("binary", [u8(0xff)])
    expect run_command("responses binary")
      == CommandResult { exit_code: 1, stderr: "calibrate: binary: this isn't UTF-8 text\n" }
  })
}

test "a missing file or operand exits with 2" with scenarios {
  with_tool(() => {
    expect run_command("x key")
      == CommandResult { exit_code: 2, stderr: "calibrate: \"x\": no such file or folder\n" }
    expect run_command("responses").exit_code == 2
  })
}

test "a reader that goes away ends the tool with 141" with scenarios {
  with_tool(() => {
    process = start_command("responses key")
    process.close_output()
    expect process.wait_for_exit(1m) == 141
  })
}
