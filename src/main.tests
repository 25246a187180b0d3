// These tests run the real main on a simulated machine.
import server/scenarios { CommandResult, run_command, start_command, write_file }

const sample_key = "question,answer\nq1,A\nq2,B\nq3,C\n"
const sample_responses = "student,question,answer\nann,q1,A\nann,q2,B\nbo,q2,C\nbo,q3,\n"

fn with_tool(scene: fn()) {
  scenarios.run(
    main,
    autostart: false,
    files: [("key", sample_key), ("responses", sample_responses)],
    scene,
  )
}

// True if a line of the report begins with these words, however they're spaced.
fn has_row(report: Str, start: Str) -> Bool {
  report.lines().any(line => "{line.words().list().join(" ")} ".starts_with("{start} "))
}

test "only the questions that were shown are counted" with scenarios {
  with_tool(() => {
    expect has_row(run_command("responses key").stdout, "bo 0 1")
    expect has_row(run_command("responses key --blank-is-wrong").stdout, "bo 0 2")
    expect run_command("- key --not-shown x", input: "{sample_responses}ann,q3,x")
      == run_command("- key", input: "{sample_responses}ann,q3,")
  })
}

test "versions with no shared questions are reported apart" with scenarios {
  with_tool(() => {
    rows = "student,version,question,answer\nann,X,q1,A\nbo,Y,q2,C\ncy,Y,q2,\n"
    [summary, first, second] = run_command("- key", input: rows).stdout
        .split_text("\nSCALE ")
        .list()
      else panic("there should be two scales")
    expect summary.contains("No chain of shared questions links all the students")
    expect summary.contains("Students with no answers to count, and so no estimate: cy.")
    expect summary.contains("Questions in the key that nobody answered: q3.")
    expect has_row(first, "ann X 1 1") and not first.contains("bo ")
    expect has_row(second, "bo Y 0 1") and not second.contains("ann ")
  })
}

test "reads the responses from standard input" with scenarios {
  with_tool(() => {
    expect run_command("- key", input: sample_responses) == run_command("responses key")
  })
}

test "a mistake in a file is reported with its name" with scenarios {
  with_tool(() => {
    write_file("short", "question,answer\nq1,A\n")
    expect run_command("responses short") == CommandResult {
      exit_code: 1,
      stderr: "calibrate: responses: line 3: question q2 isn't in the key\n",
    }

    write_file("binary", [u8(0xff)])
    expect run_command("responses binary")
      == CommandResult { exit_code: 1, stderr: "calibrate: binary: this isn't UTF-8 text\n" }
  })
}

test "a missing file or operand exits with 2" with scenarios {
  with_tool(() => {
    expect run_command("x key")
      == CommandResult { exit_code: 2, stderr: "calibrate: \"x\": no such file or folder\n" }
    expect run_command("responses").exit_code == 2
  })
}

test "a reader that goes away ends the tool with 141" with scenarios {
  with_tool(() => {
    process = start_command("responses key")
    process.close_output()
    expect process.wait_for_exit(1m) == 141
  })
}
