// These tests run the real main on a simulated machine.
import csv
import server/scenarios { CommandResult, read_file, run_command, start_command, write_file }
import ./classes { csv_of }
import ./gradebook { Response }
import ./printed { has_row }

const sample_key = "question,answer\nq1,A\nq2,B\nq3,C\n"
const sample_responses = "student,question,answer\nann,q1,A\nann,q2,B\nbo,q2,C\nbo,q3,\n"

// The machine starts with the sample key and responses.
pub fn with_tool(scene: fn()) {
  scenarios.run(
    main,
    autostart: false,
    files: [("key", sample_key), ("responses", sample_responses)],
    scene,
  )
}

// Spaces separate the rows, as in "q1,A q2,B".
pub fn write_key(rows: Str) {
  write_file("key", "question,answer\n{rows.replace(" ", "\n")}\n")
}

// Gives the tool this class on standard input, and the key that's on the machine.
pub fn run_on(class: [Response], options: Str = "") -> CommandResult {
  run_command("- key {options}", input: csv_of(class))
}

test "a student with answers in one version isn't listed as having none" with scenarios {
  with_tool(() => {
    rows = "student,version,question,answer\nann,X,q1,\nann,Y,q1,A\nbo,X,q1,\n"
    expect run_command("- key", input: rows).stdout.contains("and so no estimate: bo.\n")
  })
}

test "versions with no shared questions are reported apart" with scenarios {
  with_tool(() => {
    rows = "student,version,question,answer\nann,X,q1,A\nbo,Y,q2,C\ncy,Y,q2,\n"
    [summary, first, second] = run_command("- key", input: rows).stdout
        .split_text("\nSCALE ")
        .list()
      else panic("there should be two scales")
    expect summary.contains("No chain of shared questions links all the students")
    expect summary.contains("Students with no answers to count, and so no estimate: cy.")
    expect summary.contains("Questions in the key that nobody answered: q3.")
    expect first.starts_with("1: 1 student, 1 question\n") and second.starts_with("2: ")
    expect not first.contains("Versions")
    expect has_row(first, "ann X 1 1") and not first.contains("bo ")
    expect has_row(second, "bo Y 0 1") and not second.contains("ann ")
  })
}

// Student n gets the first n % 7 of q1 to q6 right. Those who get 3 or more also know that q7 is B.
fn write_miskeyed_quiz() {
  var key = "question,answer\n", responses = "student,question,answer\n"
  for question in 1..=7 { key += "q{question},A\n" }
  for student in 0..70 {
    for question in 1..=6 {
      responses += "s{student},q{question},{if question <= student % 7 { "A" } else { "C" }}\n"
    }

    responses += "s{student},q7,{if student % 7 >= 3 { "B" } else { "A" }}\n"
  }

  write_file("key", key)
  write_file("responses", responses)
}

test "a wrong key is flagged, and still used for marking" with scenarios {
  with_tool(() => {
    write_miskeyed_quiz()
    key = read_file("key")
    report = run_command("responses key").stdout
    expect has_row(report, "q7: likely wrong key. The key says A, but stronger students prefer B.")
    expect has_row(report, "A key 30 43 0") and has_row(report, "B wrong 40 57 100")
    expect has_row(report, "q7 A 30 70")
    expect has_row(report, "s0 1 7") and has_row(report, "s6 6 7")
    expect read_file("key") == key
  })
}

test "a weak link and a slipped key are noted, in the report and beside an export" with scenarios {
  with_tool(() => {
    // The versions share only q3, which everyone gets right, and most students answer B to the
    // rest.
    var rows = "student,version,question,answer\n"
    for student in 0..30 {
      (version, question) = if student < 20 { ("X", "q1") } else { ("Y", "q2") }
      answer = if student % 3 == 0 { "A" } else { "B" }
      rows += "s{student},{version},{question},{answer}\ns{student},{version},q3,A\n"
    }

    write_file("key", "question,answer\nq1,A\nq2,A\nq3,A\n")
    printed = each(
      run_command("- key", input: rows).stdout,
      run_command("- key --csv versions", input: rows).stderr,
    )
    expect printed.contains("Versions that are only weakly linked to X: Y.")
    expect printed.contains("On most questions a wrong option is more popular than the key.")
  })
}

// Both versions' students answer alike, but the keys of b's own questions are reversed.
fn write_quiz_with_reversed_version() {
  write_file("key", "question,answer\ns1,T\na1,T\na2,F\na3,T\nb1,F\nb2,T\nb3,F\n")
  patterns = "TTFT TTFT TTFT TTFT TTFF TTTT TFFT FTFF FTTF FFTF TTFT".words().list()
  var rows = "student,version,question,answer\n"
  for (version, students) in [("a", 11), ("b", 10)] {
    for student, answers in patterns[..students] {
      for i, answer in answers.char_list() {
        question = if i == 0 { "s1" } else { "{version}{i}" }
        rows += "{version}{(student + 1).zero_pad(2)},{version},{question},{answer}\n"
      }
    }
  }

  write_file("responses", rows)
}

test "a version whose own keys are reversed is named, and no number changes" with scenarios {
  with_tool(() => {
    write_quiz_with_reversed_version()
    expect run_command("responses key --csv questions") == CommandResult {
      exit_code: 0,
      stdout: """
        scale,question,key,right,shown,difficulty,sharpness
        1,s1,T,15,21,-1.28,0.81
        1,a1,T,9,11,-1.92,0.88
        1,a2,F,8,11,-1.03,1.13
        1,a3,T,7,11,-0.52,1.22
        1,b1,F,2,10,1.33,1.12
        1,b2,T,3,10,0.80,1.11
        1,b3,F,4,10,0.43,0.87

        """,
      stderr: """
        Note: (scale 1) Versions that are only weakly linked to a: b. Compare their students with others
              cautiously, or add more shared questions.
        Note: (scale 1) Questions with fewer than 50 answers: 7 of 7. Their numbers are rough, and the error
              bars don't allow for that.
        Note: (scale 1) Versions where a wrong option is more popular than the key on most questions: b.
              Check their keys.

        """,
    }
  })
}

test "small versions are compared with a warning, after the scale's other notes" with scenarios {
  with_tool(() => {
    rows = "student,version,question,answer\nann,x,q1,A\nann,x,q2,B\nbob,x,q1,A\nbob,x,q2,C\n"
      + "cy,y,q2,B\ncy,y,q3,C\ndi,y,q2,A\ndi,y,q3,A\n"
    printed = run_command("- key", input: rows)
    expect printed.exit_code == 0
      and printed.stdout.lines()[2..7] == [
        "SCALE 1: 4 students, 3 questions",
        "Note: Questions with fewer than 50 answers: 3 of 3. Their numbers are rough, and the error bars",
        "      don't allow for that.",
        "Note: Versions with fewer than 10 students: 2. They're fitted as one group, so compare cautiously.",
        "",
      ]
    expect has_row(printed.stdout, "ann x 2 2 0.46 0.86 -1.23 2.15")
    expect has_row(printed.stdout, "di y 0 2 -0.71 0.80 -2.28 0.85")
  })
}

test "control characters in the input never reach the terminal" with scenarios {
  with_tool(() => {
    write_miskeyed_quiz()
    for name in ["key", "responses"] {
      text = read_file(name) else panic("it was just written")
      write_file(
        name,
        text.replace("q7", "q7\u{1b}").replace("B", "B\u{1b}").replace("s1", "s1\u{1b}"),
      )
    }

    report = run_command("responses key").stdout
    expect report.contains("likely wrong key") and not report.contains("\u{1b}")
  })
}

test "nor do those in a name that a note lists" with scenarios {
  with_tool(() => {
    rows = "{sample_responses}cy\u{1b},q1,\n"
    report = run_command("- key", input: rows).stdout
    expect report.contains("no estimate: cy") and not report.contains("\u{1b}")
  })
}

test "poorly measured levels are judged by --max-error" with scenarios {
  with_tool(() => {
    write_miskeyed_quiz()
    expect has_row(
      run_command("responses key --max-error 0.6").stdout,
      "At -3.0 to -2.0 and 2.0 to 3.0, the pool needs more",
    )
    expect run_command("responses key") == run_command("responses key --max-error 0.5")
    expect not run_command("responses key --max-error 0.999").stdout.contains("poor:")
    expect run_command("responses key --csv levels").stdout.contains("poor:")
    expect not run_command("responses key --csv levels --max-error 0.999").stdout.contains("poor:")
    for bad in ["0", "1", "nan"] {
      expect run_command("responses key --max-error {bad}").exit_code == 2
    }
  })
}

test "a table is printed as CSV, and the notes go to standard error" with scenarios {
  with_tool(() => {
    rows = "student,question,answer\n\"Lee, Ann\",q1,A\n-x7,q2,=1+1\n"
    printed = run_command("- key --csv abilities", input: rows)
    [header, first, second] = printed.stdout.lines() else panic("there should be two rows")
    expect header == "scale,student,version,right,shown,ability,error,low,high"
    expect first.starts_with("1,\"Lee, Ann\",,1,1,0.")
    expect second.starts_with("2,-x7,,0,1,-0.")
    expect printed.stderr.starts_with("Note: No chain of shared questions")
    expect run_command("- key --csv options", input: rows).stdout.contains("'=1+1")
  })
}

test "each table can be exported" with scenarios {
  with_tool(() => {
    write_miskeyed_quiz()
    for (name, row) in [
      ("questions", "1,q7,A,30,70,,-"),
      ("suspects", "1,q7,A,likely wrong key,B,-"),
      ("options", "1,q7,B,wrong,40,57,100,"),
      ("levels", "1,-3.00,"),
      ("versions", "1,(unnamed),70,0.00,1.00,0.00"),
    ] {
      printed = csv.rows(run_command("responses key --csv {name}").stdout, ',')
      expect printed.any(cells => cells.join(",").starts_with(row))
    }
  })
}

test "reads the responses from standard input" with scenarios {
  with_tool(() => {
    expect run_command("- key", input: sample_responses) == run_command("responses key")
  })
}

test "a mistake in a file is reported with its name" with scenarios {
  with_tool(() => {
    write_file("short", "question,answer\nq1,A\n")
    expect run_command("responses short") == CommandResult {
      exit_code: 1,
      stderr: "calibrate: responses: line 3: question q2 isn't in the key\n",
    }

    expect run_command("responses key --not-shown B") == CommandResult {
      exit_code: 1,
      stderr: "calibrate: key: line 3: the answer B also marks a question that wasn't shown\n",
    }

    write_file("binary", [u8(0xff)])
    expect run_command("responses binary")
      == CommandResult { exit_code: 1, stderr: "calibrate: binary: this isn't UTF-8 text\n" }
  })
}

test "a missing file or operand exits with 2" with scenarios {
  with_tool(() => {
    expect run_command("x key")
      == CommandResult { exit_code: 2, stderr: "calibrate: \"x\": no such file or folder\n" }
    expect run_command("responses").exit_code == 2
  })
}

test "a reader that goes away ends the tool with 141" with scenarios {
  with_tool(() => {
    process = start_command("responses key")
    process.close_output()
    expect process.wait_for_exit(1m) == 141
  })
}
