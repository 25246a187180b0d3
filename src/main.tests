// These tests run the real main on a simulated machine.
import csv
import server/scenarios { CommandResult, read_file, run_command, start_command, write_file }
import ./classes { csv_of }
import ./cliques { Clique, Version, responses_of }
import ./end_to_end/banks { bank_header, with_bank }
import ./gradebook { Response }
import ./printed { has_row, unwrapped }
import ./synthetic { even_pool, one_version }

const sample_key = "question,answer\nq1,A\nq2,B\nq3,C\n"
const sample_responses = "student,question,answer\nann,q1,A\nann,q2,B\nbo,q2,C\nbo,q3,\n"

// The machine starts with the sample key and responses.
pub fn with_tool(scene: fn()) {
  scenarios.run(
    main,
    autostart: false,
    files: [("key", sample_key), ("responses", sample_responses)],
    scene,
  )
}

// Spaces separate the rows, as in "q1,A q2,B".
pub fn write_key(rows: Str) {
  write_file("key", "question,answer\n{rows.replace(" ", "\n")}\n")
}

// Gives the tool this class on standard input, and the key that's on the machine.
pub fn run_on(class: [Response], options: Str = "") -> CommandResult {
  run_command("- key {options}", input: csv_of(class))
}

// Each entry has a student and a version, and their answers to q1, q2 and so on.
fn write_responses(sittings: [(Str, Str)]) {
  var rows = "student,version,question,answer\n"
  for (sitting, answers) in sittings {
    for i, answer in answers.words().list() { rows += "{sitting},q{i + 1},{answer}\n" }
  }

  write_file("responses", rows)
}

// Two unrelated versions, exported with NA for each question that wasn't shown.
fn write_versions_with_markers() {
  write_file("key", "question,answer\nq1,A\nq2,B\nq3,C\nq4,D\n")
  write_responses([
    ("ann,x", "A B NA NA"),
    ("bob,x", "A C NA NA"),
    ("cy,x", "B C NA NA"),
    ("di,y", "NA NA C D"),
    ("ed,y", "NA NA A D"),
  ])
}

test "a student with answers in one version isn't listed as having none" with scenarios {
  with_tool(() => {
    rows = "student,version,question,answer\nann,X,q1,\nann,Y,q1,A\nbo,X,q1,\n"
    expect run_command("- key", input: rows).stdout.contains("and so no estimate: bo.\n")
  })
}

test "versions with no shared questions are reported apart" with scenarios {
  with_tool(() => {
    rows = "student,version,question,answer\nann,X,q1,A\nbo,Y,q2,C\ncy,Y,q2,\n"
    [summary, first, second] = run_command("- key", input: rows).stdout
        .split_text("\nSCALE ")
        .list()
      else panic("there should be two scales")
    expect summary.contains("No chain of shared questions links all the students")
    expect summary.contains("Students with no answers to count, and so no estimate: cy.")
    expect summary.contains("Questions in the key that nobody answered: q3.")
    expect first.starts_with("1: 1 student, 1 question\n") and second.starts_with("2: ")
    expect not first.contains("Versions")
    expect has_row(first, "ann X 1 1") and not first.contains("bo ")
    expect has_row(second, "bo Y 0 1") and not second.contains("ann ")
  })
}

// Student n gets the first n % 7 of q1 to q6 right. Those who get 3 or more also know that q7 is B.
fn write_miskeyed_quiz() {
  var key = "question,answer\n", responses = "student,question,answer\n"
  for question in 1..=7 { key += "q{question},A\n" }
  for student in 0..70 {
    for question in 1..=6 {
      responses += "s{student},q{question},{if question <= student % 7 { "A" } else { "C" }}\n"
    }

    responses += "s{student},q7,{if student % 7 >= 3 { "B" } else { "A" }}\n"
  }

  write_file("key", key)
  write_file("responses", responses)
}

test "a wrong key is flagged, and still used for marking" with scenarios {
  with_tool(() => {
    write_miskeyed_quiz()
    key = read_file("key")
    report = run_command("responses key").stdout
    expect has_row(report, "q7: likely wrong key. The key says A, but stronger students prefer B.")
    expect has_row(report, "A key 30 43 0") and has_row(report, "B wrong 40 57 100")
    expect has_row(report, "q7 A 30 70")
    expect has_row(report, "s0 1 7") and has_row(report, "s6 6 7")
    expect read_file("key") == key
  })
}

test "a weak link and a slipped key are noted, in the report and beside an export" with scenarios {
  with_tool(() => {
    // The versions share only q3, which everyone gets right, and most students answer B to the
    // rest.
    var rows = "student,version,question,answer\n"
    for student in 0..30 {
      (version, question) = if student < 20 { ("X", "q1") } else { ("Y", "q2") }
      answer = if student % 3 == 0 { "A" } else { "B" }
      rows += "s{student},{version},{question},{answer}\ns{student},{version},q3,A\n"
    }

    write_file("key", "question,answer\nq1,A\nq2,A\nq3,A\n")
    printed = each(
      run_command("- key", input: rows).stdout,
      run_command("- key --csv versions", input: rows).stderr,
    )
    expect printed.contains("Versions that are only weakly linked to X: Y.")
    expect printed.contains("On most questions a wrong option is more popular than the key.")
  })
}

// Both versions' students answer alike, but the keys of b's own questions are reversed.
fn write_quiz_with_reversed_version() {
  write_file("key", "question,answer\ns1,T\na1,T\na2,F\na3,T\nb1,F\nb2,T\nb3,F\n")
  patterns = "TTFT TTFT TTFT TTFT TTFF TTTT TFFT FTFF FTTF FFTF TTFT".words().list()
  var rows = "student,version,question,answer\n"
  for (version, students) in [("a", 11), ("b", 10)] {
    for student, answers in patterns[..students] {
      for i, answer in answers.char_list() {
        question = if i == 0 { "s1" } else { "{version}{i}" }
        rows += "{version}{(student + 1).zero_pad(2)},{version},{question},{answer}\n"
      }
    }
  }

  write_file("responses", rows)
}

test "a version whose own keys are reversed is named, and no number changes" with scenarios {
  with_tool(() => {
    write_quiz_with_reversed_version()
    expect run_command("responses key --csv questions") == CommandResult {
      exit_code: 0,
      stdout: """
        scale,question,key,right,shown,difficulty,sharpness
        1,s1,T,15,21,-1.28,0.81
        1,a1,T,9,11,-1.92,0.88
        1,a2,F,8,11,-1.03,1.13
        1,a3,T,7,11,-0.52,1.22
        1,b1,F,2,10,1.33,1.12
        1,b2,T,3,10,0.80,1.11
        1,b3,F,4,10,0.43,0.87

        """,
      stderr: """
        Note: (scale 1) Versions that are only weakly linked to a: b. Compare their students with others
              cautiously, or add more shared questions.
        Note: (scale 1) Questions with fewer than 50 answers: 7 of 7. Their numbers are rough, and the error
              bars don't allow for that.
        Note: (scale 1) Versions where a wrong option is more popular than the key on most questions: b.
              Check their keys.

        """,
    }
  })
}

test "small versions are compared with a warning, after the scale's other notes" with scenarios {
  with_tool(() => {
    rows = "student,version,question,answer\nann,x,q1,A\nann,x,q2,B\nbob,x,q1,A\nbob,x,q2,C\n"
      + "cy,y,q2,B\ncy,y,q3,C\ndi,y,q2,A\ndi,y,q3,A\n"
    printed = run_command("- key", input: rows)
    expect printed.exit_code == 0
      and printed.stdout.lines()[2..7] == [
        "SCALE 1: 4 students, 3 questions",
        "Note: Questions with fewer than 50 answers: 3 of 3. Their numbers are rough, and the error bars",
        "      don't allow for that.",
        "Note: Versions with fewer than 10 students: 2. They're fitted as one group, so compare cautiously.",
        "",
      ]
    expect has_row(printed.stdout, "ann x 2 2 0.46 0.86 -1.23 2.15")
    expect has_row(printed.stdout, "di y 0 2 -0.71 0.80 -2.28 0.85")
  })
}

test "control characters in the input never reach the terminal" with scenarios {
  with_tool(() => {
    write_miskeyed_quiz()
    for name in ["key", "responses"] {
      text = read_file(name) else panic("it was just written")
      write_file(
        name,
        text.replace("q7", "q7\u{1b}").replace("B", "B\u{1b}").replace("s1", "s1\u{1b}"),
      )
    }

    report = run_command("responses key").stdout
    expect report.contains("likely wrong key") and not report.contains("\u{1b}")
  })
}

test "nor do those in a name that a note lists" with scenarios {
  with_tool(() => {
    rows = "{sample_responses}cy\u{1b},q1,\n"
    report = run_command("- key", input: rows).stdout
    expect report.contains("no estimate: cy") and not report.contains("\u{1b}")
  })
}

test "poorly measured levels are judged by --max-error" with scenarios {
  with_tool(() => {
    write_miskeyed_quiz()
    expect has_row(
      run_command("responses key --max-error 0.6").stdout,
      "At -3.0 to -2.0 and 2.0 to 3.0, the pool needs more",
    )
    expect run_command("responses key") == run_command("responses key --max-error 0.5")
    expect not run_command("responses key --max-error 0.999").stdout.contains("poor:")
    expect run_command("responses key --csv levels").stdout.contains("poor:")
    expect not run_command("responses key --csv levels --max-error 0.999").stdout.contains("poor:")
    for bad in ["0", "1", "nan"] {
      expect run_command("responses key --max-error {bad}").exit_code == 2
    }
  })
}

test "a table is printed as CSV, and the notes go to standard error" with scenarios {
  with_tool(() => {
    rows = "student,question,answer\n\"Lee, Ann\",q1,A\n-x7,q2,=1+1\n"
    printed = run_command("- key --csv abilities", input: rows)
    [header, first, second] = printed.stdout.lines() else panic("there should be two rows")
    expect header == "scale,student,version,right,shown,ability,error,low,high"
    expect first.starts_with("1,\"Lee, Ann\",,1,1,0.")
    expect second.starts_with("2,-x7,,0,1,-0.")
    expect printed.stderr.starts_with("Note: No chain of shared questions")
    expect run_command("- key --csv options", input: rows).stdout.contains("'=1+1")
  })
}

test "each table can be exported" with scenarios {
  with_tool(() => {
    write_miskeyed_quiz()
    for (name, row) in [
      ("questions", "1,q7,A,30,70,,-"),
      ("suspects", "1,q7,A,likely wrong key,B,-"),
      ("options", "1,q7,B,wrong,40,57,100,"),
      ("levels", "1,-3.00,"),
      ("versions", "1,(unnamed),70,0.00,1.00,0.00"),
    ] {
      printed = csv.rows(run_command("responses key --csv {name}").stdout, ',')
      expect printed.any(cells => cells.join(",").starts_with(row))
    }
  })
}

test "reads the responses from standard input" with scenarios {
  with_tool(() => {
    expect run_command("- key", input: sample_responses) == run_command("responses key")
  })
}

test "a mistake in a file is reported with its name" with scenarios {
  with_tool(() => {
    write_file("short", "question,answer\nq1,A\n")
    expect run_command("responses short") == CommandResult {
      exit_code: 1,
      stderr: "calibrate: responses: line 3: question q2 isn't in the key\n",
    }

    expect run_command("responses key --not-shown B") == CommandResult {
      exit_code: 1,
      stderr: "calibrate: key: line 3: the answer B also marks a question that wasn't shown\n",
    }

    write_file("binary", [u8(0xff)])
    expect run_command("responses binary")
      == CommandResult { exit_code: 1, stderr: "calibrate: binary: this isn't UTF-8 text\n" }
  })
}

test "a missing file or operand exits with 2" with scenarios {
  with_tool(() => {
    expect run_command("x key")
      == CommandResult { exit_code: 2, stderr: "calibrate: \"x\": no such file or folder\n" }
    expect run_command("responses").exit_code == 2
  })
}

test "a reader that goes away ends the tool with 141" with scenarios {
  with_tool(() => {
    process = start_command("responses key")
    process.close_output()
    expect process.wait_for_exit(1m) == 141
  })
}

const responses_header = "student,version,question,answer\n"

const ranked_header = "scale,student,version,right,shown,ability,error,low,high,rank,percentile"

// Returns the rows below the header.
fn ranked_rows(options: Str = "") -> List<Text> {
  printed = run_command("responses key --rank --csv abilities {options}")
  lines = printed.stdout.lines()
  expect printed.exit_code == 0 and lines[0] == ranked_header
  lines[1..].map(line => "{line}")
}

test "ties share a rank, and the rows keep their order" with scenarios {
  with_tool(() => {
    write_responses([
      ("ann,", "A B A"),
      ("bob,", "B A A"),
      ("cy,", "A B C"),
      ("di,", "A B D"),
      ("ed,", "A C A"),
    ])
    expect ranked_rows() == [
      "1,ann,,2,3,0.28,0.77,-1.23,1.78,2,60",
      "1,bob,,0,3,-1.12,0.76,-2.61,0.37,5,10",
      "1,cy,,3,3,0.97,0.80,-0.59,2.53,1,90",
      "1,di,,2,3,0.28,0.77,-1.23,1.78,2,60",
      "1,ed,,1,3,-0.44,0.75,-1.91,1.03,4,30",
    ]
  })
}

const two_version_rows = "ann,x,q1,A\nann,x,q2,B\nbob,x,q1,A\nbob,x,q2,C\n"
  + "cy,y,q2,B\ncy,y,q3,C\ndi,y,q2,A\ndi,y,q3,A\n"

test "the report ranks across versions, in two columns aligned to the right" with scenarios {
  with_tool(() => {
    write_file("responses", responses_header + two_version_rows)
    (rest, _) = run_command("responses key").stdout.cut_text("student  version")
    expect run_command("responses key --rank") == CommandResult {
      exit_code: 0,
      stdout: rest + """
        student  version  right  shown  ability  error    low  high  rank  percentile
        ann      x            2      2     0.46   0.86  -1.23  2.15     2          63
        bob      x            1      2    -0.38   0.85  -2.05  1.29     3          38
        cy       y            2      2     0.70   0.80  -0.86  2.27     1          88
        di       y            0      2    -0.71   0.80  -2.28  0.85     4          13

        """,
    }
  })
}

test "--rank changes no other table, and no note" with scenarios {
  with_tool(() => {
    write_file("responses", responses_header + two_version_rows)
    contents = each(export.Contents.all)
    plain = run_command("responses key --csv {contents.name}")
    ranked = run_command("responses key --csv {contents.name} --rank")
    expect ranked.exit_code == 0 and ranked.stderr == plain.stderr
    if contents is :abilities {
      expect ranked.stdout.lines().map(line => line.cut_last(',').0.cut_last(',').0)
        == plain.stdout.lines()
    } else {
      expect ranked.stdout == plain.stdout
    }

    if contents is :questions {
      expect ranked.stdout.lines()[1..]
        == ["1,q1,A,2,2,-2.96,0.98", "1,q2,B,2,4,0.00,1.15", "1,q3,C,1,2,-0.02,1.16"]
    }
  })
}

test "a student with two versions is ranked twice, and one with no estimate isn't" with scenarios {
  with_tool(() => {
    write_file(
      "responses",
      "{responses_header}ann,x,q1,A\nann,x,q2,C\nbob,x,q1,\nbob,x,q2,\ncy,x,q1,B\ncy,x,q2,C\n"
        + "ann,y,q2,B\nann,y,q3,C\ndi,y,q2,B\ndi,y,q3,A\ned,x,q1,A\ned,x,q2,B\n"
        + "fay,y,q2,A\nfay,y,q3,A\n",
    )
    expect ranked_rows() == [
      "1,ann,x,1,2,-0.17,0.79,-1.72,1.38,4,42",
      "1,cy,x,0,2,-0.86,0.80,-2.42,0.71,6,8",
      "1,ann,y,2,2,0.86,0.80,-0.71,2.42,1,92",
      "1,di,y,1,2,0.17,0.79,-1.38,1.72,3,58",
      "1,ed,x,2,2,0.58,0.82,-1.03,2.20,2,75",
      "1,fay,y,0,2,-0.58,0.82,-2.20,1.03,5,25",
    ]
  })
}

test "versions with no chain of shared questions are ranked apart" with scenarios {
  with_tool(() => {
    write_versions_with_markers()
    expect ranked_rows("--not-shown NA") == [
      "1,ann,x,2,2,0.73,0.83,-0.89,2.35,1,83",
      "1,bob,x,1,2,0.00,0.81,-1.59,1.59,2,50",
      "1,cy,x,0,2,-0.73,0.83,-2.35,0.89,3,17",
      "2,di,y,2,2,0.42,0.89,-1.32,2.17,1,75",
      "2,ed,y,1,2,-0.34,0.88,-2.07,1.38,2,25",
    ]
    report = run_command("responses key --not-shown NA --rank").stdout
    expect has_row(report, "di y 2 2 0.42 0.89 -1.32 2.17 1 75")
  })
}

const easy_and_hard_bank = "2,q1,A,-2,1.2\n2,q2,B,-1.5,1\n2,q3,C,1,2\n2,q4,D,2,1.5\n"

test "versions that only a bank links are ranked together, and a class of one gets 50"
    with scenarios {
  with_bank(() => {
    write_file("bank", bank_header + easy_and_hard_bank)
    write_file(
      "responses",
      "{responses_header}ann,easy,q1,A\nann,easy,q2,B\nbob,easy,q1,A\nbob,easy,q2,C\n"
        + "cy,easy,q1,B\ncy,easy,q2,C\ndi,hard,q3,C\ndi,hard,q4,A\ned,hard,q3,A\ned,hard,q4,A\n"
        + "fay,hard,q3,C\nfay,hard,q4,D\n",
    )
    expect ranked_rows("--bank bank") == [
      "2,ann,easy,2,2,0.23,0.91,-1.55,2.01,3,58",
      "2,bob,easy,1,2,-0.54,0.85,-2.21,1.12,5,25",
      "2,cy,easy,0,2,-1.36,0.80,-2.93,0.21,6,8",
      "2,di,hard,1,2,0.88,0.66,-0.42,2.18,2,75",
      "2,ed,hard,0,2,-0.21,0.85,-1.89,1.46,4,42",
      "2,fay,hard,2,2,1.52,0.66,0.22,2.83,1,92",
    ]

    write_file("responses", "{responses_header}ann,hard,q3,C\nann,hard,q4,D\n")
    expect ranked_rows("--bank bank") == ["2,ann,hard,2,2,1.52,0.66,0.22,2.83,1,50"]
  })
}

test "abilities that print alike are tied, even on either side of zero" with scenarios {
  with_bank(() => {
    write_file(
      "bank",
      "{bank_header}1,q1,A,0.01,1\n1,q2,B,0.01,1\n1,q3,C,-0.01,1\n1,q4,D,-0.01,1\n",
    )
    write_file(
      "responses",
      "{responses_header}ann,x,q1,A\nann,x,q2,C\nbob,y,q3,C\nbob,y,q4,A\ncy,x,q1,B\ncy,x,q2,C\n",
    )
    expect ranked_rows("--bank bank") == [
      "1,ann,x,1,2,0.00,0.82,-1.60,1.60,1,67",
      "1,bob,y,1,2,0.00,0.82,-1.60,1.60,1,67",
      "1,cy,x,0,2,-0.67,0.83,-2.30,0.96,3,17",
    ]
  })
}

// These difficulties put the ability within a rounding error of 0.625, so that adding up the marks
// in the file's order printed 0.62 for some of these students and 0.63 for others.
test "the same answers get the same rank, whatever the order of their rows" with scenarios {
  with_bank(() => {
    difficulty = each("0.21334792355095833", "0.21334792355095875", "0.21334792355095894")
    write_file("bank", "{bank_header}1,q1,A,1,2.5\n1,q2,B,-1,1.7\n1,q5,A,{difficulty},1.1\n")
    var rows: Text = responses_header
    for order in "125 152 215 251 512 521".words() {
      for digit in order.chars { rows += "s{order},x,q{digit},A\n" }
    }

    write_file("responses", rows)
    endings = ranked_rows("--bank bank").map(row => "{row.cut_text(",x,").1 else row}")
    expect endings == List.filled(6, endings[0]) and endings[0].ends_with(",1,50")
  })
}

// Each student answers s1 to s3, and then three questions of the upper version if two of those were
// right, or else of the lower.
fn two_stage_rows() -> Text {
  sittings = "DDCCCA AAACDA BADCDB ABADAB DBBCDA ABDCCB BDBABB ABCDAD ACCDAA ACACAA DCBCDD ADDBDC "
    + "ABADAB DDBCDA AABDDA ABCDAC ABBDAB ABDDCD AACDAB ABCDAC ABCBBB"
  var rows: Text = responses_header
  for student, answers in sittings.words().list() {
    version = if [0, 1, 2].count(i => answers[i] == "ABC"[i]) >= 2 { "upper" } else { "lower" }
    for i, answer in answers.char_list() {
      question = if i < 3 { "s{i + 1}" } else { "{version[..1]}{i - 2}" }
      rows += "p{(student + 1).zero_pad(2)},{version},{question},{answer}\n"
    }
  }

  rows
}

const two_stage_key = "question,answer\ns1,A\ns2,B\ns3,C\nu1,D\nu2,A\nu3,B\nl1,C\nl2,D\nl3,A\n"

const two_stage_note = "Some versions' scores on the shared questions don't overlap. If that score "
  + "chose each student's version, use --two-stage."

test "the last note suggests --two-stage, unless the shared scores overlap" with scenarios {
  with_tool(() => {
    write_file("key", two_stage_key)
    report = run_command("- key", input: two_stage_rows()).stdout
    expect unwrapped(report).contains("allow for that. Note: {two_stage_note} Suspect questions")

    tied = run_command("- key", input: two_stage_rows().replace("p01,lower,s1,D", "p01,lower,s1,A"))
    expect tied.exit_code == 0 and not tied.stdout.contains("two-stage")
  })
}

test "--two-stage ranks the versions as one class, and a shared student is no link" with scenarios {
  with_tool(() => {
    write_file("key", "{two_stage_key}x1,A\nx2,B\n")
    write_file(
      "responses",
      "{two_stage_rows()}p01,extra,x1,A\np01,extra,x2,B\np02,extra,x1,A\np02,extra,x2,C\n",
    )
    expect ranked_rows("--two-stage") == [
      "1,p01,lower,3,6,-0.33,0.65,-1.60,0.94,14,36",
      "1,p02,lower,4,6,0.04,0.66,-1.26,1.34,9,60",
      "1,p03,lower,2,6,-0.99,0.64,-2.25,0.27,19,10",
      "1,p04,upper,5,6,0.61,0.68,-0.73,1.94,4,79",
      "1,p05,lower,4,6,-0.01,0.66,-1.30,1.29,10,55",
      "1,p06,upper,3,6,-0.44,0.63,-1.67,0.79,16,26",
      "1,p07,lower,0,6,-1.71,0.68,-3.04,-0.37,21,2",
      "1,p08,upper,5,6,1.02,0.72,-0.39,2.44,1,93",
      "1,p09,upper,4,6,0.50,0.67,-0.82,1.82,8,64",
      "1,p10,lower,3,6,-0.27,0.65,-1.54,1.01,13,40",
      "1,p11,lower,2,6,-0.99,0.64,-2.25,0.27,19,10",
      "1,p12,lower,2,6,-0.89,0.64,-2.14,0.37,18,17",
      "1,p13,upper,5,6,0.61,0.68,-0.73,1.94,4,79",
      "1,p14,lower,3,6,-0.47,0.64,-1.73,0.80,17,21",
      "1,p15,lower,3,6,-0.36,0.65,-1.63,0.90,15,31",
      "1,p16,upper,5,6,1.02,0.72,-0.39,2.44,1,93",
      "1,p17,upper,5,6,0.61,0.68,-0.73,1.94,4,79",
      "1,p18,upper,3,6,-0.03,0.64,-1.28,1.22,12,45",
      "1,p19,upper,5,6,0.59,0.68,-0.75,1.92,7,69",
      "1,p20,upper,5,6,1.02,0.72,-0.39,2.44,1,93",
      "1,p21,upper,4,6,-0.02,0.64,-1.28,1.23,11,50",
      "2,p01,extra,2,2,0.42,0.89,-1.32,2.17,1,75",
      "2,p02,extra,1,2,-0.34,0.88,-2.07,1.38,2,25",
    ]
  })
}

test "however a score chose the versions, there's a note, and --two-stage is fair" with scenarios {
  with_tool(() => {
    (shared, cuts) = each((3, [2, 4]), (5, [3, 6]), (10, [4, 7]))
    harder_by = each(0.0, 0.7)
    own = [0.0, harder_by, 2.0 * harder_by].flat_map(by => even_pool(20, by - 2.0, by + 1.5))
    pool = even_pool(shared, -1.0, 1.0) + own
    class = one_version(pool, 800)
    write_file("key", "question,answer\n" + List.filled_by(pool.size, i => "q{i},A\n").join(""))

    var rows: Text = responses_header
    for sitting in class.book.sittings {
      score = sitting.marks[..shared].count(mark => mark.is_right)
      version = cuts.count(cut => score >= cut)
      for mark in sitting.marks[..shared] + sitting.marks[shared + 20 * version..][..20] {
        rows += "{sitting.student},v{version},q{mark.question},{mark.answer}\n"
      }
    }

    expect unwrapped(run_command("- key --csv versions", input: rows).stderr)
      .ends_with(two_stage_note)

    printed = run_command("- key --two-stage --csv abilities", input: rows).stdout
    var held = 0
    for i, cells in csv.rows(printed, ',')[1..] {
      [low, high] =
        cells.last_items(2).filter_map(cell => cell.to_float()) else panic("no interval")
      if low <= class.abilities[i] <= high { held += 1 }
    }

    expect 0.92 < F64(held) / 800.0 < 0.98
  })
}

type Cliques = List<Clique<12>> where it.size <= 6

test "--two-stage is like having no version column, but for the labels" (cliques: Cliques)
    with scenarios {
  with_tool(() => {
    class = responses_of(cliques)
    unversioned = class.map(response => Response { ..response, version: "" })
    write_file("key", "question,answer\nq0,A\nq1,A\nq2,A\nq3,A\n")
    write_file("bank", bank_header + each("", "1,q1,A,0.5,1.5\n"))
    for contents in export.Contents.all {
      command = "- key --bank bank --csv {contents.name}"
      var found = run_command("{command} --two-stage", input: csv_of(class))
      if contents is :abilities {
        for version in Version.all {
          found.stdout = found.stdout.replace(",{version.cell},", ",,")
        }
      }

      expect found == run_command(command, input: csv_of(unversioned))
    }
  })
}

const example_key: [u8] = embed "../examples/key.csv"
const example_responses: [u8] = embed "../examples/responses.csv"

// Writes the example with q09 as its only shared question. Nine students of each term may be late.
fn write_weakly_linked_terms(q09_key: Str, has_late_sittings: Bool) {
  var rows: Text = responses_header
  for cells in csv.rows(example_responses.utf8_lossy(), ',')[1..] {
    [student, term, question, answer] = cells else panic("there are four columns")
    if term == "autumn" and "q09" < question <= "q16" { continue }

    is_late = has_late_sittings and (student <= "s009" or "s151" <= student <= "s159")
    rows += "{student},{term}{if is_late { "-late" } else { "" }},{question},{answer}\n"
  }

  write_file("responses", rows)
  write_file("key", example_key.utf8_lossy().replace("q09,A", "q09,{q09_key}"))
}

test "late sittings don't hide a weak link" with scenarios {
  with_tool(() => {
    (q09_key, link_error) = each(("A", 0.4), ("B", 10.0))
    write_weakly_linked_terms(q09_key, has_late_sittings: each(false, true))
    printed = run_command("responses key --csv versions")
    ["1", "spring", _, _, _, cell] = csv.rows(printed.stdout, ',')[2] else panic("spring is second")
    expect cell.to_float() is some(found) and (found - link_error).abs() < 0.03
    expect printed.stderr.contains("Versions that are only weakly linked to autumn: spring")
  })
}

// Each entry has a question, and a letter for the answer of each student who was shown it.
fn class_rows(version: Str, questions: [(Str, Text)]) -> Text {
  var rows = ""
  for (question, answers) in questions {
    for student, answer in answers.char_list() {
      rows += "s{student},{version},{question},{answer}\n"
    }
  }

  rows
}

fn saved_rows(options: Str = "") -> Text {
  printed = run_command("responses key --csv bank {options}")
  expect printed.exit_code == 0 and printed.stderr.contains("weakly")
  unwrapped(printed.stdout.strip_prefix(bank_header) else panic("the header is missing"))
}

test "a weakly linked version's own questions aren't banked" with scenarios {
  with_tool(() => {
    write_weakly_linked_terms("B", has_late_sittings: false)
    expect saved_rows()
      == "1,q17,C,-0.7820,1.3126 1,q18,C,-0.3255,1.4325 1,q19,B,-0.1574,2.0734 "
        + "1,q20,B,-0.0715,0.8424 1,q22,A,0.1791,1.4832 1,q23,C,0.5346,1.8488 1,q24,D,1.0155,1.1643"

    write_weakly_linked_terms("A", has_late_sittings: true)
    expect saved_rows()
      == "1,q09,A,-1.2584,0.8960 1,q17,C,-0.7034,1.3440 1,q18,C,-0.2560,1.5292 "
        + "1,q19,B,-0.0980,2.1244 1,q20,B,-0.0154,0.9206 1,q22,A,0.2306,1.4717 1,q23,C,0.5549,2.0199 "
        + "1,q24,D,1.0160,1.2351"
  })
}

test "nor are they when the weak link is to the bank" with scenarios {
  with_tool(() => {
    write_file("key", "question,answer\nold,C\nn1,A\nn2,B\nn3,C\nn4,D\n")
    write_file("bank", "{bank_header}2,old,C,-1,0.5\n")
    write_file(
      "responses",
      responses_header + class_rows("v", [
        ("old", "CBACCCBDCABBBDCBBCCCACCCDCCCACACCCCCBCDCCACCCBAABADCBCC"),
        ("n1", "AADCCABAAABAAADAAAAAACAADBAAAAADAABAAAAAAADACBAADACAAAA"),
        ("n2", "BBABBBDBBBABDBCDBCBAADBBDCBBBBBCBBABBBBBCBAADDCACBABBBB"),
        ("n3", "CCABACACCACCDBDDCCCCBCBADCCCBACACBDCDDCCCCDAADDBBABDACC"),
        ("n4", "DDCBCDBCDAABCBCCDDABACDDBDDDABDAABCBBBCDDBCBACCCBCADBAD"),
      ]),
    )
    expect saved_rows("--bank bank") == "2,old,C,-1,0.5"
  })
}

test "questions that a firmly linked version answered too are still banked" with scenarios {
  with_tool(() => {
    var rows: Text = responses_header
    for (version, n1, n2, n3, n4) in [
      ("a", "ADBCDDBADAA", "BCDBCBDBABB", "CBBBCDDCBCC", "DCBCCABCDBD"),
      ("b", "AAAAADAABD", "BBBBBCBBBA", "CDCCCDCCAA", "ACDDBCDDDB"),
      ("c", "CDAAAAAACA", "AABBBCDACB", "DACACDCACC", "AABBDADAAA"),
      ("d", "AAACAACAAA", "BBBDBBDBCA", "CCCACBBDDD", "CBDADDBCAB"),
      ("e", "AAADAABAAA", "DCBBABDAAB", "CCAADCCDBD", "ACDDCDCDDD"),
    ] {
      rows += class_rows(version, [("n1", n1), ("n2", n2), ("n3", n3), ("n4", n4)])
    }

    write_file("key", "question,answer\nn1,A\nn2,B\nn3,C\nn4,D\n")
    write_file("responses", rows)
    expect saved_rows()
      == "1,n1,A,-0.5796,1.9153 1,n2,B,-0.1714,1.8261 1,n3,C,0.1094,1.4723 1,n4,D,0.5540,1.2032"
  })
}
