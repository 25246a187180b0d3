// What the report and the exports say of a class: its notes, suspects and levels.
import csv
import server/scenarios { CommandResult, read_file }
import ../classes { responses_in }
import ../gradebook { Response }
import ../main { run_on, sample_class, with_tool, write_key }
import ../printed { has_row }
import ./ranks { two_small_versions }

test "a student with answers in one version isn't listed as having none" with scenarios {
  with_tool(() => {
    class = responses_in("""
      student version q1
      ann     X       _
      ann     Y       A
      bo      X       _
      """)
    expect run_on(class).stdout.contains("and so no estimate: bo.\n")
  })
}

test "versions with no shared questions are reported apart" with scenarios {
  with_tool(() => {
    class = responses_in("""
      student version q1 q2
      ann     X       A  .
      bo      Y       .  C
      cy      Y       .  _
      """)
    [summary, first, second] =
      run_on(class).stdout.split_text("\nSCALE ").list() else panic("there should be two scales")
    expect summary.contains("No chain of shared questions links all the students")
    expect summary.contains("Students with no answers to count, and so no estimate: cy.")
    expect summary.contains("Questions in the key that nobody answered: q3.")
    expect first.starts_with("1: 1 student, 1 question\n") and second.starts_with("2: ")
    expect not first.contains("Versions")
    expect has_row(first, "ann X 1 1") and not first.contains("bo ")
    expect has_row(second, "bo Y 0 1") and not second.contains("ann ")
  })
}

// Student n gets the first n % 7 of q1 to q6 right. Those who get 3 or more also know that q7 is B.
fn miskeyed_class() -> List<Response> {
  var class = List<Response>()
  for n in 0..70 {
    answers = List.filled_by(6, i => if i < n % 7 { "A" } else { "C" })
      + [if n % 7 >= 3 { "B" } else { "A" }]
    for i, answer in answers {
      class.push(Response { student: "s{n}", version: "", question: "q{i + 1}", answer })
    }
  }

  class
}

const miskeyed_key = "q1,A q2,A q3,A q4,A q5,A q6,A q7,A"

test "a wrong key is flagged, and still used for marking" with scenarios {
  with_tool(() => {
    write_key(miskeyed_key)
    key = read_file("key")
    report = run_on(miskeyed_class()).stdout
    expect has_row(report, "q7: likely wrong key. The key says A, but stronger students prefer B.")
    expect has_row(report, "A key 30 43 0") and has_row(report, "B wrong 40 57 100")
    expect has_row(report, "q7 A 30 70")
    expect has_row(report, "s0 1 7") and has_row(report, "s6 6 7")
    expect read_file("key") == key
  })
}

test "a weak link and a slipped key are noted, in the report and beside an export" with scenarios {
  with_tool(() => {
    // The versions share only q3, which everyone gets right, and most students answer B to the
    // rest.
    var class = List<Response>()
    for n in 0..30 {
      (version, question) = if n < 20 { ("X", "q1") } else { ("Y", "q2") }
      answer = if n % 3 == 0 { "A" } else { "B" }
      class.push(Response { student: "s{n}", version, question, answer })
      class.push(Response { student: "s{n}", version, question: "q3", answer: "A" })
    }

    write_key("q1,A q2,A q3,A")
    printed = each(run_on(class).stdout, run_on(class, "--csv versions").stderr)
    expect printed.contains("Versions that are only weakly linked to X: Y.")
    expect printed.contains("On most questions a wrong option is more popular than the key.")
  })
}

// Both versions' students answer alike, but the keys of b's own questions are reversed.
const reversed_version_grid: [u8] = embed "classes/reversed_version.txt"

test "a version whose own keys are reversed is named, and no number changes" with scenarios {
  with_tool(() => {
    write_key("s1,T a1,T a2,F a3,T b1,F b2,T b3,F")
    expect run_on(responses_in(reversed_version_grid), "--csv questions") == CommandResult {
      exit_code: 0,
      stdout: """
        scale,question,key,right,shown,difficulty,sharpness
        1,s1,T,15,21,-1.28,0.81
        1,a1,T,9,11,-1.92,0.88
        1,a2,F,8,11,-1.03,1.13
        1,a3,T,7,11,-0.52,1.22
        1,b1,F,2,10,1.33,1.12
        1,b2,T,3,10,0.80,1.11
        1,b3,F,4,10,0.43,0.87

        """,
      stderr: """
        Note: (scale 1) Versions that are only weakly linked to a: b. Compare their students with others
              cautiously, or add more shared questions.
        Note: (scale 1) Questions with fewer than 50 answers: 7 of 7. Their numbers are rough, and the error
              bars don't allow for that.
        Note: (scale 1) Versions where a wrong option is more popular than the key on most questions: b.
              Check their keys.

        """,
    }
  })
}

test "small versions are compared with a note, after the scale's other notes" with scenarios {
  with_tool(() => {
    printed = run_on(two_small_versions)
    expect printed.exit_code == 0
      and printed.stdout.lines()[2..7] == [
        "SCALE 1: 4 students, 3 questions",
        "Note: Questions with fewer than 50 answers: 3 of 3. Their numbers are rough, and the error bars",
        "      don't allow for that.",
        "Note: Versions with fewer than 10 students: 2. They're fitted as one group, so compare cautiously.",
        "",
      ]
    expect has_row(printed.stdout, "ann x 2 2 0.46 0.86 -1.23 2.15")
    expect has_row(printed.stdout, "di y 0 2 -0.71 0.80 -2.28 0.85")
  })
}

test "control characters in the input never reach the terminal" with scenarios {
  with_tool(() => {
    write_key(miskeyed_key.replace("q7", "q7\u{1b}"))
    class = miskeyed_class().map(response => Response {
      ..response,
      student: response.student.replace("s1", "s1\u{1b}"),
      question: response.question.replace("q7", "q7\u{1b}"),
      answer: response.answer.replace("B", "B\u{1b}"),
    })

    report = run_on(class).stdout
    expect report.contains("likely wrong key") and not report.contains("\u{1b}")
  })
}

test "control characters in a name that a note lists never reach the terminal" with scenarios {
  with_tool(() => {
    class =
      sample_class + [Response { student: "cy\u{1b}", version: "", question: "q1", answer: "" }]
    report = run_on(class).stdout
    expect report.contains("no estimate: cy") and not report.contains("\u{1b}")
  })
}

test "poorly measured levels are judged by --max-error" with scenarios {
  with_tool(() => {
    write_key(miskeyed_key)
    expect has_row(
      run_on(miskeyed_class(), "--max-error 0.6").stdout,
      "At -3.0 to -2.0 and 2.0 to 3.0, the pool needs more",
    )
    expect run_on(miskeyed_class()) == run_on(miskeyed_class(), "--max-error 0.5")
    expect not run_on(miskeyed_class(), "--max-error 0.999").stdout.contains("poor:")
    expect run_on(miskeyed_class(), "--csv levels").stdout.contains("poor:")
    expect not run_on(miskeyed_class(), "--csv levels --max-error 0.999").stdout.contains("poor:")
    for bad in ["0", "1", "nan"] {
      refused = run_on(miskeyed_class(), "--max-error {bad}")
      expect refused.exit_code == 2 and refused.stdout == ""
    }

    expect run_on(sample_class, "--max-error 1").stderr.contains("must be between 0 and 1")
  })
}

test "a table is printed as CSV, and the notes go to standard error" with scenarios {
  with_tool(() => {
    class = [
      Response { student: "Lee, Ann", version: "", question: "q1", answer: "A" },
      Response { student: "-x7", version: "", question: "q2", answer: "=1+1" },
    ]
    printed = run_on(class, "--csv abilities")
    [header, first, second] = printed.stdout.lines() else panic("there should be two rows")
    expect header == "scale,student,version,right,shown,ability,error,low,high"
    expect first.starts_with("1,\"Lee, Ann\",,1,1,0.")
    expect second.starts_with("2,-x7,,0,1,-0.")
    expect printed.stderr.starts_with("Note: No chain of shared questions")
    expect run_on(class, "--csv options").stdout.contains("'=1+1")
  })
}

test "each table can be exported" with scenarios {
  with_tool(() => {
    write_key(miskeyed_key)
    for (name, row) in [
      ("questions", "1,q7,A,30,70,,-"),
      ("suspects", "1,q7,A,likely wrong key,B,-"),
      ("options", "1,q7,B,wrong,40,57,100,"),
      ("levels", "1,-3.00,"),
      ("versions", "1,(unnamed),70,0.00,1.00,0.00"),
    ] {
      printed = csv.rows(run_on(miskeyed_class(), "--csv {name}").stdout, ',')
      expect printed.any(cells => cells.join(",").starts_with(row))
    }
  })
}

const two_suspects_grid: [u8] = embed "classes/two_suspects.txt"

test "the most telling suspect is listed first" with scenarios {
  with_tool(() => {
    write_key("q1,A q2,B q3,C q4,E q5,A")
    printed = run_on(responses_in(two_suspects_grid), "--csv suspects")
    expect printed.exit_code == 0
      and printed.stdout.lines() == [
        "scale,question,key,concern,rival,sharpness",
        `"1","q5","A","likely wrong key","C","-0.06"`,
        "1,q4,E,key never chosen,,0.94",
      ]
  })
}
