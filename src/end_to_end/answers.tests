// Which answers the tool counts, and how it matches them with the key.
import csv
import server/scenarios { CommandResult, run_command, write_file }
import ../classes { csv_of, responses_in, with_answer }
import ../main { run_on, with_tool, write_key }
import ../printed { has_row }

test "only the questions that were shown are counted" with scenarios {
  with_tool(() => {
    grid = """
      student q1 q2 q3
      ann     A  B  x
      bo      .  C  _
      """
    expect has_row(run_on(responses_in(grid)).stdout, "bo 0 1")
    expect has_row(run_on(responses_in(grid), "--blank-is-wrong").stdout, "bo 0 2")
    expect run_on(responses_in(grid), "--not-shown x")
      == run_on(responses_in(grid.replace("x", "_")))
  })
}

test "every marker is left out, and the rows are counted in a note" with scenarios {
  with_tool(() => {
    class = responses_in("""
      student q1 q2 q3
      ann     A  NA ?
      """)
    report = run_on(class, "--not-shown NA --not-shown ?").stdout
    expect has_row(report, "ann 1 1")
    expect report.contains("Note: Rows left out as blank or not shown: 2.\n")
  })
}

// The next two are about the spaces in a file, so they spell it out.

test "a marker is left out even if it's given with the spaces that the file has" with scenarios {
  with_tool(() => {
    rows = "student, question, answer\nann, q1, A\nann, q2, NA\n"
    expect has_row(run_command("- key --not-shown ' NA'", input: rows).stdout, "ann 1 1")
  })
}

test "a marker of just a space is left out, even with --blank-is-wrong" with scenarios {
  with_tool(() => {
    rows = "student,question,answer\nann,q1,A\nann,q2, \n"
    report = run_command("- key --not-shown ' ' --blank-is-wrong", input: rows).stdout
    expect has_row(report, "ann 1 1")
  })
}

// Two unrelated versions, exported with NA for each question that wasn't shown.
pub const marked_versions = responses_in("""
  student version q1 q2 q3 q4
  ann     x       A  B  NA NA
  bob     x       A  C  NA NA
  cy      x       B  C  NA NA
  di      y       NA NA C  D
  ed      y       NA NA A  D
  """)

pub const marked_versions_key = "q1,A q2,B q3,C q4,D"

test "a forgotten marker is refused at its first row" with scenarios {
  with_tool(() => {
    write_key(marked_versions_key)
    write_file("responses", csv_of(marked_versions))
    expect run_command(each("responses key", "responses key --csv abilities")) == CommandResult {
      exit_code: 1,
      stderr: "calibrate: responses: line 4: the answer NA may mean that the question wasn't "
        + "shown. Use --not-shown to leave it out, or --real-answer to mark it\n",
    }
  })
}

test "an answer that both --not-shown and --real-answer name is left out" with scenarios {
  with_tool(() => {
    write_key(marked_versions_key)
    printed = run_on(marked_versions, "--not-shown NA --real-answer NA --csv abilities")
    expect printed.exit_code == 0
      and printed.stdout.lines() == [
        "scale,student,version,right,shown,ability,error,low,high",
        "1,ann,x,2,2,0.73,0.83,-0.89,2.35",
        "1,bob,x,1,2,0.00,0.81,-1.59,1.59",
        "1,cy,x,0,2,-0.73,0.83,-2.35,0.89",
        "2,di,y,2,2,0.42,0.89,-1.32,2.17",
        "2,ed,y,1,2,-0.34,0.88,-2.07,1.38",
      ]
  })
}

test "a real answer has to be named in the case that the file has" with scenarios {
  with_tool(() => {
    write_key(marked_versions_key)
    class = with_answer(marked_versions, "ed", "q2", "n/a")
    options = "--not-shown NA --real-answer N/A"
    refused = run_on(class, options)
    expect refused.exit_code == 1 and refused.stdout == ""
    expect refused.stderr.contains("line 19: the answer n/a may mean")
    expect has_row(run_on(class, "{options} --real-answer n/a").stdout, "ed y 1 3")
  })
}

test "a missing value is marked if it's the key or a real answer" with scenarios {
  with_tool(() => {
    write_key("q1,NaN q2,A")
    class = responses_in("""
      student version q1  q2
      ann     x       NaN A
      bob     x       NaN null
      cy      x       0   null
      di      x       NaN A
      """)
    printed = run_on(class, "--real-answer ' null ' --csv abilities")
    expect printed.exit_code == 0
      and printed.stdout.lines() == [
        "scale,student,version,right,shown,ability,error,low,high",
        "1,ann,x,2,2,0.55,0.83,-1.08,2.18",
        "1,bob,x,1,2,-0.21,0.80,-1.77,1.35",
        "1,cy,x,0,2,-0.93,0.80,-2.49,0.63",
        "1,di,x,2,2,0.55,0.83,-1.08,2.18",
      ]
  })
}

test "a one-letter answer is matched and printed as its capital, in any alphabet" with scenarios {
  with_tool(() => {
    write_key("q1,б q2,É q3,ß q4,да")
    class = responses_in("""
      student version q1 q2 q3 q4
      ann     x       Б  é  ß  да
      bob     x       б  É  ß  ДА
      cy      x       б  а  SS да
      di      x       в  А  SS нет
      """)
    printed = run_on(class, "--csv questions")
    expect printed.exit_code == 0
      and printed.stdout.lines() == [
        "scale,question,key,right,shown,difficulty,sharpness",
        "1,q1,Б,3,4,-1.03,1.32",
        "1,q2,É,2,4,0.01,1.34",
        "1,q3,ß,2,4,0.01,1.34",
        "1,q4,да,2,4,0.01,0.99",
      ]
    options = csv.rows(run_on(class, "--csv options").stdout, ',')
    expect options.any(cells => cells.join(",").starts_with("1,q2,А,wrong,2,"))
  })
}

test "with --exact-case, answers and keys are matched and printed as written" with scenarios {
  with_tool(() => {
    write_key("q1,g q2,Ω q3,N")
    class = responses_in("""
      student version q1 q2 q3
      ann     x       g  Ω  N
      bob     x       g  ω  N
      cy      x       G  ω  n
      di      x       G  Ω  Y
      ed      x       g  ω  n
      """)
    printed = run_on(class, "--exact-case --not-shown n --csv questions")
    expect printed.exit_code == 0
      and printed.stdout.lines() == [
        "scale,question,key,right,shown,difficulty,sharpness",
        "1,q1,g,3,5,-0.44,1.12",
        "1,q2,Ω,2,5,0.63,0.70",
        "1,q3,N,2,3,-0.56,1.11",
      ]
    expect run_on(class, "--not-shown n").exit_code == 1
  })
}

test "a version column whose cells are all empty is the same as none" with scenarios {
  with_tool(() => {
    expect run_command("- key", input: "student,version,question,answer\nann,,q1,A\nbo,,q1,B\n")
      == run_command("- key", input: "student,question,answer\nann,q1,A\nbo,q1,B\n")
  })
}

test "with --blank-is-wrong, a blank is listed among the wrong options" with scenarios {
  with_tool(() => {
    class = responses_in("""
      student version q1 q2 q3
      ann     x       A  B  D
      bob     x       A  _  D
      cy      x       B  B  A
      di      x       C  _  A
      ed      x       A  B  D
      """)
    printed = run_on(class, "--blank-is-wrong --csv options")
    expect printed.exit_code == 0
      and printed.stdout.lines() == [
        "scale,question,option,role,chosen,percent_of_all,percent_of_strong,mean_ability",
        "1,q1,A,key,3,60,67,0.03",
        "1,q1,B,wrong,1,20,33,0.29",
        `"1","q1","C","wrong","1","20","0","-0.50"`,
        "1,q2,B,key,3,60,67,0.03",
        `"1","q2","(blank)","wrong","2","40","33","-0.11"`,
        "1,q3,C,key,0,0,0,",
        `"1","q3","A","wrong","2","40","0","-0.49"`,
        "1,q3,D,wrong,3,60,100,0.30",
      ]
  })
}

test "a second attempt is refused, but not after a blank or in another version" with scenarios {
  with_tool(() => {
    class = responses_in("""
      student version q1 q2
      ann     x       A  .
      ann     y       B  .
      ann     x       .  _
      ann     x       .  B
      ann     x       A  .
      """)
    expect run_on(class) == CommandResult {
      exit_code: 1,
      stderr: "calibrate: -: line 6: student ann has already answered question q1\n",
    }
  })
}
