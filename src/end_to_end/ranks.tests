// What --rank adds to the abilities.
import server/scenarios { CommandResult, write_file }
import ../classes { responses_in }
import ../export
import ../gradebook { Response }
import ../main { run_on, with_tool, write_key }
import ../printed { has_row }
import ./answers { marked_versions, marked_versions_key }
import ./banks { bank_header, with_bank }

const ranked_header = "scale,student,version,right,shown,ability,error,low,high,rank,percentile"

// Returns the rows below the header.
pub fn ranked_rows(class: [Response], options: Str = "") -> List<Text> {
  printed = run_on(class, "--rank --csv abilities {options}")
  lines = printed.stdout.lines()
  expect printed.exit_code == 0 and lines[0] == ranked_header
  lines[1..].map(line => "{line}")
}

test "ties share a rank, and the rows keep their order" with scenarios {
  with_tool(() => {
    class = responses_in("""
      student q1 q2 q3
      ann     A  B  A
      bob     B  A  A
      cy      A  B  C
      di      A  B  D
      ed      A  C  A
      """)
    expect ranked_rows(class) == [
      "1,ann,,2,3,0.28,0.77,-1.23,1.78,2,60",
      "1,bob,,0,3,-1.12,0.76,-2.61,0.37,5,10",
      "1,cy,,3,3,0.97,0.80,-0.59,2.53,1,90",
      "1,di,,2,3,0.28,0.77,-1.23,1.78,2,60",
      "1,ed,,1,3,-0.44,0.75,-1.91,1.03,4,30",
    ]
  })
}

pub const two_small_versions = responses_in("""
  student version q1 q2 q3
  ann     x       A  B  .
  bob     x       A  C  .
  cy      y       .  B  C
  di      y       .  A  A
  """)

test "the report ranks across versions, in two columns aligned to the right" with scenarios {
  with_tool(() => {
    (rest, _) = run_on(two_small_versions).stdout.cut_text("student  version")
    expect run_on(two_small_versions, "--rank") == CommandResult {
      exit_code: 0,
      stdout: rest + """
        student  version  right  shown  ability  error    low  high  rank  percentile
        ann      x            2      2     0.46   0.86  -1.23  2.15     2          63
        bob      x            1      2    -0.38   0.85  -2.05  1.29     3          38
        cy       y            2      2     0.70   0.80  -0.86  2.27     1          88
        di       y            0      2    -0.71   0.80  -2.28  0.85     4          13

        """,
    }
  })
}

test "--rank changes no other table, and no note" with scenarios {
  with_tool(() => {
    contents = each(export.Contents.all)
    plain = run_on(two_small_versions, "--csv {contents.name}")
    ranked = run_on(two_small_versions, "--csv {contents.name} --rank")
    expect ranked.exit_code == 0 and ranked.stderr == plain.stderr
    if contents is :abilities {
      expect ranked.stdout.lines().map(line => line.cut_last(',').0.cut_last(',').0)
        == plain.stdout.lines()
    } else {
      expect ranked.stdout == plain.stdout
    }

    if contents is :questions {
      expect ranked.stdout.lines()[1..]
        == ["1,q1,A,2,2,-2.96,0.98", "1,q2,B,2,4,0.00,1.15", "1,q3,C,1,2,-0.02,1.16"]
    }
  })
}

test "a student with two versions is ranked twice, and one with no estimate isn't" with scenarios {
  with_tool(() => {
    class = responses_in("""
      student version q1 q2 q3
      ann     x       A  C  .
      bob     x       _  _  .
      cy      x       B  C  .
      ann     y       .  B  C
      di      y       .  B  A
      ed      x       A  B  .
      fay     y       .  A  A
      """)
    expect ranked_rows(class) == [
      "1,ann,x,1,2,-0.17,0.79,-1.72,1.38,4,42",
      "1,cy,x,0,2,-0.86,0.80,-2.42,0.71,6,8",
      "1,ann,y,2,2,0.86,0.80,-0.71,2.42,1,92",
      "1,di,y,1,2,0.17,0.79,-1.38,1.72,3,58",
      "1,ed,x,2,2,0.58,0.82,-1.03,2.20,2,75",
      "1,fay,y,0,2,-0.58,0.82,-2.20,1.03,5,25",
    ]
  })
}

test "versions with no chain of shared questions are ranked apart" with scenarios {
  with_tool(() => {
    write_key(marked_versions_key)
    expect ranked_rows(marked_versions, "--not-shown NA") == [
      "1,ann,x,2,2,0.73,0.83,-0.89,2.35,1,83",
      "1,bob,x,1,2,0.00,0.81,-1.59,1.59,2,50",
      "1,cy,x,0,2,-0.73,0.83,-2.35,0.89,3,17",
      "2,di,y,2,2,0.42,0.89,-1.32,2.17,1,75",
      "2,ed,y,1,2,-0.34,0.88,-2.07,1.38,2,25",
    ]
    report = run_on(marked_versions, "--not-shown NA --rank").stdout
    expect has_row(report, "di y 2 2 0.42 0.89 -1.32 2.17 1 75")
  })
}

const easy_and_hard_bank = "2,q1,A,-2,1.2\n2,q2,B,-1.5,1\n2,q3,C,1,2\n2,q4,D,2,1.5\n"

test "versions that only a bank links are ranked together, and a class of one gets 50"
    with scenarios {
  with_bank(() => {
    write_file("bank", bank_header + easy_and_hard_bank)
    class = responses_in("""
      student version q1 q2 q3 q4
      ann     easy    A  B  .  .
      bob     easy    A  C  .  .
      cy      easy    B  C  .  .
      di      hard    .  .  C  A
      ed      hard    .  .  A  A
      fay     hard    .  .  C  D
      """)
    expect ranked_rows(class, "--bank bank") == [
      "2,ann,easy,2,2,0.23,0.91,-1.55,2.01,3,58",
      "2,bob,easy,1,2,-0.54,0.85,-2.21,1.12,5,25",
      "2,cy,easy,0,2,-1.36,0.80,-2.93,0.21,6,8",
      "2,di,hard,1,2,0.88,0.66,-0.42,2.18,2,75",
      "2,ed,hard,0,2,-0.21,0.85,-1.89,1.46,4,42",
      "2,fay,hard,2,2,1.52,0.66,0.22,2.83,1,92",
    ]

    alone = responses_in("""
      student version q3 q4
      ann     hard    C  D
      """)
    expect ranked_rows(alone, "--bank bank") == ["2,ann,hard,2,2,1.52,0.66,0.22,2.83,1,50"]
  })
}

test "abilities that print alike are tied, even on either side of zero" with scenarios {
  with_bank(() => {
    write_file(
      "bank",
      "{bank_header}1,q1,A,0.01,1\n1,q2,B,0.01,1\n1,q3,C,-0.01,1\n1,q4,D,-0.01,1\n",
    )
    class = responses_in("""
      student version q1 q2 q3 q4
      ann     x       A  C  .  .
      bob     y       .  .  C  A
      cy      x       B  C  .  .
      """)
    expect ranked_rows(class, "--bank bank") == [
      "1,ann,x,1,2,0.00,0.82,-1.60,1.60,1,67",
      "1,bob,y,1,2,0.00,0.82,-1.60,1.60,1,67",
      "1,cy,x,0,2,-0.67,0.83,-2.30,0.96,3,17",
    ]
  })
}

// These difficulties put the ability within a rounding error of 0.625, so that adding up the marks
// in the file's order printed 0.62 for some of these students and 0.63 for others.
test "the same answers get the same rank, whatever the order of their rows" with scenarios {
  with_bank(() => {
    difficulty = each("0.21334792355095833", "0.21334792355095875", "0.21334792355095894")
    write_file("bank", "{bank_header}1,q1,A,1,2.5\n1,q2,B,-1,1.7\n1,q5,A,{difficulty},1.1\n")
    var class = List<Response>()
    for order in "125 152 215 251 512 521".words() {
      for digit in order.chars {
        class.push(Response {
          student: "s{order}",
          version: "x",
          question: "q{digit}",
          answer: "A",
        })
      }
    }

    endings = ranked_rows(class, "--bank bank").map(row => "{row.cut_text(",x,").1 else row}")
    expect endings == List.filled(6, endings[0]) and endings[0].ends_with(",1,50")
  })
}
