// Reading a bank, fitting a class around it, and saving it again.
import server/scenarios { CommandResult, run_command, write_file }
import ../classes { responses_in, with_answer }
import ../gradebook { Response }
import ../main { run_on, with_tool, write_key }
import ../printed { has_row }

pub const bank_header = "scale,question,key,difficulty,sharpness\n"

// n3 has the wrong key, n5 has 50 answers, and n6 has 49.
const first_term_grid: [u8] = embed "classes/first_term.txt"
const first_term = responses_in(first_term_grid)
const first_term_key = "n1,A n2,B n3,A n4,D n5,A n6,B"

fn first_term_bank(scale: Int) -> Text {
  ["n1,A,-2.9076,0.5013", "n2,B,-0.2587,1.3578", "n4,D,0.4460,0.6651", "n5,A,-0.9304,1.3769"]
    .map(row => "{scale},{row}\n")
    .join("")
}

test "the sound questions with 50 or more answers are banked" with scenarios {
  with_tool(() => {
    write_key(first_term_key)
    printed = run_on(first_term, "--csv bank")
    expect printed.exit_code == 0 and printed.stdout == bank_header + first_term_bank(1)
  })
}

const sample_bank = """
  scale,question,key,difficulty,sharpness
  3,q1,A,-1.2500,1.4000
  3,q2,B,0.3,0.9
  1,r1,A,0.0000,1.0000
  3,q3,c,0.8000,2.1000
  3,q4,D,1.5000,1.2000
  3,q5,A,-2,1.7
  3,old,B,2.5000,2.0000
  5,t1,C,-20,0.1

  """

const later_key = "q1,A q2,B q3,C q4,D q5,A r1,A u1,A u2,B"

// These two versions share no question, but all of theirs are on the bank's scale 3.
const banked_class = responses_in("""
  student version q1 q2 q3 q4
  ann     x       A  B  .  .
  bob     x       B  C  .  .
  cy      y       .  .  C  A
  di      y       .  .  C  D
  """)

const ann_alone = banked_class.filter(response => response.student == "ann")

const unlinked_class = responses_in("""
  student version u1 u2
  fay     u       A  B
  gus     u       A  C
  hal     u       B  C
  """)

// The machine starts with the sample bank, and a key that agrees with it.
pub fn with_bank(scene: fn()) {
  with_tool(() => {
    write_key(later_key)
    write_file("bank", sample_bank)
    scene()
  })
}

fn run_with_bank(class: [Response], options: Str = "") -> CommandResult {
  run_on(class, "--bank bank {options}")
}

test "a bank's scales keep their numbers, and the others follow its highest" with scenarios {
  with_bank(() => {
    on_other_scale = responses_in("""
      student version r1
      ed      z       A
      """)
    printed = run_with_bank(unlinked_class + banked_class + on_other_scale, "--csv abilities")
    expect printed.exit_code == 0
      and printed.stdout.lines() == [
        "scale,student,version,right,shown,ability,error,low,high",
        "1,ed,z,1,1,0.40,0.90,-1.36,2.16",
        "3,ann,x,2,2,0.52,0.86,-1.18,2.21",
        "3,bob,x,0,2,-1.02,0.79,-2.56,0.52",
        "3,cy,y,1,2,0.75,0.65,-0.51,2.02",
        "3,di,y,2,2,1.26,0.67,-0.05,2.57",
        "6,fay,u,2,2,0.73,0.83,-0.89,2.35",
        "6,gus,u,1,2,0.00,0.81,-1.59,1.59",
        "6,hal,u,0,2,-0.73,0.83,-2.35,0.89",
      ]
  })
}

test "the unlinked scales are numbered from the largest, if the bank leaves room" with scenarios {
  with_bank(() => {
    class = responses_in("""
      student version u1 u2
      fay     u       A  .
      gus     v       .  A
      hal     v       .  B
      """)
    expect run_with_bank(class, "--csv abilities").stdout.lines().map(line => line[..5]).join(" ")
      == "scale 6,gus 6,hal 7,fay"

    write_file("bank", "{bank_header}{Int.max_value() - 1},q1,A,0,1\n")
    refused = run_with_bank(class)
    expect refused.exit_code == 1 and refused.stderr.contains("leaves no number")
  })
}

test "a student who answered only banked questions gets the same estimate alone" with scenarios {
  with_bank(() => {
    printed = run_with_bank(ann_alone, "--csv abilities")
    expect printed.exit_code == 0
      and printed.stdout.lines()[1..] == ["3,ann,x,2,2,0.52,0.86,-1.18,2.21"]
  })
}

test "the given bank's rows are saved first, as they were written" with scenarios {
  with_bank(() => {
    write_key("{later_key} {first_term_key}")
    too_few = responses_in("""
      student version u1
      ann     x       A
      bob     x       C
      """)
    printed = run_with_bank(banked_class + too_few + first_term, "--csv bank")
    expect printed.exit_code == 0 and printed.stdout == sample_bank + first_term_bank(6)

    // A term later, n6 has its 50 answers, and joins the scale of the others. The newcomer is
    // strong and prefers C on n3, whose wrong key would otherwise be at the very edge of being
    // found.
    write_file("bank", printed.stdout)
    newcomer = responses_in("""
      student version n1 n2 n3 n4 n5 n6
      s60     w       A  B  C  D  A  B
      """)
    later = run_with_bank(first_term + newcomer, "--csv bank").stdout
    expect later.strip_prefix(printed.stdout) is some(added)
      and added.starts_with("6,n6,B,")
      and added.count("\n") == 1
  })
}

test "responses that chain two bank scales together are refused" with scenarios {
  with_bank(() => {
    class = responses_in("""
      student version q1 u1 r1
      ann     x       A  A  .
      bob     y       .  B  A
      """)
    expect run_with_bank(class, "--csv abilities") == CommandResult {
      exit_code: 1,
      stderr: "calibrate: -: shared questions chain the bank's scales 3 and 1 together, from "
        + "question q1 to question r1\n",
    }

    expect run_with_bank(with_answer(class, "bob", "r1", "")).exit_code == 0
  })
}

test "a bank is refused if its key differs, or if it can't be read" with scenarios {
  with_bank(() => {
    expect run_with_bank(banked_class, "--exact-case").stderr
      .contains("line 5: the key of question q3")
    expect run_command("- key --bank missing").exit_code == 2

    write_key(later_key.replace("q4,D", "q4,B"))
    expect run_with_bank(banked_class, "--csv abilities") == CommandResult {
      exit_code: 1,
      stderr: "calibrate: bank: line 6: the key of question q4 is D, but the key file has B\n",
    }
  })
}

test "an empty bank is the same as none" with scenarios {
  with_bank(() => {
    write_file("bank", bank_header)
    options = each("", "--csv versions", "--csv bank")
    expect run_with_bank(banked_class, options) == run_on(banked_class, options)
  })
}

test "each scale's first note says whether it's the bank's" with scenarios {
  with_bank(() => {
    banked = "This scale is the bank's, so 0 may not be this class's average."
    unlinked = "This scale isn't linked to the bank."
    report = run_with_bank(unlinked_class + banked_class).stdout
    expect report.contains("SCALE 3: 4 students, 4 questions\nNote: {banked}\n")
    expect report.contains("SCALE 6: 3 students, 2 questions\nNote: {unlinked}\n")
    expect report.count("This scale") == 2

    notes = run_with_bank(unlinked_class + banked_class, "--csv abilities").stderr
    expect notes.contains("(scale 3) {banked}") and notes.contains("(scale 6) {unlinked}")
  })
}

test "the note on few answers counts only new questions" with scenarios {
  with_bank(() => {
    expect not run_with_bank(banked_class).stdout.contains("fewer than 50")

    write_key("{later_key} {first_term_key}")
    bridge = responses_in("""
      student version n1
      ann     x       A
      """)
    report = run_with_bank(banked_class + first_term + bridge).stdout
    expect report.contains("Questions with fewer than 50 answers: 1 of 6.")
  })
}

test "even a single version has its link to the bank measured" with scenarios {
  with_bank(() => {
    report = run_with_bank(ann_alone).stdout
    expect report.contains("Versions that are only weakly linked to the bank: x.")

    // At ann's estimate, her two answers have an information of 0.341, and any link starts with
    // 0.01.
    (_, some(versions)) = report.cut_text("link error\n") else panic("the table is missing")
    expect has_row(versions, "x 1") and versions.lines()[0].ends_with(" 1.69")
  })
}

test "the pool includes the scale's unanswered banked questions in the key" with scenarios {
  with_bank(() => {
    printed = run_with_bank(banked_class, "--csv levels --max-error 0.7")
    expect printed.exit_code == 0
      and printed.stdout.lines() == [
        "scale,ability,quiz_error,pool_error,measured",
        "3,-3.00,0.96,0.80,poor: pool",
        "3,-2.50,0.93,0.72,poor: pool",
        "3,-2.00,0.90,0.67,poor: quiz",
        "3,-1.50,0.87,0.66,poor: quiz",
        "3,-1.00,0.85,0.68,poor: quiz",
        "3,-0.50,0.83,0.69,poor: quiz",
        "3,0.00,0.79,0.66,poor: quiz",
        "3,0.50,0.75,0.62,poor: quiz",
        "3,1.00,0.74,0.61,poor: quiz",
        "3,1.50,0.79,0.67,poor: quiz",
        "3,2.00,0.85,0.75,poor: pool",
        "3,2.50,0.90,0.82,poor: pool",
        "3,3.00,0.94,0.88,poor: pool",
      ]
  })
}

const drifted_grid: [u8] = embed "classes/drifted.txt"
const drifted_class = responses_in(drifted_grid)

const drifted_bank = """
  scale,question,key,difficulty,sharpness
  1,d1,A,0.2000,1.5000
  1,d2,B,1.2000,1.3000
  1,d3,C,0.5000,1.6000
  1,d4,D,0.9000,1.4000
  1,d5,A,-1.2000,1.2000
  1,d6,B,1.3000,1.7000
  1,d7,C,0.0000,1.4500

  """

test "drifted questions are suspect, and keep their numbers" with scenarios {
  with_bank(() => {
    write_key("d1,A d2,B d3,C d4,D d5,A d6,B d7,C")
    write_file("bank", drifted_bank)
    printed = run_with_bank(drifted_class, "--csv suspects")
    expect printed.exit_code == 0
      and printed.stdout.lines() == [
        "scale,question,key,concern,rival,sharpness",
        "1,d2,B,easier than banked,,1.30",
        "1,d5,A,harder than banked,,1.20",
      ]
    expect run_with_bank(drifted_class, "--csv bank").stdout == drifted_bank

    report = run_with_bank(drifted_class).stdout
    expect has_row(report, "d2 B 80 100 1.20 1.30")
  })
}

pub const two_question_bank = "{bank_header}2,k1,B,-0.5,1.2\n2,k2,C,0.4,1.8\n"
const fifty_on_bank_grid: [u8] = embed "classes/fifty_on_bank.txt"

test "new questions with 50 answers or with 49 are fitted around a bank" with scenarios {
  with_tool(() => {
    write_key("k1,B k2,C n1,A n2,D n3,B")
    write_file("bank", two_question_bank)
    printed = run_on(responses_in(fifty_on_bank_grid), "--bank bank --csv questions")
    expect printed.exit_code == 0
      and printed.stdout.lines() == [
        "scale,question,key,right,shown,difficulty,sharpness",
        "2,k1,B,32,50,-0.50,1.20",
        "2,k2,C,18,50,0.40,1.80",
        "2,n1,A,34,50,-0.50,2.92",
        "2,n2,D,20,50,0.54,0.81",
        "2,n3,B,25,49,-0.04,1.36",
      ]
    expect printed.stderr.contains("0 may not be this class's average")
  })
}
