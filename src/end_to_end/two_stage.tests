// What --two-stage does, and when a note suggests it.
import csv
import server/scenarios { write_file }
import ../classes { responses_in, with_answer }
import ../cliques { Clique, Version, responses_of }
import ../export
import ../gradebook { Response }
import ../main { run_on, with_tool, write_key }
import ../printed { unwrapped }
import ../synthetic { even_pool, one_version }
import ./banks { bank_header, two_question_bank }
import ./ranks { ranked_rows }

// Each student answers s1 to s3, and then three questions of the upper version if two of those were
// right, or else of the lower.
const two_stage_grid: [u8] = embed "classes/two_stage.txt"
const two_stage_class = responses_in(two_stage_grid)
const two_stage_key = "s1,A s2,B s3,C u1,D u2,A u3,B l1,C l2,D l3,A"

const two_stage_note = "Some versions' scores on the shared questions don't overlap. If that score "
  + "chose each student's version, use --two-stage."

test "the last note suggests --two-stage, unless the shared scores overlap" with scenarios {
  with_tool(() => {
    write_key(two_stage_key)
    report = run_on(two_stage_class).stdout
    expect unwrapped(report).contains("allow for that. Note: {two_stage_note} Suspect questions")

    tied = run_on(with_answer(two_stage_class, "p01", "s1", "A"))
    expect tied.exit_code == 0 and not tied.stdout.contains("two-stage")
  })
}

test "--two-stage ranks the versions as one class, and a shared student is no link" with scenarios {
  with_tool(() => {
    write_key("{two_stage_key} x1,A x2,B")
    extra = responses_in("""
      student version x1 x2
      p01     extra   A  B
      p02     extra   A  C
      """)
    expect ranked_rows(two_stage_class + extra, "--two-stage") == [
      "1,p01,lower,3,6,-0.33,0.65,-1.60,0.94,14,36",
      "1,p02,lower,4,6,0.04,0.66,-1.26,1.34,9,60",
      "1,p03,lower,2,6,-0.99,0.64,-2.25,0.27,19,10",
      "1,p04,upper,5,6,0.61,0.68,-0.73,1.94,4,79",
      "1,p05,lower,4,6,-0.01,0.66,-1.30,1.29,10,55",
      "1,p06,upper,3,6,-0.44,0.63,-1.67,0.79,16,26",
      "1,p07,lower,0,6,-1.71,0.68,-3.04,-0.37,21,2",
      "1,p08,upper,5,6,1.02,0.72,-0.39,2.44,1,93",
      "1,p09,upper,4,6,0.50,0.67,-0.82,1.82,8,64",
      "1,p10,lower,3,6,-0.27,0.65,-1.54,1.01,13,40",
      "1,p11,lower,2,6,-0.99,0.64,-2.25,0.27,19,10",
      "1,p12,lower,2,6,-0.89,0.64,-2.14,0.37,18,17",
      "1,p13,upper,5,6,0.61,0.68,-0.73,1.94,4,79",
      "1,p14,lower,3,6,-0.47,0.64,-1.73,0.80,17,21",
      "1,p15,lower,3,6,-0.36,0.65,-1.63,0.90,15,31",
      "1,p16,upper,5,6,1.02,0.72,-0.39,2.44,1,93",
      "1,p17,upper,5,6,0.61,0.68,-0.73,1.94,4,79",
      "1,p18,upper,3,6,-0.03,0.64,-1.28,1.22,12,45",
      "1,p19,upper,5,6,0.59,0.68,-0.75,1.92,7,69",
      "1,p20,upper,5,6,1.02,0.72,-0.39,2.44,1,93",
      "1,p21,upper,4,6,-0.02,0.64,-1.28,1.23,11,50",
      "2,p01,extra,2,2,0.42,0.89,-1.32,2.17,1,75",
      "2,p02,extra,1,2,-0.34,0.88,-2.07,1.38,2,25",
    ]
  })
}

test "however a score chose the versions, there's a note, and --two-stage is fair" with scenarios {
  with_tool(() => {
    (shared, cuts) = each((3, [2, 4]), (5, [3, 6]), (10, [4, 7]))
    harder_by = each(0.0, 0.7)
    own = [0.0, harder_by, 2.0 * harder_by].flat_map(by => even_pool(20, by - 2.0, by + 1.5))
    pool = even_pool(shared, -1.0, 1.0) + own
    class = one_version(pool, 800)
    write_key(List.filled_by(pool.size, i => "q{i},A").join(" "))

    var routed = List<Response>()
    for sitting in class.book.sittings {
      score = sitting.marks[..shared].count(mark => mark.is_right)
      version = cuts.count(cut => score >= cut)
      for mark in sitting.marks[..shared] + sitting.marks[shared + 20 * version..][..20] {
        routed.push(Response {
          student: sitting.student,
          version: "v{version}",
          question: "q{mark.question}",
          answer: mark.answer,
        })
      }
    }

    expect unwrapped(run_on(routed, "--csv versions").stderr).ends_with(two_stage_note)

    printed = run_on(routed, "--two-stage --csv abilities").stdout
    var held = 0
    for i, cells in csv.rows(printed, ',')[1..] {
      [low, high] =
        cells.last_items(2).filter_map(cell => cell.to_float()) else panic("no interval")
      if low <= class.abilities[i] <= high { held += 1 }
    }

    expect 0.92 < F64(held) / 800.0 < 0.98
  })
}

type Cliques = List<Clique<12>> where it.size <= 6

test "--two-stage is like having no version column, but for the labels" (cliques: Cliques)
    with scenarios {
  with_tool(() => {
    class = responses_of(cliques)
    unversioned = class.map(response => Response { ..response, version: "" })
    write_key("q0,A q1,A q2,A q3,A")
    write_file("bank", bank_header + each("", "1,q1,A,0.5,1.5\n"))
    for contents in export.Contents.all {
      options = "--bank bank --csv {contents.name}"
      var found = run_on(class, "{options} --two-stage")
      if contents is :abilities {
        for version in Version.all {
          found.stdout = found.stdout.replace(",{version.cell},", ",,")
        }
      }

      expect found == run_on(unversioned, options)
    }
  })
}

const two_stage_on_bank_grid: [u8] = embed "classes/two_stage_on_bank.txt"

test "--two-stage links the whole class to a bank, as one unnamed version" with scenarios {
  with_tool(() => {
    write_key("k1,B k2,C u1,A l1,D")
    write_file("bank", two_question_bank)
    printed = run_on(responses_in(two_stage_on_bank_grid), "--bank bank --two-stage --csv versions")
    expect printed.exit_code == 0
      and printed.stdout.lines() == [
        "scale,version,students,mean,spread,link_error",
        "2,(unnamed),22,0.82,0.95,0.22",
      ]
    expect printed.stderr.contains("0 may not be this class's average")
  })
}
