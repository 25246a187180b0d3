// Which versions are named as weakly linked, and what that keeps out of the bank.
import csv
import server/scenarios { CommandResult, write_file }
import ../classes { responses_in }
import ../gradebook { Response }
import ../main { run_on, with_tool, write_key }
import ../printed { unwrapped }
import ./banks { bank_header, two_question_bank }

const example_key: [u8] = embed "../../examples/key.csv"
const example_responses: [u8] = embed "../../examples/responses.csv"

fn write_example_key(q09_key: Str) {
  write_file("key", example_key.utf8_lossy().replace("q09,A", "q09,{q09_key}"))
}

// The example with q09 as its only shared question. Nine students of each term may be late.
fn weakly_linked_terms(has_late_sittings: Bool) -> List<Response> {
  var class = List<Response>()
  for cells in csv.rows(example_responses.utf8_lossy(), ',')[1..] {
    [student, term, question, answer] = cells else panic("there are four columns")
    if term == "autumn" and "q09" < question <= "q16" { continue }

    is_late = has_late_sittings and (student <= "s009" or "s151" <= student <= "s159")
    version = "{term}{if is_late { "-late" } else { "" }}"
    class.push(Response { student, version, question, answer })
  }

  class
}

test "late sittings don't hide a weak link" with scenarios {
  with_tool(() => {
    (q09_key, link_error) = each(("A", 0.4), ("B", 10.0))
    write_example_key(q09_key)
    printed = run_on(weakly_linked_terms(has_late_sittings: each(false, true)), "--csv versions")
    ["1", "spring", _, _, _, cell] = csv.rows(printed.stdout, ',')[2] else panic("spring is second")
    expect cell.to_float() is some(found) and (found - link_error).abs() < 0.03
    expect printed.stderr.contains("Versions that are only weakly linked to autumn: spring")
  })
}

// The rows that --csv bank printed, with spaces between them.
fn bank_rows(printed: CommandResult) -> Text {
  unwrapped(printed.stdout.strip_prefix(bank_header) else panic("the header is missing"))
}

test "a weakly linked version's own questions aren't banked" with scenarios {
  with_tool(() => {
    (q09_key, has_late_sittings, expected) = each(
      (
        "B",
        false,
        "1,q17,C,-0.7820,1.3126 1,q18,C,-0.3255,1.4325 1,q19,B,-0.1574,2.0734 "
          + "1,q20,B,-0.0715,0.8424 1,q22,A,0.1791,1.4832 1,q23,C,0.5346,1.8488 "
          + "1,q24,D,1.0155,1.1643",
      ),
      (
        "A",
        true,
        "1,q09,A,-1.2584,0.8960 1,q17,C,-0.7034,1.3440 1,q18,C,-0.2560,1.5292 "
          + "1,q19,B,-0.0980,2.1244 1,q20,B,-0.0154,0.9206 1,q22,A,0.2306,1.4717 "
          + "1,q23,C,0.5549,2.0199 1,q24,D,1.0160,1.2351",
      ),
    )
    write_example_key(q09_key)
    printed = run_on(weakly_linked_terms(has_late_sittings), "--csv bank")
    expect printed.stderr.contains("only weakly linked to autumn: spring")
    expect printed.exit_code == 0 and bank_rows(printed) == expected
  })
}

const weak_to_bank_grid: [u8] = embed "classes/weak_to_bank.txt"

test "a class that's only weakly linked to the bank adds nothing to it" with scenarios {
  with_tool(() => {
    write_key("old,C n1,A n2,B n3,C n4,D")
    write_file("bank", "{bank_header}2,old,C,-1,0.5\n")
    printed = run_on(responses_in(weak_to_bank_grid), "--bank bank --csv bank")
    expect printed.stderr.contains("only weakly linked to the bank: v.")
    expect printed.exit_code == 0 and bank_rows(printed) == "2,old,C,-1,0.5"
  })
}

const five_versions_grid: [u8] = embed "classes/five_versions.txt"

test "a weakly linked version's questions are banked if a firm one has them too" with scenarios {
  with_tool(() => {
    write_key("n1,A n2,B n3,C n4,D")
    printed = run_on(responses_in(five_versions_grid), "--csv bank")
    expect printed.stderr.contains("only weakly linked to a: ")
    expect printed.exit_code == 0
      and bank_rows(printed)
        == "1,n1,A,-0.5796,1.9153 1,n2,B,-0.1714,1.8261 1,n3,C,0.1094,1.4723 1,n4,D,0.5540,1.2032"
  })
}

const outnumbered_grid: [u8] = embed "classes/outnumbered.txt"

test "link errors measure from the largest version, and not the small ones" with scenarios {
  with_tool(() => {
    write_key("s1,A a1,B a2,C b1,D b2,A")
    printed = run_on(responses_in(outnumbered_grid), "--csv versions")
    expect printed.exit_code == 0
      and printed.stdout.lines() == [
        "scale,version,students,mean,spread,link_error",
        "1,(2 small versions),13,0.17,0.92,0.45",
        "1,a,11,-0.36,1.00,0.00",
        "1,b,10,0.18,1.00,0.58",
      ]
    expect printed.stderr.contains("only weakly linked to a: (2 small versions), b.")
  })
}

const lone_small_versions_grid: [u8] = embed "classes/lone_small_versions.txt"

test "a lone small version has a link error, to the bank or to a large one" with scenarios {
  with_tool(() => {
    write_key("s1,A a1,B a2,C b1,D b2,A k1,B k2,C n1,D")
    write_file("bank", two_question_bank)
    printed = run_on(responses_in(lone_small_versions_grid), "--bank bank --csv versions")
    expect printed.exit_code == 0
      and printed.stdout.lines() == [
        "scale,version,students,mean,spread,link_error",
        "2,solo,4,0.50,0.82,0.50",
        "3,a,10,-0.19,0.94,0.00",
        "3,resit,3,0.63,0.92,1.14",
      ]
    expect printed.stderr.contains("only weakly linked to the bank: solo.")
    expect printed.stderr.contains("only weakly linked to a: resit.")
  })
}
