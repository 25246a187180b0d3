import ./choices
import ./cliques { Answer, Clique, Version, book_of }
import ./gradebook { Sitting }
import ./handmade
import ./printed { note_starting, unwrapped }
import ./scales { Scale }
import ./synthetic { Class, TrueQuestion, even_pool, results_of }

// Versions X, Y and Z, which all ask the same easy questions. It needs no note.
fn sound_results(students_in_z: Int = 50) -> Calibration {
  var class = Class.new(even_pool(6, -1.5, -0.5))
  class.sit("X", 70, 0, 5)
  class.sit("Y", 60, 0, 5)
  class.sit("Z", students_in_z, 0, 6)
  results_of(class.book)
}

// The report and an export each have to give this note, and no other.
fn expect_only_note(results: Calibration, note: Str) {
  report = unwrapped(text(results, View { max_error: 0.5 }))
  expect report.contains("questions Note: {note} Suspect questions") and report.count("Note:") == 1
  expect unwrapped(notes_text(results)) == "Note: (scale 1) {note}"
}

test "a sound quiz has no notes" {
  results = sound_results()
  expect notes_text(results) == "" and not text(results, View { max_error: 0.5 }).contains("Note:")
}

test "a note is given for a fit that didn't converge" {
  var results = sound_results()
  if each(true, false) {
    results.scales[0].fit.has_converged = false
  } else {
    results.scales[0].drift.has_converged = false
  }

  expect_only_note(results, "The fit didn't converge, so these numbers are unreliable.")
}

test "a note names the versions whose link error is above 0.25" {
  var results = sound_results()
  (link_errors, names) = each(([0.0, 0.25, 0.251], "Z"), ([0.0, 10.0, 0.3], "Y, Z"))
  results.scales[0].link_errors = link_errors
  expect_only_note(
    results,
    "Versions that are only weakly linked to X: {names}. Compare their students with others "
      + "cautiously, or add more shared questions.",
  )
}

test "a weak link is named from the largest version, even if small ones outnumber it" {
  var pool = even_pool(15, -1.0, 1.0)
  pool[7].wrong = "A"
  var class = Class.new(pool)
  class.sit("X", 60, 0, 8)
  class.sit("Y", 50, 7, 15)
  for i in 0..10 { class.sit("late{i}", 9, 7 * (i % 2), 7 * (i % 2) + 8) }
  found = notes_text(results_of(class.book))
  expect found.contains("only weakly linked to X: (10 small versions), Y.")
}

test "a note is given for a key that's outvoted on most questions" {
  var results = sound_results()
  for edit made in results.scales[0].choices[..4] { made.wrong[0].count = made.key.count + 1 }
  expect_only_note(
    results,
    "On most questions a wrong option is more popular than the key. Check that the key is for "
      + "this quiz and that its rows haven't slipped.",
  )
}

const reversed_start =
  "Versions where a wrong option is more popular than the key on most questions"

test "a version is named when its own true-or-false keys are reversed, and not otherwise" {
  (seed, is_reversed) = (each(0..10), each(false, true))
  own = even_pool(15, -1.5, 0.0)
  var pool =
    (own + even_pool(5, -1.5, 0.0) + own).map(sound => TrueQuestion { ..sound, wrong: "B" })
  if is_reversed {
    for edit question in pool[20..] { swap(edit question.right, edit question.wrong) }
  }

  var class = Class.new(pool, seed)
  class.sit("a", 60, 0, 20)
  class.sit("b", 60, 15, 35)
  found = notes_text(results_of(class.book))
  expect note_starting(reversed_start, found)
    == if is_reversed { "{reversed_start}: b. Check their keys." } else { "" }
}

test "outvoted versions are named as in their table, and small ones never are" {
  var class = Class.new(List.filled(2, TrueQuestion {
    sharpness: 1.0,
    difficulty: 0.0,
    right: "B",
    wrong: "B",
  }))

  for (version, count) in [("Z\u{1b}", 10), ("", 10), ("small", 9), ("tiny", 8), ("Y", 12)] {
    class.sit(version, count, 0, 2)
  }

  results = results_of(class.book)
  expect note_starting(reversed_start, notes_text(results))
    == "{reversed_start}: Y, (unnamed), {printf.replace_control_chars("Z\u{1b}")}. Check their keys."
  expect notes_text(results)
    .contains("On most questions a wrong option is more popular than the key.")
}

// Versions of about 10 students are common among these.
type Cliques = List<Clique<12>> where it.size <= 10

// The results for each of the class's scales, as if it were the only one.
fn results_by_scale(cliques: Cliques) -> List<Calibration> {
  results = results_of(book_of(cliques))
  results.scales.map(calibrated => Calibration { ..results, scales: [calibrated] })
}

fn students_of(version: Version, scale: Scale) -> List<Sitting> {
  scale.sittings.filter(sitting => sitting.version == version.cell)
}

// A slow model of the check of one version's key.
fn fails_key_check(students: [Sitting]) -> Bool {
  marks = students.flat_map(sitting => sitting.marks)
  var answered = 0, outvoted = 0
  for question in 0..4 {
    given = marks.filter(mark => mark.question == question).map(mark => mark.answer)
    for_key = given.count(answer => answer == "A")
    if not given.is_empty() { answered += 1 }
    if ["B", "C"].any(wrong => given.count(answer => answer == wrong) > for_key) { outvoted += 1 }
  }

  outvoted > answered - outvoted
}

test "just the versions whose own students outvote the key are named" (cliques: Cliques) {
  for results in results_by_scale(cliques) {
    scale = results.scales[0].scale
    present = Version.all.filter(version => not students_of(version, scale).is_empty())
    names = present
      .filter(version => students_of(version, scale).size >= 10)
      .filter(version => fails_key_check(students_of(version, scale)))
      .sorted_by(version => -students_of(version, scale).size)
      .map(version => version.label)
    expect note_starting(reversed_start, notes_text(results))
      == if present.size < 2 or names.is_empty() {
        ""
      } else {
        "{reversed_start}: {names.join(", ")}. Check their keys."
      }
  }
}

test "it takes one wrong option to outvote a version's key, and not several together" {
  (for_key, is_named) = each((4, true), (5, false))
  groups: [(Version, Int, Answer)] = [
    (:x, for_key, :key),
    (:x, 5, :wrong),
    (:x, 5, :also_wrong),
    (:y, 10, :key),
  ]
  cliques =
    groups.map(((version, copies, answer)) => Clique<12> { version, copies, answers: [answer; 4] })
  expect note_starting(reversed_start, notes_text(results_by_scale(cliques)[0]))
    == if is_named { "{reversed_start}: X. Check their keys." } else { "" }
}

const small_start = "Versions with fewer than 10 students"

test "small versions are never compared without a note that counts them" (cliques: Cliques) {
  for results in results_by_scale(cliques) {
    small =
      Version.all.count(version => 0 < students_of(version, results.scales[0].scale).size < 10)
    expected = if small < 2 {
      ""
    } else {
      "{small_start}: {small}. They're fitted as one group, so compare cautiously."
    }

    expect note_starting(small_start, notes_text(results)) == expected
  }
}

const two_stage_start = "Some versions' scores on the shared questions don't overlap."

// A slow model of the check for a two-stage quiz.
fn has_separate_scores(scale: Scale) -> Bool {
  large = Version.all.map(version => students_of(version, scale)).filter(group => group.size >= 10)
  scores = large.map(group => group.map(student => student.marks.count(mark => {
    mark.is_right and large.all(others => {
      others.any(other => other.marks.any(theirs => theirs.question == mark.question))
    })
  })))

  scores.any(upper => scores.any(lower => upper.all(high => lower.all(low => high > low))))
}

test "--two-stage is suggested just when two versions' shared scores are apart" (cliques: Cliques) {
  apart = [
    Clique<12> { version: :x, copies: 10, answers: [:key, :key, :wrong, :unshown] },
    Clique<12> { version: :y, copies: each(9, 10), answers: [:key, :wrong, :unshown, :key] },
  ]

  // Drawn versions seldom have scores apart, so a few cliques are also added to two that do.
  for results in results_by_scale(cliques) + results_by_scale(apart + cliques.first_items(2)) {
    expect unwrapped(notes_text(results)).contains(two_stage_start)
      == has_separate_scores(results.scales[0].scale)
  }
}

test "the note that suggests --two-stage follows the one on small versions" {
  var class = Class.new(even_pool(2, 0.0, 0.0))
  for (version, count, mean) in [("W", 10, 30.0), ("X", 10, -30.0), ("Y", 9, 0.0), ("Z", 9, 0.0)] {
    class.sit(version, count, 0, 2, mean)
  }

  found = notes_text(results_of(class.book))
  expect unwrapped(found).contains("so compare cautiously. Note: (scale 1) {two_stage_start}")
}

test "the notes about versions come last, with the keys first" {
  var class = Class.new(even_pool(2, 8.0, 9.0))
  for (version, count) in [("X", 10), ("Y", 9), ("Z", 9)] { class.sit(version, count, 0, 2) }
  results = results_of(class.book)
  expect unwrapped(text(results, View { max_error: 0.5 })).contains(
    "allow for that. Note: {reversed_start}: X. Check their keys. Note: {small_start}: 2. They're "
      + "fitted as one group, so compare cautiously. Suspect questions"
  )
}

test "a note counts the questions with fewer than 50 answers" {
  expect_only_note(
    sound_results(students_in_z: 49),
    "Questions with fewer than 50 answers: 1 of 6. Their numbers are rough, and the error bars "
      + "don't allow for that.",
  )
}

test "a note counts the rows that were left out" {
  (count, printed) = each((1, "1"), (1200, "1,200"))
  results = Calibration { ..sound_results(), unshown_rows: count }
  note = "Note: Rows left out as blank or not shown: {printed}.\n"
  expect notes_text(results) == note and text(results, View { max_error: 0.5 }).contains(note)
}

test "a note is given for the scale that it's about" {
  var results = sound_results()
  results.scales.push(results.scales[0])
  results.scales[1].placement.number = 2
  results.scales[1].fit.has_converged = false
  [_, first, second] = text(results, View { max_error: 0.5 }).split_text("\nSCALE ").list()
    else panic("there should be two scales")
  expect not first.contains("didn't converge") and second.contains("didn't converge")
  expect unwrapped(notes_text(results)).ends_with(
    "compared. Note: (scale 2) The fit didn't converge, so these numbers are unreliable."
  )
}

const handmade_report: [u8] = embed "golden/report.txt"

expect text(handmade.results(), View { max_error: 0.7 }) == handmade_report.utf8_lossy()

test "each concern is explained" {
  rival = choices.Option { answer: "B" }
  (suspicion, summary) = each(
    (
      Suspicion { concern: :key_never_chosen },
      "key never chosen. The key says A, which nobody chose.",
    ),
    (
      Suspicion { concern: :second_answer, rival },
      "possible second answer. Students who chose B are about as strong as those who chose the key, A.",
    ),
    (
      Suspicion { concern: :backwards },
      "backwards. Stronger students are less likely to choose the key, A.",
    ),
    (
      Suspicion { concern: :easier, drift: -1.234 },
      "easier than banked. Its difficulty seems to have moved by -1.23, compared with the other banked questions. It keeps its numbers, and deleting its row from the bank refits it.",
    ),
  )
  expect unwrapped(suspect_summary(Question { name: "q1", key: "A" }, suspicion, true))
    == "q1: {summary}"
}

test "a report with nothing to flag says so" {
  report = text(sound_results(), View { max_error: 0.999 })
  expect report.contains("Suspect questions\nNone found.\n")
  expect report.contains("(error above 0.999)\nNone found.\n")
}
