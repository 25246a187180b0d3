import ./calibration
import ./choices
import ./handmade
import ./input { Responses }
import ./synthetic { Class, even_pool }

// Versions X, Y and Z, which all ask the same easy questions. It has nothing to warn of.
fn sound_results(students_in_z: Int = 50) -> Calibration {
  var class = Class.new(even_pool(6, -1.5, -0.5))
  class.sit("X", 70, 0, 5)
  class.sit("Y", 60, 0, 5)
  class.sit("Z", students_in_z, 0, 6)
  calibration.calibrate(Responses { book: class.book, unshown_rows: 0 })
}

fn unwrapped(text: Str) -> Text { text.words().list().join(" ") }

// The report and an export each have to give this note, and no other.
fn expect_only_note(results: Calibration, note: Str) {
  report = unwrapped(text(results, 0.5))
  expect report.contains("questions Note: {note} Suspect questions") and report.count("Note:") == 1
  expect unwrapped(notes(results)) == "Note: (scale 1) {note}"
}

test "a sound quiz has no notes" {
  results = sound_results()
  expect notes(results) == "" and not text(results, 0.5).contains("Note:")
}

test "a note warns of a fit that didn't converge" {
  var results = sound_results()
  results.scales[0].fit.has_converged = false
  expect_only_note(results, "The fit didn't converge, so these numbers are unreliable.")
}

test "a note names the versions whose link error is above 0.25" {
  var results = sound_results()
  (link_errors, names) = each(([0.0, 0.25, 0.251], "Z"), ([0.0, 10.0, 0.3], "Y, Z"))
  results.scales[0].link_errors = link_errors
  expect_only_note(
    results,
    "Versions that are only weakly linked to X: {names}. Compare their students with others "
      + "cautiously, or add more shared questions.",
  )
}

test "a note warns of a key that's outvoted on most questions" {
  var results = sound_results()
  for edit made in results.scales[0].choices[..4] { made.wrong[0].count = made.key.count + 1 }
  expect_only_note(
    results,
    "On most questions a wrong option is more popular than the key. Check that the key is for "
      + "this quiz and that its rows haven't slipped.",
  )
}

test "a note counts the questions with fewer than 50 answers" {
  expect_only_note(
    sound_results(students_in_z: 49),
    "Questions with fewer than 50 answers: 1 of 6. Their numbers are rough, and the error bars "
      + "don't allow for that.",
  )
}

test "a note counts the rows that were left out" {
  (count, printed) = each((1, "1"), (1200, "1,200"))
  results = Calibration { ..sound_results(), unshown_rows: count }
  note = "Note: Rows left out as blank or not shown: {printed}.\n"
  expect notes(results) == note and text(results, 0.5).contains(note)
}

test "a note is given for the scale that it's about" {
  var results = sound_results()
  results.scales.push(results.scales[0])
  results.scales[1].fit.has_converged = false
  [_, first, second] =
    text(results, 0.5).split_text("\nSCALE ").list() else panic("there should be two scales")
  expect not first.contains("didn't converge") and second.contains("didn't converge")
  expect unwrapped(notes(results)).ends_with(
    "compared. Note: (scale 2) The fit didn't converge, so these numbers are unreliable."
  )
}

const handmade_report: [u8] = embed "golden/report.txt"

expect text(handmade.results(), 0.7) == handmade_report.utf8_lossy()

test "each concern is explained" {
  rival = choices.Option { answer: "B" }
  (suspicion, summary) = each(
    (
      Suspicion { concern: :key_never_chosen },
      "key never chosen. The key says A, which nobody chose.",
    ),
    (
      Suspicion { concern: :second_answer, rival },
      "possible second answer. Students who chose B are about as strong as those who chose the key, A.",
    ),
    (
      Suspicion { concern: :backwards },
      "backwards. Stronger students are less likely to choose the key, A.",
    ),
  )
  expect unwrapped(suspect_summary(Question { name: "q1", key: "A" }, suspicion, true))
    == "q1: {summary}"
}

test "a report with nothing to flag says so" {
  report = text(sound_results(), 0.999)
  expect report.contains("Suspect questions\nNone found.\n")
  expect report.contains("(error above 0.999)\nNone found.\n")
}
