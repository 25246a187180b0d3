// Decides which notes a run gets, and in what order. report.stet words them.
import ./bank { Bank }
import ./calibration { CalibratedScale, Calibration }
import ./links
import ./new_questions
import ./outvoting
import ./populations

// What a link error is measured from.
pub type Reference = bank | version(Text)

pub type Note =
  // These are about the whole run.
  | several_scales(count: Int)
  | unshown_rows(count: Int)
  | unrated_students(names: List<Text>)
  | unanswered_questions(names: List<Text>)
  // These are about one scale.
  | on_bank
  | off_bank
  | not_converged
  | outvoted_key
  | weak_links(reference: Reference, versions: List<Text>)
  | few_answers(count: Int, new_count: Int)
  | outvoted_versions(names: List<Text>)
  | small_versions(count: Int)
  | may_be_two_stage

pub fn for_run(results: Calibration) -> List<Note> {
  var notes = List<Note>()
  if results.scales.size > 1 { notes.push(:several_scales(results.scales.size)) }
  if results.unshown_rows > 0 { notes.push(:unshown_rows(results.unshown_rows)) }
  if not results.unrated_students.is_empty() {
    notes.push(:unrated_students(results.unrated_students))
  }

  if not results.unanswered_questions.is_empty() {
    notes.push(:unanswered_questions(results.unanswered_questions))
  }

  notes
}

fn reference_of(calibrated: CalibratedScale) -> Reference {
  if calibrated.placement.is_on_bank() { return :bank }

  :version(calibrated.populations[links.reference(calibrated.populations)].name())
}

pub fn for_scale(calibrated: CalibratedScale, bank: Bank) -> List<Note> {
  scale = calibrated.scale
  groups = calibrated.populations
  banked = calibrated.placement.banked

  var notes = List<Note>()
  if calibrated.placement.is_on_bank() {
    notes.push(:on_bank)
  } else if not bank.entries.is_empty() {
    notes.push(:off_bank)
  }

  if not calibrated.fit.has_converged or not calibrated.drift.has_converged {
    notes.push(:not_converged)
  }

  if outvoting.is_key_outvoted(calibrated.choices) { notes.push(:outvoted_key) }

  weak = links.weakly_linked(groups, calibrated.link_errors)
  if not weak.is_empty() { notes.push(:weak_links(reference_of(calibrated), weak)) }

  new_count = new_questions.count(scale, banked)
  thin_count = new_count - new_questions.well_answered(scale, banked).size
  if thin_count > 0 { notes.push(:few_answers(thin_count, new_count)) }

  outvoted = outvoting.outvoted_versions(groups, scale)
  if not outvoted.is_empty() { notes.push(:outvoted_versions(outvoted)) }

  small_count = populations.count_small_versions(groups)
  if small_count > 1 { notes.push(:small_versions(small_count)) }

  if populations.look_two_stage(groups, scale) { notes.push(:may_be_two_stage) }

  notes
}
