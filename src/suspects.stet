// Decides which questions someone should look at. It only reads the results, and regrades nothing.
import ./ability { resolution }
import ./choices { Choices, Option }
import ./curve { Curve }

// From the most telling to the least.
pub table Concern  | label: Str {
  wrong_key        | "likely wrong key"
  key_never_chosen | "key never chosen"
  second_answer    | "possible second answer"
  backwards        | "backwards"
  flat             | "flat"
  easier           | "easier than banked"
  harder           | "harder than banked"
}

// `rival` is the wrong option that raised the concern, if one did. `drift` is how much harder the
// question has become, if that's the concern.
pub data Suspicion { concern: Concern, rival: Option? = none, drift: F64 = 0.0 }

const least_choosers = 5  // Fewer students than this show nothing about an option.
const least_answers_to_expect_key = 20
const least_sound_sharpness = 0.3

// A gap counts as clear at this many standard errors. A possible second answer needs a firmer one,
// since popularity among strong students doesn't back it up.
const clear_gap = 2.0
const firm_gap = 3.0

// Students who are no further than this below the key's choosers are about as able.
const close_in_ability = 0.25

// By how many standard errors `one`'s students are abler than `other`'s. It's none if either has
// no students.
fn gap(one: Option, other: Option, spread: F64) -> F64? {
  difference = (try one.mean_ability()) - (try other.mean_ability())
  if difference.abs() < resolution { return 0.0 }
  difference / (spread * (1.0 / F64(one.count) + 1.0 / F64(other.count)).sqrt())
}

fn is_clearly_abler(one: Option, other: Option, spread: F64) -> Bool {
  gap(one, other, spread) is some(errors) and errors >= clear_gap
}

// When an easy question has the wrong key, too few students match it for their ability to say much.
// A hard question with a tempting wrong option looks alike, except that the key's few are abler.
fn overwhelms_key(option: Option, choices: Choices) -> Bool {
  4 * option.strong_count >= 3 * choices.everyone.strong_count
    and option.strong_count >= 5 * choices.key.strong_count
    and not is_clearly_abler(choices.key, option, choices.spread)
}

fn looks_like_key(option: Option, choices: Choices) -> Bool {
  option.strong_count >= least_choosers
    and option.strong_count > choices.key.strong_count
    and (is_clearly_abler(option, choices.key, choices.spread) or overwhelms_key(option, choices))
}

// True if a fifth of the strong students chose it, and its choosers are abler than everyone else,
// and about as able as the key's.
fn looks_right_too(option: Option, choices: Choices) -> Bool {
  others = Option {
    answer: "",
    count: choices.everyone.count - option.count,
    total_ability: choices.everyone.total_ability - option.total_ability,
  }

  (some(mean), some(key_mean)) =
    (option.mean_ability(), choices.key.mean_ability()) else return false
  option.strong_count >= least_choosers
    and 5 * option.strong_count >= choices.everyone.strong_count
    and mean >= key_mean - close_in_ability
    and gap(option, others, choices.spread) is some(errors)
    and errors >= firm_gap
}

// If nearly everyone was right, or wrong, one stray answer can flatten the curve.
fn looks_flat(choices: Choices, curve: Curve) -> Bool {
  curve.sharpness < least_sound_sharpness
    and min(choices.key.count, choices.everyone.count - choices.key.count) >= least_choosers
}

// Returns the most telling concern about a question, or none if it looks sound. `drifted` is its
// move, if it's a banked question that has drifted.
pub fn review(choices: Choices, curve: Curve, drifted: F64? = none) -> Suspicion? {
  // No question loses its weight in the estimates without being flagged.
  claim if curve.weight() == 0.0 { result is not none }

  // These have NOTES.md's numbers, and not the constants, so that they notice a change to those.
  spec is_unchosen = choices.key.count == 0 and choices.everyone.count >= 20
  spec is_flat = curve.sharpness < 0.3
    and choices.key.count >= 5
    and choices.everyone.count - choices.key.count >= 5
  claim if is_unchosen or is_flat or drifted is not none { result is not none }
  claim if result is some(found) {
    match found.concern {
      :wrong_key | :second_answer => found.rival is some(rival)
        and rival.strong_count >= 5
        and rival.answer != ""
        and any option in choices.wrong { identical(option, rival) }
      :key_never_chosen => is_unchosen
      :backwards => not (curve.sharpness > 0.0)
      :flat => is_flat and curve.sharpness > 0.0
      :easier | :harder => drifted is some(drift)
        and identical(found.drift, drift)
        and (found.concern == :easier) == (drift < 0.0)
        and found.rival is none
        and not (is_unchosen or is_flat)
    }
  }

  // A skipped question is wrong, but no key could be blank.
  rivals = choices.wrong
    .filter(option => not option.answer.is_empty())
    .sorted_by(option => -option.strong_count)
  if rivals.first_where(option => looks_like_key(option, choices)) is some(rival) {
    return Suspicion { concern: :wrong_key, rival }
  }

  if choices.key.count == 0 and choices.everyone.count >= least_answers_to_expect_key {
    return Suspicion { concern: :key_never_chosen }
  }

  if rivals.first_where(option => looks_right_too(option, choices)) is some(rival) {
    return Suspicion { concern: :second_answer, rival }
  }

  if curve.weight() == 0.0 { return Suspicion { concern: :backwards } }
  if looks_flat(choices, curve) { return Suspicion { concern: :flat } }

  drift = try drifted
  Suspicion { concern: if drift < 0.0 { :easier } else { :harder }, drift }
}
