// Decides which of a scale's questions join the bank.
import ./bank { Difficulty, Sharpness }
import ./calibration { CalibratedScale }
import ./links
import ./new_questions

// This has README.md's number, and not the constant, so that the claims notice a change to that.
spec fn has_weak_link(calibrated: CalibratedScale, population: Int) -> Bool {
  calibrated.link_errors.get(population) is some(error) and error > 0.25
}

// A question that only weakly linked versions answered never joins the bank. If any of them
// answered it, so did a version of 10 or more that's firmly linked.
spec fn is_firmly_placed(calibrated: CalibratedScale, question: Int) -> Bool {
  is_doubtful = any i, group in calibrated.populations {
    group.has_answered(question, calibrated.scale) and has_weak_link(calibrated, i)
  }

  any i, group in calibrated.populations {
    group.has_answered(question, calibrated.scale)
      and not has_weak_link(calibrated, i)
      and if is_doubtful { group.kind is :large_version(_) and group.members.size >= 10 }
  }
}

// The questions that a firmly linked version answered. If a weakly linked one did too, it takes a
// large one to outweigh that, since the small versions are only judged as a group.
fn firmly_placed(calibrated: CalibratedScale) -> Set<Size> {
  claim every question: Size {
    result.has(question) == is_firmly_placed(calibrated, question)
  }

  var by_weak = Set<Size>(), by_firm = Set<Size>(), by_large = Set<Size>()
  for done, group in calibrated.populations {
    invariant every question: Size {
      by_weak.has(question) == any i in 0..done {
        calibrated.populations[i].has_answered(question, calibrated.scale)
          and has_weak_link(calibrated, i)
      }
    }

    invariant every question: Size {
      by_firm.has(question) == any i in 0..done {
        calibrated.populations[i].has_answered(question, calibrated.scale)
          and not has_weak_link(calibrated, i)
      }
    }

    invariant every question: Size {
      by_large.has(question) == any i in 0..done {
        calibrated.populations[i].has_answered(question, calibrated.scale)
          and not has_weak_link(calibrated, i)
          and calibrated.populations[i].is_large_version()
      }
    }

    answered = group.questions(calibrated.scale)
    if links.is_weak(calibrated.link_errors[done]) {
      by_weak.add_all(answered)
    } else {
      by_firm.add_all(answered)
      if group.is_large_version() { by_large.add_all(answered) }
    }
  }

  by_large.union(by_firm.difference(by_weak))
}

// Returns the position and the numbers of each question that's ready to join the bank.
pub fn bankable(calibrated: CalibratedScale) -> List<(Size, Difficulty, Sharpness)> {
  // A banked question never gets a second row.
  claim every entry in result { not calibrated.placement.banked.has(entry.0) }
  claim every entry in result { is_firmly_placed(calibrated, entry.0) }

  suspect = Set.of(calibrated.suspects().map(((question, _)) => question))
  firm = firmly_placed(calibrated)
  var found = List<(Size, Difficulty, Sharpness)>()
  for question, _ in new_questions.well_answered(calibrated.scale, calibrated.placement.banked) {
    if suspect.has(question) or not firm.has(question) { continue }

    curve = calibrated.fit.curves[question]
    difficulty = Difficulty.of(curve.difficulty() else continue) else continue
    sharpness = Sharpness.of(curve.sharpness) else continue
    found.push((question, difficulty, sharpness))
  }

  found
}
