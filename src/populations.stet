// Groups a scale's sittings by version. Versions often go to different kinds of student, so the fit
// gives each group its own mean and spread. Otherwise part of a strong group's success would be put
// down to easy questions.
import ./gradebook { has_answered }
import ./scales { Scale }

// A version with fewer students than this can't support a mean and a spread of its own.
pub const least_students = 10

const unnamed = "(unnamed)"

// On a scale with several versions, each is large or small.
pub type Kind =
  | only_version(Text)  // The scale has no other, so its size doesn't matter.
  | large_version(Text)
  | small_versions(List<Text>)  // All of them, even if there's just one.
  | two_stage_class             // Everyone, whatever their version.

// `members` are positions in the scale's sittings.
pub type Population { pub readonly kind: Kind, pub readonly members: List<Size> }
  // This has README.md's number, and not the constant, so that it notices a change to that.
  claim match @kind {
    :large_version(_) => @members.size >= 10
    :small_versions(versions) => if versions.size == 1 { @members.size < 10 }
    :only_version(_) | :two_stage_class => true
  }

pub fn Population.name(self) -> Text {
  match @kind {
    :only_version(version)
      | :large_version(version)
      | :small_versions([version]) => if version.is_empty() { unnamed } else { version }
    :small_versions(versions) => "({versions.size} small versions)"
    :two_stage_class => unnamed
  }
}

pub fn Population.is_large_version(self) -> Bool { @kind is :large_version(_) }

pub spec fn Population.has_answered(self, question: Int, scale: Scale) -> Bool {
  any member in @members {
    scale.sittings.get(member) is some(sitting) and has_answered(sitting, question)
  }
}

// The questions that any of its students has a mark for.
pub fn Population.questions(self, scale: Scale) -> Set<Size> {
  claim every question: Size { result.has(question) == @has_answered(question, scale) }

  var answered = Set<Size>()
  for member in @members {
    for mark in scale.sittings[member].marks { answered.add(mark.question) }
  }

  answered
}

// Returns a population for each version, largest first, except that the small ones share one.
//
// A two-stage quiz has just one. Its answers chose the versions, so a mean for each would count
// those answers twice.
pub fn of(scale: Scale, is_two_stage: Bool = false) -> List<Population> {
  everyone = List.filled_by(scale.sittings.size, position => Size(position))
  if is_two_stage {
    return [Population { kind: :two_stage_class, members: everyone }]
  }

  var by_version = Map<Text, List<Size>>()
  for position, sitting in scale.sittings {
    by_version.get_or_insert(sitting.version, []).push(position)
  }

  versions = by_version.keys().sorted()
  if versions is [only] {
    return [Population { kind: :only_version(only), members: everyone }]
  }

  var populations = List<Population>(), small = List<Text>(), pooled = List<Size>()
  for version in versions {
    invariant if small.is_empty() { pooled.is_empty() }
    invariant if small.size == 1 { pooled.size < least_students }

    members = by_version.get(version) else panic("that's one of the keys")
    if members.size >= least_students {
      populations.push(Population { kind: :large_version(version), members })
    } else {
      small.push(version)
      pooled.extend(members)
    }
  }

  if not small.is_empty() {
    populations.push(Population { kind: :small_versions(small), members: pooled })
  }

  populations.sort_by(population => -population.members.size)
  populations
}

// How many small versions are fitted together.
pub fn count_small_versions(groups: [Population]) -> Int {
  groups.sum(group => if group.kind is :small_versions(versions) { versions.size } else { 0 })
}

// True if every student of one large version outscored every student of another, on the questions
// that all the large versions share.
pub fn look_two_stage(groups: [Population], scale: Scale) -> Bool {
  large = groups.filter(group => group.is_large_version())
  var askers = List.filled(scale.questions.size, 0)
  for group in large {
    for question in group.questions(scale) { askers[question] += 1 }
  }

  scores = large.map(group => group.members.map(member => {
    scale.sittings[member].marks.count(
      mark => mark.is_right and askers[mark.question] == large.size
    )
  }))

  highest_floor = scores.filter_map(version => version.min()).max() else return false
  scores.any(version => version.all(score => score < highest_floor))
}
