// Groups a scale's sittings by version. Versions often go to different kinds of student, so the fit
// gives each group its own mean and spread. Otherwise part of a strong group's success would be put
// down to easy questions.
import ./gradebook { has_answered }
import ./scales { Scale }

// A version with fewer students than this can't support a mean and a spread of its own.
pub const least_students = 10

// `members` are positions in the scale's sittings.
pub data Population { versions: List<Text>, members: List<Size> }

pub fn Population.name(self) -> Text {
  match @versions {
    [""] => "(unnamed)"
    [version] => version
    else => "({@versions.size} small versions)"
  }
}

// True unless it's the one that the small versions share.
pub fn Population.is_large_version(self) -> Bool {
  @versions.size == 1 and @members.size >= least_students
}

pub spec fn Population.has_answered(self, question: Int, scale: Scale) -> Bool {
  any member in @members {
    scale.sittings.get(member) is some(sitting) and has_answered(sitting, question)
  }
}

// The questions that any of its students has a mark for.
pub fn Population.questions(self, scale: Scale) -> Set<Size> {
  claim every question: Size { result.has(question) == @has_answered(question, scale) }

  var answered = Set<Size>()
  for member in @members {
    for mark in scale.sittings[member].marks { answered.add(mark.question) }
  }

  answered
}

// Returns a population for each version, largest first, except that the small ones share one.
//
// A two-stage quiz has just one. Its answers chose the versions, so a mean for each would count
// those answers twice.
pub fn of(scale: Scale, is_two_stage: Bool = false) -> List<Population> {
  var by_version = Map<Text, List<Size>>()
  for position, sitting in scale.sittings {
    version = if is_two_stage { "" } else { sitting.version[..] }
    by_version.get_or_insert(version, []).push(position)
  }

  var populations = List<Population>(), pooled = Population { versions: [], members: [] }
  for version in by_version.keys().sorted() {
    members = by_version.get(version) else panic("that's one of the keys")
    if members.size >= least_students {
      populations.push(Population { versions: [version], members })
    } else {
      pooled.versions.push(version)
      pooled.members.extend(members)
    }
  }

  if not pooled.members.is_empty() { populations.push(pooled) }
  populations.sort_by(population => -population.members.size)
  populations
}

// True if every student of one large version outscored every student of another, on the questions
// that all the large versions share.
pub fn look_two_stage(groups: [Population], scale: Scale) -> Bool {
  large = groups.filter(group => group.is_large_version())
  var askers = List.filled(scale.questions.size, 0)
  for group in large {
    for question in group.questions(scale) { askers[question] += 1 }
  }

  scores = large.map(group => group.members.map(member => {
    scale.sittings[member].marks.count(
      mark => mark.is_right and askers[mark.question] == large.size
    )
  }))

  highest_floor = scores.filter_map(version => version.min()).max() else return false
  scores.any(version => version.all(score => score < highest_floor))
}
