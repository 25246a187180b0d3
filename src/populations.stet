// Groups a scale's sittings by version. Versions often go to different kinds of student, so the fit
// gives each group its own mean and spread. Otherwise part of a strong group's success would be put
// down to easy questions.
import ./scales { Scale }

// A version with fewer students than this can't support a mean and a spread of its own.
pub const least_students = 10

// `members` are positions in the scale's sittings.
pub data Population { versions: List<Text>, members: List<Size> }

pub fn Population.name(self) -> Text {
  match @versions {
    [""] => "(unnamed)"
    [version] => version
    else => "({@versions.size} small versions)"
  }
}

// True unless it's the one that the small versions share.
pub fn Population.is_large_version(self) -> Bool {
  @versions.size == 1 and @members.size >= least_students
}

// Returns a population for each version, largest first, except that the small ones share one.
pub fn of(scale: Scale) -> List<Population> {
  var by_version = Map<Text, List<Size>>()
  for position, sitting in scale.sittings {
    by_version.get_or_insert(sitting.version, []).push(position)
  }

  var populations = List<Population>(), pooled = Population { versions: [], members: [] }
  for version in by_version.keys().sorted() {
    members = by_version.get(version) else panic("that's one of the keys")
    if members.size >= least_students {
      populations.push(Population { versions: [version], members })
    } else {
      pooled.versions.push(version)
      pooled.members.extend(members)
    }
  }

  if not pooled.members.is_empty() { populations.push(pooled) }
  populations.sort_by(population => -population.members.size)
  populations
}
