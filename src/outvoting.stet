// Finds a key that's outvoted, which means that a wrong option is more popular on most questions.
// If most of a key is wrong, the fit takes the weak students for the strong ones, so no single
// question stands out as suspect.
import ./choices { Choices }
import ./populations { Population }
import ./scales { Scale }

// How many students chose one question's key, and how many chose its most popular wrong option.
data Poll { for_key: Int = 0, for_rival: Int = 0 }

// A skipped question is wrong, but no key could be blank.
fn Poll.add_wrong_option(edit self, answer: Str, count: Int) {
  if not answer.is_empty() { @for_rival = max(@for_rival, count) }
}

fn is_outvoted(polls: [Poll]) -> Bool {
  2 * polls.count(poll => poll.for_rival > poll.for_key) > polls.size
}

fn poll_of(choices: Choices) -> Poll {
  var poll = Poll { for_key: choices.key.count }
  for option in choices.wrong { poll.add_wrong_option(option.answer, option.count) }
  poll
}

// Has a poll for each question that the group's students have a mark for.
fn polls_among(group: Population, scale: Scale) -> List<Poll> {
  var polls = Map<Size, Poll>(), for_wrong = Map<(Size, Str), Int>()
  for member in group.members {
    for mark in scale.sittings[member].marks {
      edit poll = polls.get_or_insert(mark.question, Poll {})
      if mark.is_right {
        poll.for_key += 1
      } else {
        for_wrong.increment((mark.question, mark.answer))
      }
    }
  }

  for (question, answer), count in for_wrong {
    edit poll = polls.get(question) else panic("every question with a mark has a poll")
    poll.add_wrong_option(answer, count)
  }

  polls.values()
}

// Judges by all of a scale's students, from the choices for each of its questions.
pub fn is_key_outvoted(questions: [Choices]) -> Bool { is_outvoted(questions.map(poll_of)) }

// Names the large versions whose own students outvote the key.
pub fn outvoted_versions(groups: [Population], scale: Scale) -> List<Text> {
  groups
    .filter(group => group.is_large_version() and is_outvoted(polls_among(group, scale)))
    .map(group => group.name())
}
