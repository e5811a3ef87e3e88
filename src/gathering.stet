// Gathers premature uses by word, for --by-word.
import ./premature { Premature }
import ./word_list { WordList }

// The uses that share a line of a report, in the order that they're reported.
pub type Uses = List<Premature>

// The lines are in the order of their first uses.
pub fn gather(all: [Premature], list: WordList) -> List<Uses> {
  leaders = leaders_of(Set.of(all.map(early => early.form)).keys(), list)
  all.group_by(early => leaders[early.form]).values()
}

// Returns, for each form, the first form of its line. A form may be on two lines of the list, and
// mustn't make one word of them. So it only joins a line if it's linked to every form there.
fn leaders_of(forms: [Text], list: WordList) -> Map<Text, Text> {
  var turns = Map<Text, Size>(), leaders = Map<Text, Text>()
  for turn, form in forms { turns[form] = turn }
  for leader in forms {
    if leaders.has(leader) { continue }
    waiting = list.reach(Set.of([leader]))
      .keys()
      .filter(form => { turns.has(form) and not leaders.has(form) })

    for form in list.all_linked(waiting.sorted_by(form => turns[form])) { leaders[form] = leader }
  }

  leaders
}
