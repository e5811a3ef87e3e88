// Gathers premature uses by word, for --by-word.
import ./premature { Premature }
import ./word_list { Word, WordList, are_linked }

// The uses that share a line of a report, in the order that they're reported.
pub type Uses = List<Premature>

pub spec fn is_gathered(lines: [Uses], early: Premature) -> Bool {
  any line in lines { line.has(early) }
}

// Whether the form is linked to every form on the line.
spec fn fits(line: Uses, form: Text, words: [Word]) -> Bool {
  every early in line { are_linked(words, early.form, form) }
}

spec fn must_be_apart(line: Uses, other: Uses, words: [Word]) -> Bool {
  every a in line {
    every b in other {
      a.form != b.form and not (fits(line, b.form, words) and fits(other, a.form, words))
    }
  }
}

// The lines are in the order of their first uses.
pub fn gather(all: [Premature], list: WordList) -> List<Uses> {
  // No use is left out or added, and no line is empty.
  claim every early: Premature { is_gathered(result, early) == all.has(early) }
  claim every line in result { line.size > 0 }

  // A line has its uses just as often as they were given, and in the same order.
  claim every line in result { line == all.filter(early => line.has(early)) }

  // Two forms only share a line if one line of the list has both.
  claim every line in result {
    every early in line { fits(line, early.form, list.words) }
  }

  // All the uses on a line have one ending.
  claim every line in result {
    every early in line { early.taught_later == line[0].taught_later }
  }

  // Of the lines that have one ending, no two have the same form. Two linked forms there are only
  // apart if one of them isn't linked to some form on the other's line.
  claim every at, line in result {
    every earlier in 0..at {
      line[0].taught_later != result[earlier][0].taught_later
        or must_be_apart(line, result[earlier], list.words)
    }
  }

  leaders = leaders_by_ending(all, list)
  groups = all.group_by(early => line_key(early, leaders))

  // A line has just the uses of its leader's forms, so what holds of the forms holds of the lines.
  prove every (ending, leader), line in groups {
    leaders.has(ending) and every early in line {
      early.taught_later == ending
        and leaders[ending].has(early.form)
        and leaders[ending][early.form] == leader
    }
  }

  prove every _, line in groups {
    every early in line { fits(line, early.form, list.words) }
  }

  prove every (ending, leader), line in groups {
    every form, its_leader in leaders[ending] {
      if its_leader == leader {
        any early in line { early.form == form }
      }
    }
  }

  prove every (ending, leader), line in groups {
    every form: Text {
      if fits(line, form, list.words) { not shuts_out(leaders[ending], leader, form, list.words) }
    }
  }

  prove every key, line in groups {
    every other_key, other in groups {
      key == other_key or key.0 != other_key.0 or must_be_apart(line, other, list.words)
    }
  }

  prove every key, line in groups { line == all.filter(early => line_key(early, leaders) == key) }

  prove every key, line in groups {
    every early in all { line.has(early) == (line_key(early, leaders) == key) }
  }

  groups.values()
}

// A line is known by its ending and its first form.
fn line_key(early: Premature, leaders: Map<Size?, Leaders>) -> (Size?, Text) {
  (early.taught_later, leaders[early.taught_later][early.form])
}

// A form that's on two lines of the list may be taught sooner than those that it's linked to, so
// the forms that have each ending are gathered by themselves.
fn leaders_by_ending(all: [Premature], list: WordList) -> Map<Size?, Leaders> {
  claim every early in all {
    result.has(early.taught_later) and result[early.taught_later].has(early.form)
  }

  claim every _, leaders in result { are_gathered(leaders, list.words) }
  claim every ending, leaders in result {
    every form, _ in leaders {
      any early in all { early.taught_later == ending and early.form == form }
    }
  }

  groups = all.group_by(early => early.taught_later)
  prove every early in all {
    groups.has(early.taught_later) and groups[early.taught_later].has(early)
  }

  var by_ending = Map<Size?, Leaders>()
  for ending, same in groups {
    invariant every done, group in groups {
      _rest.has(done)
        or (by_ending.has(done) and every early in group { by_ending[done].has(early.form) })
    }

    by_ending[ending] = leaders_of(Set.of(same.map(early => early.form)).keys(), list)
  }

  by_ending
}

type Leaders = Map<Text, Text>

// Whether the leader's line has a form that isn't linked to this one.
spec fn shuts_out(leaders: Leaders, leader: Text, form: Text, words: [Word]) -> Bool {
  any other, its_leader in leaders { its_leader == leader and not are_linked(words, other, form) }
}

spec fn are_gathered(leaders: Leaders, words: [Word]) -> Bool {
  every a, leader in leaders {
    every b, other in leaders {
      if leader == other {
        are_linked(words, a, b)
      } else {
        shuts_out(leaders, leader, b, words) or shuts_out(leaders, other, a, words)
      }
    }
  }
}

// Returns, for each form, the first form of its line. A form may be on two lines of the list, and
// mustn't make one word of them. So it only joins a line if it's linked to every form there.
fn leaders_of(forms: [Text], list: WordList) -> Leaders {
  claim every form: Text { result.has(form) == forms.has(form) }
  claim are_gathered(result, list.words)

  var turns = Map<Text, Size>(), leaders = Leaders()
  for turn, form in forms { turns[form] = turn }
  prove every form: Text { turns.has(form) == forms.has(form) }
  for index, leader in forms {
    invariant every done in 0..index { leaders.has(forms[done]) }
    invariant every form, first in leaders { turns.has(form) and leaders.has(first) }
    invariant are_gathered(leaders, list.words)
    invariant every _, first in leaders {
      every form, _ in turns {
        leaders.has(form) or shuts_out(leaders, first, form, list.words)
      }
    }

    if leaders.has(leader) { continue }
    line = line_led_by(leader, turns, leaders, list)
    spec earlier = leaders
    for at, form in line {
      invariant every each: Text {
        leaders.get(each) == if line[..at].has(each) { some(leader) } else { earlier.get(each) }
      }

      leaders[form] = leader
    }

    proof new_line_keeps_apart(earlier, leaders, leader, line, list.words)
  }

  leaders
}

// Lines that had to be apart still do once another is added, and it has to be apart from them.
proof fn new_line_keeps_apart(
  earlier: Leaders,
  leaders: Leaders,
  leader: Text,
  line: [Text],
  words: [Word],
) {
  require are_gathered(earlier, words)
  require every form in line { not earlier.has(form) }
  require every a in line {
    every b in line { are_linked(words, a, b) }
  }

  require every _, first in earlier {
    first != leader and every form in line { shuts_out(earlier, first, form, words) }
  }

  require every form: Text {
    leaders.get(form) == if line.has(form) { some(leader) } else { earlier.get(form) }
  }

  claim are_gathered(leaders, words)

  prove every first: Text {
    every form: Text {
      if shuts_out(earlier, first, form, words) { shuts_out(leaders, first, form, words) }
    }
  }
}

// Returns the forms of a new line. Those that have no line yet try to join it in turn.
fn line_led_by(
  leader: Text,
  turns: Map<Text, Size>,
  leaders: Leaders,
  list: WordList,
) -> List<Text> {
  claim result.has(leader)
  claim every form in result {
    form == leader or (turns.has(form) and not leaders.has(form))
  }

  claim every a in result {
    every b in result { are_linked(list.words, a, b) }
  }

  claim every form, _ in turns {
    leaders.has(form)
      or result.has(form)
      or any other in result { not are_linked(list.words, other, form) }
  }

  linked = list.reach(Set.of([leader])).keys()
  waiting = linked.filter(form => form != leader and turns.has(form) and not leaders.has(form))
  spec unsorted = waiting
  in_turn = [leader] + waiting.sorted_by(form => turns[form])
  prove every form, _ in turns {
    if are_linked(list.words, leader, form) { linked.has(form) }
  }

  prove every form in unsorted { in_turn.has(form) }
  prove every form, _ in turns {
    leaders.has(form) or in_turn.has(form) or not are_linked(list.words, leader, form)
  }

  list.all_linked(in_turn)
}
