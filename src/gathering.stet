// Gathers premature uses by word, for --by-word.
import ./premature { Premature }
import ./word_list { Word, WordList, are_linked }

// The uses that share a line of a report, in the order that they're reported.
pub type Uses = List<Premature>

// Uses join a line by their form and their ending. A form that's on two lines of the list may be
// taught sooner than those that it's linked to, so being linked isn't enough.
data Member { form: Text, ending: Size? }

fn member_of(early: Premature) -> Member { Member { form: early.form, ending: early.taught_later } }

// For each member, the first one on its line, which leads that line and stands for it.
type Leaders = Map<Member, Member>

pub spec fn is_gathered(lines: [Uses], early: Premature) -> Bool {
  any line in lines { line.has(early) }
}

// Whether the form is linked to every form on the line.
spec fn fits(line: Uses, form: Text, words: [Word]) -> Bool {
  every early in line { are_linked(words, early.form, form) }
}

spec fn must_be_apart(line: Uses, other: Uses, words: [Word]) -> Bool {
  every a in line {
    every b in other {
      a.form != b.form and not (fits(line, b.form, words) and fits(other, a.form, words))
    }
  }
}

// The lines are in the order of their first uses.
pub fn gather(all: [Premature], list: WordList) -> List<Uses> {
  // No use is left out or added, and no line is empty.
  claim every early: Premature { is_gathered(result, early) == all.has(early) }
  claim every line in result { line.size > 0 }

  // A line has its uses just as often as they were given, and in the same order.
  claim every line in result { line == all.filter(early => line.has(early)) }

  // Two forms only share a line if one line of the list has both.
  claim every line in result {
    every early in line { fits(line, early.form, list.words) }
  }

  // All the uses on a line have one ending.
  claim every line in result {
    every early in line { early.taught_later == line[0].taught_later }
  }

  // Of the lines that have one ending, no two have the same form. Two linked forms there are only
  // apart if one of them isn't linked to some form on the other's line.
  claim every at, line in result {
    every earlier in 0..at {
      line[0].taught_later != result[earlier][0].taught_later
        or must_be_apart(line, result[earlier], list.words)
    }
  }

  leaders = leaders_of(Set.of(all.map(early => member_of(early))).keys(), list)
  groups = all.group_by(early => leaders[member_of(early)])

  // A line has just the uses of its leader's members, so what holds of those holds of the lines.
  prove every leader, line in groups {
    every early in line {
      leaders.has(member_of(early)) and leaders[member_of(early)] == leader
    }
  }

  prove every _, line in groups {
    every early in line {
      fits(line, early.form, list.words) and early.taught_later == line[0].taught_later
    }
  }

  prove every leader, line in groups {
    every member, its_leader in leaders {
      if its_leader == leader {
        any early in line { member_of(early) == member }
      }
    }
  }

  prove every leader, line in groups {
    every member: Member {
      if member.ending == line[0].taught_later and fits(line, member.form, list.words) {
        not shuts_out(leaders, leader, member, list.words)
      }
    }
  }

  prove every leader, line in groups {
    every first, other in groups {
      leader == first
        or line[0].taught_later != other[0].taught_later
        or must_be_apart(line, other, list.words)
    }
  }

  prove every leader, line in groups {
    line == all.filter(early => leaders[member_of(early)] == leader)
  }

  prove every leader, line in groups {
    every early in all { line.has(early) == (leaders[member_of(early)] == leader) }
  }

  groups.values()
}

spec fn may_share(words: [Word], a: Member, b: Member) -> Bool {
  a.ending == b.ending and are_linked(words, a.form, b.form)
}

// Whether the leader's line has a member that this one may not share a line with.
spec fn shuts_out(leaders: Leaders, leader: Member, member: Member, words: [Word]) -> Bool {
  any other, its_leader in leaders { its_leader == leader and not may_share(words, other, member) }
}

spec fn are_gathered(leaders: Leaders, words: [Word]) -> Bool {
  every a, leader in leaders {
    every b, other in leaders {
      if leader == other {
        may_share(words, a, b)
      } else {
        shuts_out(leaders, leader, b, words) or shuts_out(leaders, other, a, words)
      }
    }
  }
}

// Each member that has no line yet begins one, in turn.
fn leaders_of(members: [Member], list: WordList) -> Leaders {
  claim every member: Member { result.has(member) == members.has(member) }
  claim are_gathered(result, list.words)

  var turns = Map<Member, Size>(), leaders = Leaders()
  for turn, member in members { turns[member] = turn }
  prove every member: Member { turns.has(member) == members.has(member) }
  for index, leader in members {
    invariant every done in 0..index { leaders.has(members[done]) }
    invariant every member, first in leaders { turns.has(member) and leaders.has(first) }
    invariant are_gathered(leaders, list.words)
    invariant every _, first in leaders {
      every member, _ in turns {
        leaders.has(member) or shuts_out(leaders, first, member, list.words)
      }
    }

    if leaders.has(leader) { continue }
    line = line_led_by(leader, turns, leaders, list)
    spec earlier = leaders
    for at, member in line {
      invariant every each: Member {
        leaders.get(each) == if line[..at].has(each) { some(leader) } else { earlier.get(each) }
      }

      leaders[member] = leader
    }

    proof new_line_keeps_apart(earlier, leaders, leader, line, list.words)
    prove every member, _ in turns {
      leaders.has(member) or shuts_out(leaders, leader, member, list.words)
    }
  }

  leaders
}

// Lines that had to be apart still do once another is added, and it has to be apart from them.
proof fn new_line_keeps_apart(
  earlier: Leaders,
  leaders: Leaders,
  leader: Member,
  line: [Member],
  words: [Word],
) {
  require are_gathered(earlier, words)
  require every member in line { not earlier.has(member) }
  require every a in line {
    every b in line { may_share(words, a, b) }
  }

  require every _, first in earlier {
    first != leader and every member in line { shuts_out(earlier, first, member, words) }
  }

  require every member: Member {
    leaders.get(member) == if line.has(member) { some(leader) } else { earlier.get(member) }
  }

  claim every first: Member {
    every member: Member {
      if shuts_out(earlier, first, member, words) { shuts_out(leaders, first, member, words) }
    }
  }

  claim are_gathered(leaders, words)
}

// Returns the members of a new line. Those that have its ending and no line yet try to join it in
// turn. A form may be on two lines of the list, and mustn't make one word of them, so it only joins
// if it's linked to every form there.
fn line_led_by(
  leader: Member,
  turns: Map<Member, Size>,
  leaders: Leaders,
  list: WordList,
) -> List<Member> {
  claim result.has(leader)
  claim every member in result {
    member == leader or (turns.has(member) and not leaders.has(member))
  }

  claim every a in result {
    every b in result { may_share(list.words, a, b) }
  }

  claim every member, _ in turns {
    leaders.has(member)
      or result.has(member)
      or any other in result { not may_share(list.words, other, member) }
  }

  ending = leader.ending
  linked = list.reach(Set.of([leader.form])).keys()
  waiting = linked.filter(form => {
    member = Member { form, ending }
    form != leader.form and turns.has(member) and not leaders.has(member)
  })

  // The sort uses up `waiting`, so the proof keeps its value, to show below that no form was lost.
  spec unsorted = waiting
  in_turn = [leader.form] + waiting.sorted_by(form => turns[Member { form, ending }])
  prove every member, _ in turns {
    if may_share(list.words, leader, member) { linked.has(member.form) }
  }

  prove every form in unsorted { in_turn.has(form) }
  prove every member, _ in turns {
    leaders.has(member) or in_turn.has(member.form) or not may_share(list.words, leader, member)
  }

  list.all_linked(in_turn).map(form => Member { form, ending })
}
