// Finds the long stretches in which the children don't meet a word that they've been taught.
import ./usage { Usage }
import ./word_list { Word }

// The word is in the lesson at `after`, and then in none before `until`, which is either its next
// lesson or the number of lessons.
pub data Stretch { after: Size, until: Size } where after < until

pub fn Stretch.length(self) -> Int { @until - @after - 1 }

pub data Gap { word: Word, stretch: Stretch }

// Returns the stretches of more than `longest` lessons without the word, once it has been taught.
pub fn of_word(word: Word, usage: Usage, lesson_count: Size, longest: Size) -> List<Stretch> {
  taught_at = usage.lessons_with(word, :taught).first() else return []
  long_stretches(usage.lessons_with(word).filter(at => at >= taught_at), lesson_count, longest)
}

fn long_stretches(seen: [Size], lesson_count: Size, longest: Size) -> List<Stretch> {
  require seen.is_sorted(), seen.all(at => at < lesson_count)
  require every i in 1..seen.size { seen[i - 1] != seen[i] }

  // Each is too long, lacks the word, and can't be extended.
  claim every found in result {
    found.until - found.after - 1 > longest
      and seen.has(found.after)
      and (seen.has(found.until) or found.until == lesson_count)
      and every at in seen { at <= found.after or at >= found.until }
  }

  // If the word doesn't come back in time after a lesson, and the curriculum goes on, that's found.
  claim every last in seen {
    last + longest + 1 >= lesson_count
      or (any next in seen { last < next <= last + longest + 1 })
      or any found in result { found.after == last }
  }

  var stretches = List<Stretch>()
  for index, after in seen {
    until = if index + 1 < seen.size { seen[index + 1] } else { lesson_count }
    if until - after - 1 > longest { stretches.push(Stretch { after, until }) }
  }

  stretches
}
