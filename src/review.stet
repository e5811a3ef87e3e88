// Judges one snapshot of the curriculum. Every lesson is judged afresh each time, so nothing that
// depended on a moved lesson can be overlooked.
import ./gaps { Gap }
import ./lessons { Lesson }
import ./premature { Premature }
import ./snapshot { Snapshot }
import ./usage { Usage }
import ./word_list { WordList }

pub type Finding = premature(Premature) | gap(Gap)

pub type Review {
  pub readonly snapshot: Snapshot,
  pub readonly longest_gap: Size,  // how many lessons in a row may go without a word
  pub readonly lessons: List<Lesson>,
  pub readonly list: WordList,
  pub readonly usage: Usage,
  // The premature words in the order of their lessons, and then the gaps from the longest down.
  pub readonly findings: List<Finding>,
}
  claim @usage.is_of(@lessons)

pub fn Review.of(take snapshot: Snapshot, longest_gap: Size) -> Review {
  parsed = snapshot.lessons.map(file => Lesson.parse(file.path, file.text else ""))
  list = WordList.parse(snapshot.word_list else "")
  index = Usage.of(parsed)
  var findings = premature.find(parsed, list.words).map(found => Finding.premature(found))
  for gap in take gaps.find(parsed, list, index, longest_gap) { findings.push(:gap(gap)) }
  Review { snapshot, longest_gap, lessons: parsed, list, usage: index, findings }
}
