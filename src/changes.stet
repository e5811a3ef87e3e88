// What became of each lesson from one review to the next: where it is, and whether it was moved.
// That goes by what's in the folder and not by events, so it also works for changes that were made
// while the watcher wasn't running.
import ./identity { Matching }
import ./review { Review }

// A removed lesson is named by its earlier position, and the others by their present ones.
pub type Change =
  | added(Size)
  | removed(Size)
  | edited(Size)
  | moved(Size)
  | list_edited
  | known_edited

pub type Changes {
  pub readonly was_at: List<Size?>,  // for each present lesson, where it was
  pub readonly now_at: List<Size?>,  // for each earlier lesson, where it is
  // For each present lesson, whether it has kept its place among the others. One that was only
  // renumbered to make room has, so it isn't blamed for anything.
  pub readonly stayed: List<Bool>,
}

pub fn Changes.between(before: Review, after: Review) -> Changes {
  Matching { was_at, now_at } = Matching.between(before, after)
  Changes { stayed: find_stayed(was_at, before, after), was_at, now_at }
}

// Explains the new order by as few moves as possible. A lesson that has kept its path wasn't moved,
// so those divide the rest into runs, and in each run the most that are still in order have stayed.
// In a tie, it's those that are still in their units.
fn find_stayed(was_at: [Size?], before: Review, after: Review) -> List<Bool> {
  kept_path = List.filled_by(was_at.size, at => {
    was_at[at] is some(was) and before.lessons[was].path == after.lessons[at].path
  })

  kept_unit = List.filled_by(was_at.size, at => {
    was_at[at] is some(was) and before.lessons[was].unit() == after.lessons[at].unit()
  })

  var stayed = copy kept_path, start = 0, low = -1
  for end in 0..=was_at.size {
    if end < was_at.size and not kept_path[end] { continue }
    high = if was_at.get(end) is some(some(was)) { was } else { Int.max_value() }
    var run = List<(Size, Size)>()
    for at in start..end {
      if was_at[at] is some(was) and low < was < high { run.push((at, was)) }
    }

    rising = longest_rising(run.map(pair => pair.1), run.map(pair => kept_unit[pair.0]))
    for index in rising { stayed[run[index].0] = true }
    (start, low) = (end + 1, high)
  }

  stayed
}

// Returns the positions of a longest rising subsequence, from its end back. Of those, it's one with
// the most favored values.
fn longest_rising(values: [Size], is_favored: [Bool]) -> List<Size> {
  // For each length, the positions where its best subsequences end. Each is lower than the one
  // before it, and has fewer favored values.
  var ends = List<List<Size>>()
  var previous = List<Size?>(), favored = List<Int>()
  for at, value in values {
    length = ends.partition_point(pile => values[pile[pile.size - 1]] < value)
    link = ends.get(length - 1).map(pile => pile[pile.partition_point(end => values[end] >= value)])
    previous.push(link)
    favored.push((link.map(end => favored[end]) else 0) + if is_favored[at] { 1 } else { 0 })

    if length == ends.size { ends.push([]) }
    while ends[length].last() is some(end) and favored[end] <= favored[at] {
      _ = ends[length].pop()
    }

    ends[length].push(at)
  }

  var chain = List<Size>(), next = ends.last().map(pile => pile[0])
  while next is some(at) {
    chain.push(at)
    next = previous[at]
  }

  chain
}
