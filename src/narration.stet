// Puts changes into words. What happened to a whole unit is told once, and not for each lesson.
import ./changes { Change, Changes }
import ./known_words
import ./review { Review }
import ./word_list
import ./wording

const most_named = 3

pub type Narrator {
  before: read Review,
  after: read Review,
  changes: read Changes,
  // For each lesson that was added, moved or removed along with all of its unit, the first lesson
  // of that unit. These go by present and by earlier positions.
  arrived_with: Map<Size, Size>,
  removed_with: Map<Size, Size>,
}

pub fn Narrator.of(before: Review, after: Review, changes: Changes) -> Narrator {
  (old_units, units) = (positions_by_unit(before), positions_by_unit(after))
  var arrived_with = Map<Size, Size>(), removed_with = Map<Size, Size>()
  for unit, members in units {
    sources = members.filter_map(at => changes.was_at[at])
    is_whole = match sources.first().map(was => before.lessons[was].unit()) {
      some(source) =>
        source != unit and sources.size == members.size and sources == old_units[source]
      none => true
    }

    if is_whole and members.size > 1 {
      for at in members { arrived_with[at] = members[0] }
    }
  }

  for _, members in old_units {
    if members.size > 1 and members.all(was => changes.now_at[was] is none) {
      for was in members { removed_with[was] = members[0] }
    }
  }

  Narrator { before, after, changes, arrived_with, removed_with }
}

fn positions_by_unit(review: Review) -> Map<Text, List<Size>> {
  var units = Map<Text, List<Size>>()
  for at, lesson in review.lessons { units.get_or_insert(lesson.unit(), []).push(at) }
  units
}

pub fn Narrator.tell(self, causes: [Change]) -> Text {
  var distinct = causes.map(change => @for_whole_unit(change))
  distinct.dedup()  // This is quick, and leaves little for the Set.
  distinct = Set.of(distinct).keys()
  var told = distinct.first_items(most_named).map(change => @describe(change))
  if distinct.size > most_named {
    told.push((distinct.size - most_named).with_noun("other change", "other changes") + " helped")
  }

  told.join(", and ")
}

fn Narrator.for_whole_unit(self, change: Change) -> Change {
  match change {
    :added(at) => :added(@arrived_with.get(at) else at)
    :moved(at) => :moved(@arrived_with.get(at) else at)
    :removed(was) => :removed(@removed_with.get(was) else was)
    :edited(_) | :list_edited | :known_edited => change
  }
}

fn Narrator.describe(self, change: Change) -> Text {
  match change {
    :added(at) => @access_changed(@after.lessons[at].unit())
      else "{subject(@after, at, @arrived_with.has(at))} added"
    :removed(was) => @access_changed(@before.lessons[was].unit())
      else "{subject(@before, was, @removed_with.has(was))} taken out"
    :moved(at) => {
      was = @changes.was_at[at] else panic("a lesson that moved was there before")
      is_unit = @arrived_with.has(at)
      to = if is_unit { @after.lessons[at].unit() } else { @after.lessons[at].path }
      "{subject(@before, was, is_unit)} moved to {wording.quoted(to)}"
    }
    :edited(at) => @edited(@after.lessons[at].path, @after.snapshot.lessons[at].text)
    :list_edited => @edited(word_list.file_name, @after.snapshot.word_list)
    :known_edited => @edited(known_words.file_name, @after.snapshot.known_words)
  }
}

fn subject(review: Review, at: Size, is_unit: Bool) -> Text {
  if is_unit {
    "the lessons in {wording.quoted(review.lessons[at].unit())} were"
  } else {
    "{wording.lesson(review, at)} was"
  }
}

fn Narrator.edited(self, path: Str, text: Text?) -> Text {
  if text is none and not is_unread(@after, path) { return "{wording.quoted(path)} was taken out" }
  @access_changed(path) else "{wording.quoted(path)} was edited"
}

// What can't be read seems to be empty, so it may have changed in nothing else.
fn Narrator.access_changed(self, path: Str) -> Text? {
  if is_unread(@after, path) { return "{wording.quoted(path)} can no longer be read" }
  if is_unread(@before, path) { return "{wording.quoted(path)} can be read again" }
  none
}

fn is_unread(review: Review, path: Str) -> Bool {
  review.snapshot.unread.any(each => each.path == path)
}
