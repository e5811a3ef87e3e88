// Random curricula whose lessons are hard to tell apart: they often have the same forms or the same
// text, and their inodes may be anything. The test knows what became of each lesson.
import random
import ./changes { Changes }
import ./history { Cause, History }
import ./memory
import ./review { Review }
import ./samples { Draft, reviewed }

// `was` is the lesson's position before the reshuffle, or none if it's new.
data Sheet { path: Text, draft: Draft, note: Text, was: Size? = none }

fn Sheet.text(self) -> Text { "{@draft.text()}\n#{@note}" }

fn under_labels(draft: Draft) -> List<List<Text>> {
  [draft.taught, draft.practiced, draft.reviewed, draft.previewed, draft.retired]
}

fn forms_of(draft: Draft) -> Set<Text> { Set.of(under_labels(draft).join([])) }

// Gives each form a label at random.
fn relabeled(draft: Draft, edit rng: random.Rng) -> Draft {
  var lines = List.filled(5, List<Text>())
  for form in forms_of(draft) { lines[rng.below(5)].push(form) }
  Draft {
    taught: lines[0],
    practiced: lines[1],
    reviewed: lines[2],
    previewed: lines[3],
    retired: lines[4],
  }
}

// These are in the order that they're taught. There are so few that a path is often used again.
fn all_paths() -> List<Text> {
  List.filled_by(18, at => "{at / 6}/{at / 2 % 3}{if at % 2 == 0 { "" } else { "z song" }}.txt")
}

// Returns the paths that none of these lessons has, in any order.
fn free_paths(sheets: [Sheet], edit rng: random.Rng) -> List<Text> {
  var paths = all_paths().filter(path => not sheets.any(sheet => sheet.path == path))
  rng.shuffle(edit paths)
  paths
}

fn random_sheets(edit rng: random.Rng) -> List<Sheet> {
  drafts = List.filled_by(3, _ => Draft.random(edit rng))
  paths = free_paths([], edit rng)[..2 + rng.below(5)].sorted()
  List.filled_by(paths.size, at => {
    draft = drafts[rng.below(3)]
    Sheet {
      path: paths[at],
      draft: if rng.below(3) == 0 { relabeled(draft, edit rng) } else { draft },
      note: "",
      was: at,
    }
  })
}

// A file may get any inode, including one that another lesson had.
fn review_of(sheets: [Sheet], edit rng: random.Rng) -> Review {
  var inodes = List.filled_by(sheets.size + 2, inode => inode)
  rng.shuffle(edit inodes)
  files = List.filled_by(sheets.size, at => "{sheets[at].path}@{inodes[at]}={sheets[at].text()}")
  reviewed(files, longest_gap: 1)
}

// Gives each finding a cause of its own. Half of the time, the history has been through a restart.
fn with_causes(review: Review, edit rng: random.Rng) -> History {
  history = History.resume(review, 1, finding => {
    Cause { round: 1, time: "", changes: "{review.findings.find(finding) else -1}" }
  })

  if rng.below(2) == 0 { return history }
  memory.decode(memory.encode(history), review.thresholds) else panic("it's whole")
}

// Checks that the lessons at these present positions are known for what they are, and that their
// premature uses keep their causes.
fn expect_followed(old_sheets: [Sheet], sheets: [Sheet], followed: [Int], edit rng: random.Rng) {
  (before, after) = (review_of(old_sheets, edit rng), review_of(sheets, edit rng))
  was_at = Changes.between(before, after).was_at
  expect followed.map(at => was_at[at]) == followed.map(at => sheets[at].was)

  history = with_causes(before, edit rng)
  later = history.next(after.snapshot, "")
  for index, finding in later.review.findings {
    :premature(early) = finding else continue
    old_index = before.findings.find_where(earlier => {
      earlier is :premature(same)
        and same.lesson == sheets[early.lesson].was
        and same.form == early.form
    }) else continue

    if followed.has(early.lesson) { expect later.causes[index] == history.causes[old_index] }
  }
}

test "while no lesson changes its path, one that keeps its forms is itself, and its copy is added" (
  seed: u64,
) {
  var rng = random.new(seed)
  for _ in 0..10 {
    old_sheets = random_sheets(edit rng)
    var free = free_paths(old_sheets, edit rng)
    var sheets = List<Sheet>(), sure = List<Text>()
    for was, old_sheet in old_sheets {
      sheet = match rng.below(6) {
        0 => continue
        1 => Sheet { ..old_sheet, note: "rewritten {was}", draft: Draft.random(edit rng) }
        2 => Sheet { ..old_sheet, note: "{was}", draft: relabeled(old_sheet.draft, edit rng) }
        3 => Sheet { ..old_sheet, note: "{was}" }
        else => old_sheet
      }

      sheets.push(sheet)
      keeps_forms = forms_of(sheet.draft) == forms_of(old_sheet.draft)
      if keeps_forms { sure.push(sheet.path) }
      if rng.below(2) == 0 { continue }

      // It may be copied before its edit or after. If another lesson had the same text, the copy
      // could as well be that one, moved.
      path = free.remove(0)
      sheets.push(Sheet { ..(if rng.below(2) == 0 { old_sheet } else { sheet }), path, was: none })
      if keeps_forms and old_sheets.count(other => other.text() == old_sheet.text()) == 1 {
        sure.push(path)
      }
    }

    sheets.push(Sheet { path: free[0], draft: Draft.random(edit rng), note: "new" })
    sheets.sort_by(sheet => copy sheet.path)
    followed = sure.filter_map(path => sheets.find_where(sheet => sheet.path == path))
    expect_followed(old_sheets, sheets, followed, edit rng)
  }
}

test "lessons that take each other's paths are still followed, even if they have the same forms" (
  seed: u64,
) {
  var rng = random.new(seed)
  draft = Draft.random(edit rng)
  (paths, count) = (all_paths(), 2 + rng.below(4))
  old_sheets = List.filled_by(count, at => {
    Sheet { path: paths[at], draft: relabeled(draft, edit rng), note: "{at}", was: at }
  })

  var sheets = copy old_sheets
  match rng.below(3) {
    0 => rng.shuffle(edit sheets)
    1 => sheets.remove(rng.below(count))
    else => sheets.insert(rng.below(count - 1), Sheet { path: "", draft, note: "new" })
  }

  for at in 0..sheets.size { sheets[at].path = paths[at] }
  (before, after) = (with_own_inodes(old_sheets), with_own_inodes(sheets))
  expect Changes.between(before, after).was_at == sheets.map(sheet => sheet.was)
}

// Each lesson keeps its inode, as it does when it's renamed.
fn with_own_inodes(sheets: [Sheet]) -> Review {
  reviewed(sheets.map(sheet => "{sheet.path}@{sheet.was else -1}={sheet.text()}"))
}

// Whether this is the only one of the lessons with just these forms under just these labels.
fn is_only_one(draft: Draft, sheets: [Sheet]) -> Bool {
  wanted = under_labels(draft).map(forms => Set.of(forms))
  sheets.count(sheet => under_labels(sheet.draft).map(forms => Set.of(forms)) == wanted) == 1
}

test "whatever else changes, a lesson whose forms and labels are its own is followed to a new path" (
  seed: u64,
) {
  var rng = random.new(seed)
  for _ in 0..10 {
    old_sheets = random_sheets(edit rng)
    var free = free_paths(old_sheets, edit rng)
    var sheets = List<Sheet>(), renamed = List<Text>()
    for was, old_sheet in old_sheets {
      var sheet = Sheet { ..old_sheet, note: "{was}" }
      match rng.below(6) {
        0 => continue
        1 => sheet = old_sheet
        2 => sheet.draft = relabeled(sheet.draft, edit rng)
        3 => sheet = Sheet {
          ..sheet,
          path: free.remove(0),
          draft: relabeled(sheet.draft, edit rng),
        }
        else => {
          sheet.path = free.remove(0)
          sheet.draft.taught.reverse()
          sheet.draft.practiced = sheet.draft.practiced.reversed() + sheet.draft.practiced
          if is_only_one(sheet.draft, old_sheets) { renamed.push(sheet.path) }
        }
      }

      sheets.push(sheet)
    }

    sheets.push(Sheet {
      path: free[0],
      draft: relabeled(old_sheets[0].draft, edit rng),
      note: "new",
    })

    sheets.sort_by(sheet => copy sheet.path)
    followed = renamed.filter_map(path => {
      sheets.find_where(sheet => sheet.path == path and is_only_one(sheet.draft, sheets))
    })

    expect_followed(old_sheets, sheets, followed, edit rng)
  }
}

test "if only names change and the texts keep their order, no lesson moves and no cause changes" (
  seed: u64,
) {
  var rng = random.new(seed)
  for _ in 0..10 {
    old_sheets = random_sheets(edit rng)
    paths = free_paths([], edit rng)[..old_sheets.size].sorted()
    sheets = List.filled_by(paths.size, at => Sheet { ..old_sheets[at], path: paths[at] })
    (before, after) = (review_of(old_sheets, edit rng), review_of(sheets, edit rng))
    changes = Changes.between(before, after)
    expect changes.was_at == sheets.map(sheet => sheet.was) and not changes.stayed.has(false)

    history = with_causes(before, edit rng)
    later = history.next(after.snapshot, "")
    expect later.review.findings == before.findings and later.causes == history.causes
  }
}
