// What one lesson does with each of its word forms.
import ./spelling

pub type Role = taught | practiced | reviewed

pub data Mention {
  line: Int,  // the first line that has the form
  is_taught: Bool = false,
  is_practiced: Bool = false,
  is_reviewed: Bool = false,
}

pub fn Mention.has_role(self, role: Role) -> Bool {
  match role {
    :taught => @is_taught
    :practiced => @is_practiced
    :reviewed => @is_reviewed
  }
}

// Claims use this, and not `has_role`. Without a role, any will do.
pub spec fn Mention.is_in(self, role: Role?) -> Bool {
  role is none
    or (role == :taught and @is_taught)
    or (role == :practiced and @is_practiced)
    or (role == :reviewed and @is_reviewed)
}

pub data Lesson {
  path: Text,                 // the unit's folder, a slash and the file's name
  forms: Map<Text, Mention>,  // in the order that they first appear
  // The children don't meet a form in a line that previews or retires it, so it needn't be in
  // `forms`.
  previewed: Set<Text>,
  retired: Set<Text>,
}

pub fn Lesson.parse(path: Str, text: Str) -> Lesson {
  var lesson = Lesson { path, forms: Map(), previewed: Set(), retired: Set() }
  for index, line in spelling.lines_without_notes(text) {
    (label, words) = split_label(line)
    for form in spelling.forms_in(words) {
      match label {
        :uses(role) => lesson.mention(form, role, index + 1)
        :previews => lesson.previewed.add(form)
        :retires => lesson.retired.add(form)
      }
    }
  }

  lesson
}

fn Lesson.mention(edit self, form: Str, role: Role, line: Int) {
  edit mention = @forms.get_or_insert(form, Mention { line })
  match role {
    :taught => mention.is_taught = true
    :practiced => mention.is_practiced = true
    :reviewed => mention.is_reviewed = true
  }
}

type Label = uses(Role) | previews | retires

// Returns what a line does with its words, and the line without the label that says so.
fn split_label(line: Str) -> (Label, Str) {
  (label, some(words)) = line.cut(':') else return (:uses(:practiced), line)
  match spelling.trim(label).lower_ascii() {
    "teach" => (:uses(:taught), words)
    "practice" => (:uses(:practiced), words)
    "review" => (:uses(:reviewed), words)
    "preview" => (:previews, words)
    "retire" => (:retires, words)
    else => (:uses(:practiced), line)
  }
}

pub fn Lesson.unit(self) -> Str { @path.cut('/').0 }

pub fn Lesson.teaches(self, form: Str) -> Bool {
  @forms.get(form) is some(mention) and mention.is_taught
}

// Whether the two have the same forms under any labels, with or without those that are only
// previewed or retired.
pub fn Lesson.has_forms_of(self, other: Lesson) -> Bool {
  (used, others) = (Set.of(@forms.keys()), Set.of(other.forms.keys()))
  used == others
    or used.union(@previewed).union(@retired) == others.union(other.previewed).union(other.retired)
}

// The forms under each of the five labels, sorted. Notes, punctuation and order make no difference.
pub type Vocabulary = List<List<Text>>

pub fn Lesson.vocabulary(self) -> Vocabulary {
  used = Role.all.map(role => @forms.keys().filter(form => @forms[form].has_role(role)))
  (used + [@previewed.keys(), @retired.keys()]).map(forms => forms.sorted())
}

pub spec fn Lesson.has_form(self, form: Str, role: Role?) -> Bool {
  @forms.has(form) and @forms[form].is_in(role)
}

pub spec fn Lesson.retires(self, word: [Text]) -> Bool {
  any form in word { @retired.has(form) }
}

pub spec fn Lesson.has_word(self, word: [Text], role: Role?) -> Bool {
  any form in word { @has_form(form, role) }
}
