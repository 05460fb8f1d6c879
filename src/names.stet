// The names of batters, bowlers and stages, and which spellings are the same name.
import unicode
import ./encoding

// A name as somebody spelled it. This is what's shown.
pub type Name = Text where not it.is_blank(), "can't be blank"

// What `name_key` makes of a name. This is how batters, bowlers and stages are told apart.
pub type NameKey = Text

// The key has no case, one kind of apostrophe, and just one space between its words. A name that
// was misread as Latin-1, as earlier versions saved some, has the key of the one that was meant.
pub fn name_key(name: Str) -> NameKey {
  var meant = ""
  for letter in name.chars {
    mended = encoding.as_windows_1252(letter)
    meant.push_char(if mended is '’' | '‘' { '\'' } else { mended })
  }

  unicode.name_key(unicode.words(meant).join(" "))
}

// Returns the list's own spelling of a name, if it has the name at all.
pub fn listed_as(name: Name, listed: [Name]) -> Name? {
  key = name_key(name)
  copy try listed.first_where(other => name_key(other) == key)
}

// Returns a name from the list `source`, as `target` spells it. Two windows may each have added the
// same name in their own way.
//
// A list may have two spellings of a name, if an earlier version wrote it or it was edited by hand.
// Each has its own fields, so one that the source lists too never stands in for the other.
pub fn respelled(name: Name, source: [Name], target: [Name]) -> Name {
  if target.has(name) { return name }
  listed_as(name, target.filter(other => not source.has(other))) else name
}
