// Looks up whether a name is familiar, and which others stand for the same thing.
import ./alias_groups { Groups }
import ./name_keys { name_key }

// Other names, such as those of ellipsoids and units, need no aliases, since their numbers decide.
pub type Kind = datum | projection | parameter

// What a name stands for.
pub type Meaning =
  | familiar(Size)    // The number is shared by all of the name's aliases.
  | unfamiliar(Text)  // The text is the name's `name_key`.
  | nameless          // The name is missing or blank, so no list can make it familiar.

pub type Aliases { groups: Groups }

pub fn Aliases.built_in() -> Aliases { Aliases { groups: alias_groups.built_in() } }

// Returns the built-in aliases together with those in a user's list.
pub fn Aliases.built_in_and(list: Str) -> Aliases {
  Aliases { groups: alias_groups.built_in_and(list) }
}

pub fn Aliases.meaning(self, kind: Kind, name: Str) -> Meaning {
  @meaning_of_key(kind, name_key(name))
}

pub fn Aliases.meaning_of_key(self, kind: Kind, key: Str) -> Meaning {
  if @groups.get((kind, key)) is some(group) { return :familiar(group) }
  if key == "" { :nameless } else { :unfamiliar(key) }
}
