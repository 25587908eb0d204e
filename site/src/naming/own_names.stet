// The names that a person has given to streets, parks and lots, as a design keeps them.
import json { Json }
import text_search
import unicode
import ../rules/sheet { Spot }

pub const longest_own_name = 30
pub const most_own_names = 100

// Trims the spaces, and makes each run of them one.
pub fn tidied(typed: Str) -> Text { unicode.words(typed).join(" ") }

// A letter and its accent count as one, even if they were typed as two.
pub fn length_of(text: Str) -> Int {
  var length = 0, can_take_accent = false
  for letter in text.chars {
    is_accent = letter is '\u{300}'..='\u{36f}'
    if not (is_accent and can_take_accent) { length += 1 }
    can_take_accent = not is_accent
  }

  length
}

// What names are compared and ordered by.
pub fn key_of(name: Str) -> Text { text_search.fold(name) }

pub type Spelling = Text where 1 <= length_of(it) <= longest_own_name and it == tidied(it)

// The way that a road runs, in centimetres from one end to the other.
pub data Way { x: i32, y: i32 } where x != 0 or y != 0

pub type Sort = street(Way) | bridge | park | lot

// Where a name was given, and to what sort of thing.
pub data Anchor { at: Spot, sort: Sort }

pub data OwnName { text: Spelling, anchor: Anchor }

// The oldest is first.
pub data OwnNames { names: List<OwnName> = [] }
  where names.size <= most_own_names and are_distinct(names)

pub fn OwnNames.texts(self) -> List<Text> { @names.map(it => it.text) }

pub fn OwnNames.without(self, text: Str) -> OwnNames {
  claim result.names == @names.filter(it => it.text != text)

  OwnNames { names: @names.filter(it => it.text != text) }
}

fn are_distinct(names: [OwnName]) -> Bool {
  claim result == (every later in 0..names.size {
    every earlier in 0..later { key_of(names[earlier].text) != key_of(names[later].text) }
  })

  var keys = Set<Text>()
  for name in names {
    if not keys.add(key_of(name.text)) { return false }
  }

  true
}

// So a town with no such names is saved, and linked to, just as it was before there were any.
pub OwnNames is Json { omits_defaults = true }
pub OwnName is Json
pub Anchor is Json
pub Sort is Json
pub Way is Json
