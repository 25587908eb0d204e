// Where a person has asked for a park or for houses, as a design keeps it.
import json { Json }
import ../rules/sheet { Spot }

pub const most_choices = 50

pub type Wish = park | houses

pub data Choice { at: Spot, wish: Wish }

// The oldest is first.
pub data Choices { choices: List<Choice> = [] } where choices.size <= most_choices

// So a town with no choices is saved, and linked to, just as it was before there were any.
pub Choices is Json { omits_defaults = true }
pub Choice is Json
pub Wish is Json
