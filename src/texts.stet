// The limits on each text that a founder writes.
import unicode

fn has_more_than_spaces(text: Str) -> Bool { not unicode.trim(text).is_empty() }

// A stored title may be all spaces, since earlier releases took those.
pub type Title = Text where 1 <= it.char_count() <= 200
pub type NewTitle = Title where has_more_than_spaces(it), "must have 1 to 200 characters"

pub type Description = Text where it.char_count() <= 4_000

// What a test's amounts are in, such as "US dollars a month".
pub type Unit = Text where it.char_count() <= 40

pub type PlanName = Text
  where it.char_count() <= 60 and has_more_than_spaces(it), "must have 1 to 60 characters"

pub type PlanDescription = Text where it.char_count() <= 1_000

pub type ProspectName = Text
  where it.char_count() <= 200 and has_more_than_spaces(it), "must have 1 to 200 characters"
