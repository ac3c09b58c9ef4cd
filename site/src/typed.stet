// Reads a name or an average as she typed it.
import unicode
import ./league { Average, Name, longest_name }

pub const name_rule: Text = "must have 1 to {longest_name} characters"
pub const average_rule = "must be a whole number from 0 to 300"

// An accented letter can be typed as one character or two, and is the same letter either way.
pub fn tidied(typed: Str) -> Text { unicode.nfc(unicode.trim(typed)) }

pub fn read_name(typed: Str) -> Name? { Name.of(tidied(typed)) }

pub fn read_average(typed: Str) -> Average? { Average.of(try unicode.trim(typed).parse_digits(10)) }
