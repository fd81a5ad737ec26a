// The names by which a catalog and a paper refer to funders, licenses and everything else.

// Reports print names as they are, so one can't hold a line break or a terminal's escape codes.
pub type Name = Text
  where not it.is_blank(), "can't be blank", is_printable(it), "can't contain control characters"

pub type Names = List<Name> where it.size > 0, "can't be empty"

fn is_printable(text: Str) -> Bool { not text.char_list().any(char => char.is_unsafe_to_print()) }

// A list of names that's left out allows every name.
pub fn allows(allowed: Names?, name: Name) -> Bool {
  if allowed is some(names) { names.has(name) } else { true }
}

expect Name.of("Université de Montréal") is not none
expect Name.of(each("", "  ", "two\nlines", "\u{1b}[2J")) is none
