// Keeps a name that's written from right to left from turning around the text beside it. A viewer
// would otherwise take the numbers that follow the name for a part of it, and show them first.

// It's invisible, and counts as a left-to-right letter. A job can't contain one.
const mark = "\u{200e}"

// These are the blocks that Unicode sets aside for such scripts.
fn is_right_to_left(char: Char) -> Bool {
  char is '\u{590}'..='\u{8ff}' | '\u{fb1d}'..='\u{fdff}' | '\u{fe70}'..='\u{feff}'
    | '\u{10800}'..='\u{10fff}' | '\u{1e800}'..='\u{1efff}'
}

pub fn marked(name: Str) -> Text {
  claim result == name or result == "{mark}{name}{mark}"

  if name.char_list().any(is_right_to_left) { "{mark}{name}{mark}" } else { name }
}

pub fn without_marks(text: Str) -> Text { text.replace(mark, "") }

expect marked("עמוד") == "\u{200e}עמוד\u{200e}"
expect marked("Pôle") == "Pôle"
