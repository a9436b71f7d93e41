// How a test's name is printed, and found again from that. Anyone who can add a test chooses its
// name, so it mustn't be able to control a terminal, or to pass for another.

pub fn printed(name: Str) -> Text {
  if not needs_quotes(name) { return name }
  var inside = ""
  for character in name.chars { inside.add(escaped(character)) }
  "\"{inside}\""
}

fn needs_quotes(name: Str) -> Bool {
  name.starts_with(`"`) or name.chars.any(character => character.is_unsafe_to_print())
}

fn escaped(character: Char) -> Text {
  if character.is_unsafe_to_print() { return "\\u\{{Int(character).hex(1)}\}" }
  if character is '"' | '\\' { "\\{character}" } else { "{character}" }
}

// The name that's printed just as `argument` is spelled. If there's none, it stands for itself.
pub fn meant_by(argument: Str) -> Text {
  if unquoted(argument) is some(name) and printed(name) == argument { name } else { argument }
}

// It also reads some spellings that are never printed, such as "a" and "\u{09}".
fn unquoted(text: Str) -> Text? {
  var rest = try (try text.bytes.strip_prefix(`"`)).strip_suffix(`"`), name = ""
  while not rest.is_empty() {
    (character, size) = try first_unescaped(rest)
    name.push_char(character)
    rest = rest[size..]
  }

  name
}

// Returns the character that's spelled first, and the size of its spelling.
fn first_unescaped(text: [u8]) -> (Char, Size)? {
  if text.strip_prefix(`\u{`) is some(rest) {
    end = try rest.find('}')
    code = try u32.of(try rest[..end].parse_digits(16))
    return (try Char.of(code), `\u{}`.size + end)
  }

  if text.starts_with(`\"`) { return ('"', 2) }
  if text.starts_with(`\\`) { return ('\\', 2) }
  text.decode_char(0)
}
