// How a test's name is printed, and found again from that. Anyone who can add a test chooses its
// name, so it mustn't be able to control a terminal, or to pass for another.
part names_spelling

pub fn printed(name: Str) -> Text {
  claim is_safe(result)
  claim result.bytes == printed_form(name)

  if not needs_quotes(name) { return name }
  var inside = ""
  characters = name.char_list()
  for at, character in characters {
    invariant inside.bytes == spelled(characters[..at]) and is_safe(inside)

    inside.add(escaped(character))
  }

  "\"{inside}\""
}

fn needs_quotes(name: Str) -> Bool {
  if name.starts_with(`"`) or name.starts_with(" ") or name.ends_with(" ") { return true }
  if name.bytes.all(byte => byte is ' '..='~') { return false }  // Most names needn't be decoded.
  name.chars.any(character => character.is_unsafe_to_print())
}

fn escaped(character: Char) -> Text {
  claim result.bytes == spelling_of(character)
  claim is_safe(result)

  if character.is_unsafe_to_print() { return "\\u\{{Int(character).hex(1)}\}" }
  if character is '"' | '\\' { "\\{character}" } else { "{character}" }
}

// The name that's printed just as `argument` is spelled. If there's none, it stands for itself.
pub fn meant_by(argument: Str) -> Text {
  claim every name: Text {
    if argument.bytes == printed_form(name) { result == name }
  }

  claim result == argument or printed_form(result) == argument.bytes

  name = Text.from_chars(unquoted(argument) else return argument)
  prove every other: Text {
    if argument.bytes == in_quotes(other.chars.remaining()) { name == other }
  } by {
    characters_rebuild(other)
  }

  if printed(name) == argument { name } else { argument }
}

// It also reads some spellings that are never printed, such as "a" and "\u{09}".
fn unquoted(text: Str) -> List<Char>? {
  claim every name: List<Char> {
    if text.bytes == in_quotes(name) { result == name }
  }

  var rest = try (try text.bytes.strip_prefix(`"`)).strip_suffix(`"`), characters = List<Char>()
  while not rest.is_empty() {
    invariant every name: List<Char> {
      if text.bytes == in_quotes(name) {
        characters.is_prefix_of(name) and rest == spelled(name[characters.size..])
      }
    }

    prove every name: List<Char> {
      if text.bytes == in_quotes(name) {
        characters.size < name.size
          and rest == spelling_of(name[characters.size]) + spelled(name[characters.size + 1..])
      }
    }

    (character, size) = try first_unescaped(rest)
    characters.push(character)
    rest = rest[size..]
  }

  characters
}

// Returns the character that's spelled first, and the size of its spelling.
fn first_unescaped(text: [u8]) -> (Char, Size)? {
  claim every character: Char {
    if text.starts_with(spelling_of(character)) {
      result is some((found, size)) and found == character and size == spelling_of(character).size
    }
  }

  if text.strip_prefix(`\u{`) is some(rest) {
    end = try rest.find('}')
    code = try u32.of(try rest[..end].parse_digits(16))
    return (try Char.of(code), `\u{}`.size + end)
  }

  if text.starts_with(`\"`) { return ('"', 2) }
  if text.starts_with(`\\`) { return ('\\', 2) }
  prove every character: Char {
    if text.starts_with(utf8_of(Int(character))) { text.decode_char(0)?.0 == character }
  } by {
    utf8_reads_back(character, text)
  }

  text.decode_char(0)
}
