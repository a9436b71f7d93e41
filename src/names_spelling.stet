// The bytes of a printed name. Only claims and proofs use this.
part of names

spec fn printed_form(name: Str) -> [u8] {
  has_outer_space = name.bytes.first() == ' ' or name.bytes.last() == ' '
  if is_safe(name) and not name.starts_with(`"`) and not has_outer_space { return name.bytes }
  in_quotes(name.chars.remaining())
}

spec fn is_safe(text: Str) -> Bool {
  every character in text.chars.remaining() { not character.is_unsafe_to_print() }
}

spec fn in_quotes(characters: [Char]) -> [u8] { ['"'] + spelled(characters) + ['"'] }

spec fn spelled(characters: [Char]) -> [u8] { characters.flat_map(spelling_of) }

spec fn spelling_of(character: Char) -> [u8] {
  if character.is_unsafe_to_print() { return `\u{`.bytes + hex_digits(Int(character)) + ['}'] }
  (if character is '"' | '\\' { ['\\'] } else { [] }) + utf8_of(Int(character))
}

spec fn hex_digits(code: Int) -> [u8] {
  require code >= 0
  claim result.size > 0 and value_of_digits(result, 16) == code
  claim every digit in result { digit is '0'..='9' | 'a'..='f' }

  (if code < 16 { [] } else { hex_digits(code / 16) }) + ["0123456789abcdef"[code % 16]]
}

proof fn utf8_reads_back(character: Char, text: [u8]) {
  claim if text.starts_with(utf8_of(Int(character))) {
    text.decode_char(0) is some((found, size))
      and found == character
      and size == utf8_of(Int(character)).size
  }
}

proof fn characters_rebuild(name: Str) {
  claim Text.from_chars(name.char_list()) == name

  utf8_back(Text.from_chars(name.char_list()), name)
}

// So no two names print alike.
pub proof fn printed_names_read_back(name: Str) { claim meant_by(printed(name)) == name }
