import printf

test printed {
  `a b`                => `a b`
  `t[\n] "é" \u{9}`    => `t[\n] "é" \u{9}`
  "a\u{fffd}"          => "a\u{fffd}"
  ` a b`               => `" a b"`
  `a b  `              => `"a b  "`
  ` `                  => `" "`
  `"`                  => `"\""`
  `"a\u{9}b"`          => `"\"a\\u{9}b\""`
  "\0é\r\u{7f}\\"      => `"\u{0}é\u{d}\u{7f}\\"`
  "\u{2028}\u{10feff}" => `"\u{2028}\u{10feff}"`
}

test "an argument that isn't just how a name is printed stands for itself" {
  argument = each(
    "",
    `"`,
    `""`,
    `"a b"`,
    `"a\"b"`,
    `a\u{9}b`,
    `"a\u{9}b`,
    `"a\u{9}b"c`,
    `"\u{09}"`,
    `"\u{1B}"`,
    `"\u{+9}"`,
    `"\u{}"`,
    `"\u{9"`,
    `"\u{9}\u{61}"`,
    `"\u{22}"`,
    `"\u{9}\"`,
    `"\u{9}\n"`,
    `"\u{9}""`,
    "\"\t\"",
    `"\u{d800}"`,
    `"\u{110000}"`,
    `"\u{100000009}"`,
    `"\u{fffffffffffffffff}"`,
  )
  expect meant_by(argument) == argument
}

test "a name is quoted for just a last space, or a character that would have to be replaced" {
  (first, last) = each((0, 0x2100), (0xfe00, 0x1_0000), (0x10_fe00, 0x10_ffff))
  for code in first..=last {
    name = "a{Char.of(u32(code)) else panic("none is a surrogate")}"
    expect (printed(name) == name) == (printf.replace_control_chars(name) == name and name != "a ")
    expect meant_by(printed(name)) == name
  }
}
