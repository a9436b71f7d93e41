// Leaves a prefix off tests' names, and finds a test again from what's left. Two tests mustn't get
// the same name, so both ask which other names are stored.

// The name without `prefix`, unless that leaves nothing, or a name that another test is shown by.
pub fn shortened<E>(test: Str, prefix: Str, is_stored: fn(Str) -> Bool fails E) -> Str {
  claim every stored: Set<Text> {
    if every name: Text { is_stored(name) returns found and found == stored.has(name) } {
      succeeds and result == shown_as(test, prefix, stored)
    }
  }

  if prefix.is_empty() { return test }

  // If the rest is another test's name and has the prefix too, that test may be shortened in turn.
  var rest = test
  while rest.strip_prefix(prefix) is some(shorter) and not shorter.is_empty() {
    invariant every stored: Set<Text> {
      if every name: Text { is_stored(name) returns found and found == stored.has(name) } {
        (shown_as(test, prefix, stored) == test) == (shown_as(rest, prefix, stored) == rest)
      }
    }

    if not is_stored(shorter) { return test.trim_prefix(prefix) }
    rest = shorter
  }

  test
}

// The full name of the test that's shown as `name`. If none is, `name` may have `prefix` or not.
pub fn restored<E>(name: Str, prefix: Str, is_stored: fn(Str) -> Bool fails E) -> Text {
  // A shown name finds its own test, and a stored name is known with the prefix or without.
  claim every stored: Set<Text> {
    if every other: Text {
      is_stored(other) returns found and found == stored.has(other)
    } {
      succeeds and every test in stored {
        (if shown_as(test, prefix, stored) == name { result == test })
          and if test == name or test.strip_prefix(prefix) == name { stored.has(result) }
      }
    }
  }

  claim if succeeds { result == name or result.bytes == prefix.bytes + name.bytes }

  if prefix.is_empty() or not is_stored(prefix + name) { return name }
  if is_stored(name) and shortened(name, prefix, is_stored) == name { name } else { prefix + name }
}

spec fn shown_as(test: Str, prefix: Str, stored: Set<Text>) -> Str {
  decreases test.size

  rest = test.strip_prefix(prefix) else return test
  if prefix.is_empty() or rest.is_empty() { return test }
  if stored.has(rest) and shown_as(rest, prefix, stored) == rest { test } else { rest }
}

pub proof fn no_two_are_shown_alike(a: Text, b: Text, prefix: Str, stored: Set<Text>) {
  require stored.has(a), stored.has(b), a != b

  claim shown_as(a, prefix, stored) != shown_as(b, prefix, stored)
}

// The prefix comes off the front, once, unless that leaves nothing or another test's shown name.
pub proof fn prefix_stays_only_if_needed(test: Text, prefix: Str, stored: Set<Text>) {
  spec rest = test.trim_prefix(prefix)
  spec is_taken = any other in stored { other != test and shown_as(other, prefix, stored) == rest }
  claim shown_as(test, prefix, stored) == if rest.is_empty() or is_taken { test[..] } else { rest }
}
