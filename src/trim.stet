// Leaves a prefix off tests' names, and finds a test again from what's left. Two tests mustn't get
// the same name, so both ask which other names are stored.

// The name without `prefix`, unless that leaves nothing, or a name that another test is shown by.
pub fn shortened<E>(test: Str, prefix: Str, is_stored: fn(Str) -> Bool fails E) -> Str {
  if prefix.is_empty() { return test }

  // If the rest is another test's name and has the prefix too, that test may be shortened in turn.
  var rest = test
  while rest.strip_prefix(prefix) is some(shorter) and not shorter.is_empty() {
    if not is_stored(shorter) { return test.trim_prefix(prefix) }
    rest = shorter
  }

  test
}

// The full name of the test that's shown as `name`. If none is, `name` may have `prefix` or not.
pub fn restored<E>(name: Str, prefix: Str, is_stored: fn(Str) -> Bool fails E) -> Text {
  if prefix.is_empty() or not is_stored(prefix + name) { return name }
  if is_stored(name) and shortened(name, prefix, is_stored) == name { name } else { prefix + name }
}
