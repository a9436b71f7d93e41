// How each test in a store is shown. Both lists have spaces between their names.
fn shown(stored: Str, prefix: Str) -> Text {
  tests = stored.words().list()
  tests.map(test => "{shortened(test, prefix, name => tests.has(name))}").join(" ")
}

test shown {
  "s/a t/b u/t/c", "t/"   => "s/a b u/t/c"
  "test_a", "te"          => "st_a"
  "a t/a", ""             => "a t/a"
  "t/t/a", "t/"           => "t/a"
  "a t/a t/b t/z z", "t/" => "a t/a b t/z z"
  "t/a t/t/a", "t/"       => "a t/a"
  "a t/t/a", "t/"         => "a t/a"
  "a t/a t/t/a", "t/"     => "a t/a t/t/a"
  "t/ t/a t/t/", "t/"     => "t/ a t/t/"
}

fn found(stored: Str, name: Str) -> Text { restored(name, "t/", test => stored.words().has(test)) }

test found {
  "t/a", "a"           => "t/a"
  "t/a", "t/a"         => "t/a"
  "t/a", "b"           => "b"
  "a t/a", "a"         => "a"
  "t/a t/t/a", "t/a"   => "t/t/a"
  "a t/a t/t/a", "t/a" => "t/a"
  "t/", "t/"           => "t/"
  "t/", ""             => "t/"
}
