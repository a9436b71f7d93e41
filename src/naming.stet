// Joins the arguments TEST and `--trim PREFIX` to the stored names. Every query goes through this.
import system
import ./names
import ./snapshot { StoredNames }
import ./trim

pub type Naming { prefix: Text }

// No name begins with a prefix that isn't UTF-8, so it does what an empty one does.
pub fn Naming.new(prefix_argument: Str) -> Naming {
  Naming { prefix: as_typed(prefix_argument) else "" }
}

// The name to show for a stored test, before any quoting.
pub fn Naming.shown<S: StoredNames>(self, test: Str, edit stored: S) -> Str {
  trim.shortened(test, @prefix, name => stored.has_test(name))
}

// The full name that a TEST argument stands for, which may not be stored. Returns none if the
// argument isn't UTF-8.
pub fn Naming.meant_by<S: StoredNames>(self, argument: Str, edit stored: S) -> Text? {
  trim.restored(names.meant_by(try as_typed(argument)), @prefix, name => stored.has_test(name))
}

// The runtime escapes some of an argument's bytes, and a stored name has none escaped.
// Returns none if the argument isn't UTF-8.
fn as_typed(argument: Str) -> Text? { system.raw_name_bytes(argument).into_text() }
