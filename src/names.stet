// The names of offices, links, servers and folders.
import error
import json

// Upper case is left out so that a host name has only one spelling.
pub type Name = Text
  where is_name(it), "must be 1 to 64 of a-z, 0-9, '-', '_' and '.', and not begin with '.'"

// For a path's name that's to be saved. One that the router read as a Name would get 404, and no
// reason. It's read as a body's would be, since that's the only way to get the message above.
pub fn check(name: Str) {
  _ = json.decode<Name>(json.quote(name)) catch e {
    fail error.bad_request("A name {e.reason_as_sentence()}.", code: "bad_name")
  }
}

fn is_name(text: Str) -> Bool {
  1 <= text.size <= 64
    and not text.starts_with(".")
    and text.bytes.all(byte => byte is 'a'..='z' | '0'..='9' | '-' | '_' | '.')
}

expect is_name("fs-1.paris_2") and is_name("a".repeat(64))
expect not is_name(each("", "..", "Paris", "a b", "a/b", "é", "a".repeat(65)))
