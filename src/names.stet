// The names that callers choose, for machines, advertisers, content and planned items.

const name_characters = ascii_set_where(c => c is 'a'..='z' | 'A'..='Z' | '0'..='9' | '-' | '_')

// A name is safe to put in a path as it is, and is compared exactly.
pub type Name = Text where is_name(it), "must be 1 to 64 letters, digits, hyphens or underscores"

fn is_name(text: Str) -> Bool {
  1 <= text.size <= 64 and text.skip(0, name_characters) == text.size
}

expect is_name("ACME-30_b") and is_name("a".repeat(64))
expect not is_name("") and not is_name("a/b") and not is_name("a".repeat(65))
