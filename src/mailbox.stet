// A sale names its buyer by an email address, since they may have no account yet. Any query can
// read a table's keys, so sales and accounts are matched by a hash of that address.
import codec
import sha256

pub type Mailbox = distinct Text

// This ignores the case of ASCII letters only. Unicode's rules would turn the Kelvin sign into a k,
// and so give one person's purchases to the owner of another address.
pub fn of(address: Str) -> Mailbox { Mailbox(codec.hex(sha256.sha256(address.lower_ascii()))) }

expect of("Kiki@Example.com") == of("kiki@example.com")
expect of("\u{212A}iki@example.com") != of("kiki@example.com")

// Some mail providers give each of these to a different person.
expect of(
  each("ki.ki@example.com", "kiki+1@example.com", "kiki@example.co", "kiki@mail.example.com")
) != of("kiki@example.com")

// Saved sales hold these, so a change to the hash would take each from its buyer.
expect of("kiki@example.com")
  == Mailbox("512a2c0ec1966e5fcb7c0f1e1bcb1bfe5137a1c4fdae294683ce46b94c038dae")
