// A sale names its buyer by an email address, since they may have no account yet. Any query can
// read a table's keys, so sales and accounts are matched by a hash of that address.
import codec
import sha256

pub type Mailbox = distinct Text

// This ignores the case of ASCII letters only. Unicode's rules would turn the Kelvin sign into a k,
// and so give one person's purchases to the owner of another address.
pub fn of(address: Str) -> Mailbox { Mailbox(codec.hex(sha256.sha256(address.lower_ascii()))) }

expect of("Kiki@Example.com") == of("kiki@example.com")
expect of("\u{212A}iki@example.com") != of("kiki@example.com")
