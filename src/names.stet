// The texts that callers choose. Each is checked once, where it comes in, and is then safe to print
// and to pass to the sending command.

const name_bytes = ascii_set_where(c => c.is_letter() or c.is_digit() or c is '-' | '_' | '.')
const mailbox_bytes = ascii_set_where(c => name_bytes.has(c) or c is '+' | '=' | '\'')
const account_bytes = ascii_set_where(c => is_alphanumeric(c) or c is ' ' | '.' | '-' | '/')

// The name of a client or a batch.
pub type Name = Text where is_name(it), "must be 1 to 64 letters, digits, dots, - or _"
pub type Address = Text where is_address(it), "must be one e-mail address"
pub type FileName = Text where is_file_name(it), "must be a file's name, without a folder"

pub type Account = Text
  where is_account(it),
    "must be 6 to 64 letters, digits, spaces, dots, - or /, with a letter or digit at each end"

pub fn is_alphanumeric(byte: u8) -> Bool { byte is 'a'..='z' | 'A'..='Z' | '0'..='9' }

// A name can't begin with a dash, which the sending command could take for an option.
fn is_name(text: Str) -> Bool {
  1 <= text.size <= 64 and not text.starts_with("-") and text.bytes.all(c => name_bytes.has(c))
}

// This leaves out commas, spaces and brackets, which could hide a second recipient.
fn is_address(text: Str) -> Bool {
  (mailbox, some(domain)) = text.cut('@') else return false
  text.size <= 254
    and not mailbox.is_empty()
    and not mailbox.starts_with("-")
    and mailbox.bytes.all(c => mailbox_bytes.has(c))
    and not domain.is_empty()
    and domain.bytes.all(c => name_bytes.has(c))
}

fn is_file_name(text: Str) -> Bool {
  1 <= text.size <= 255
    and not text.starts_with(".")
    and not text.starts_with("-")
    and text.char_list().all(c => c != '/' and not c.is_unsafe_to_print())
}

fn is_account(text: Str) -> Bool {
  6 <= text.size <= 64
    and text.bytes.all(c => account_bytes.has(c))
    and is_alphanumeric(text[0])
    and is_alphanumeric(text[text.size - 1])
}

// Returns the spelling that addresses are approved by. The part before the @ keeps its case, since
// a mail server may treat two spellings as two people.
pub fn canonical(address: Address) -> Address {
  (mailbox, some(domain)) = address.cut('@') else panic("an address has an @")
  Address.of("{mailbox}@{domain.lower_ascii()}") else panic("case doesn't make an address invalid")
}

expect canonical("Ann@Example.CH") == "Ann@example.ch"

test "an address names exactly one recipient" {
  expect is_address("ann.o'neil+tax@mail.example.ch")
  expect not is_address(each("", "ann", "@x.ch", "ann@", "-f@x.ch", "a@x.ch,b@x.ch", "a@x.ch\n"))
}

test "a name is one plain word" {
  expect is_name("2026-Q4_eu.1")
  expect not is_name(each("", "-a", "a b", "a/b", "é"))
}

test "a file's name can't leave its folder or forge a line of a review" {
  expect is_file_name("Müller Q4.pdf")
  expect not is_file_name(each("", "..", "a/b", "a\nb", "a\u{1b}[2J", "a\u{202e}b"))
}

test "an account has 6 to 64 plain characters, with a letter or digit at each end" {
  expect is_account(each("123456", "CH93 0076.2011/a-7")) and is_account("1".repeat(64))
  expect not is_account(each("", "12345", "-1001-01", "1001-01 ", "1001_01", "10é1-01", "100\n101"))
  expect not is_account("1".repeat(65))
}
