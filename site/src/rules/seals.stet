// A numbered seal locks each tank's sales valve. It has to be cut to let oil out, so an unbroken
// chain of seals shows that none left between two tickets.
import json { Json }
import unicode
import ./words { Words }

pub const longest_seal = 16

pub type Seal = Text where 1 <= it.size <= longest_seal

// Reads a seal's number without regard to case, spaces or hyphens, since people copy those in
// different ways. Zeros at the front are part of the number.
pub fn read_seal(typed: Str) -> Seal? {
  // Every letter and digit is kept in its place, so two different seals are never read as one.
  spec kept = unicode.trim(typed).bytes.filter(byte => byte != ' ').filter(byte => byte != '-')
  spec is_number = 1 <= kept.size <= 16
    and every byte in kept { byte is '0'..='9' | 'A'..='Z' | 'a'..='z' }
  claim (result is not none) == is_number
  claim if result is some(seal) { seal.bytes == kept.map(byte => byte.upper_ascii()) }

  proof removing_is_filtering(unicode.trim(typed), ' ')
  proof removing_is_filtering(unicode.trim(typed).replace(" ", ""), '-')
  number = as_kept(typed)
  if not number.bytes.all(byte => byte is '0'..='9' | 'A'..='Z') { return none }
  Seal.of(number)
}

// Spells all or part of a seal's number as the book keeps it.
pub fn as_kept(typed: Str) -> Text {
  unicode.trim(typed).replace(" ", "").replace("-", "").upper_ascii()
}

proof fn removing_is_filtering(bytes: [u8], unwanted: u8) {
  decreases bytes.size
  claim bytes.replace([unwanted], []) == bytes.filter(byte => byte != unwanted)

  if bytes.find_bytes([unwanted]) is some(at) { removing_is_filtering(bytes[at + 1..], unwanted) }
}

// What happened at the valve on one visit. `found` was removed if another was `fitted`, and is
// otherwise still there.
pub data Seals { found: Seal, fitted: Seal?, explanation: Words? = none }
pub Seals is Json

pub fn Seals.left_on(self) -> Seal { @fitted else @found }
pub fn Seals.include(self, seal: Str) -> Bool { @found == seal or @fitted == seal }

pub fn Seals.account_for(self, expected_seal: Str) -> Bool {
  claim result == not (@found != expected_seal and @explanation is none)

  @found == expected_seal or @explanation is not none
}

expect read_seal(" ab-0481 7 ") == "AB04817"
expect read_seal("04817") != read_seal("4817")
expect ["", " - ", "48#17", "４８", "12345678901234567"].all(typed => read_seal(typed) is none)
