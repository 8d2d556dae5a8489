// The values that requests carry. Weights are whole kilograms here, and tonnes only on the wire.
// The upper limits are far beyond any real mine's, and keep every product within an Int.

pub const max_kilograms = 1_000_000_000_000

pub const page_size = 100  // the most lines that a reply lists

pub type Kilograms = Int where 0 <= it <= max_kilograms
pub type BucketKilograms = Int where 1 <= it <= max_kilograms
pub type Adjustment = Int where -max_kilograms <= it <= max_kilograms and it != 0
pub type Buckets = Int where 1 <= it <= 1_000_000
pub type Permille = Int where 0 <= it <= 1_000_000

// What has come from one point. It can outgrow any allowance, and an Int, since a correction that
// names no point makes room in the stope without taking anything from its points.
pub type Tally = i128 where it >= 0

const name_bytes = ascii_set_where(c => c is 'a'..='z' | '0'..='9' | '-' | '_' | '.' | '/')

// Names are kept in lower case, so that one stope can't get a second allowance by being spelled
// another way.
pub type Name = Text where 1 <= it.size <= 64 and it.bytes.all(byte => name_bytes.has(byte))

// The sender's own label for a request, by which it's known if it's sent again.
pub type Ticket = Text where 1 <= it.size <= 64 and it.bytes.all(byte => byte is '!'..='~')

// Why someone stepped in. It's shown on other people's terminals, so it has no control characters
// (rule 11).
pub type Reason = Text
  where not it.is_blank() and it.char_list().all(c => not c.is_unsafe_to_print())

// Who sent a command, and when it arrived.
pub data Stamp { by: Text, at: Moment }
