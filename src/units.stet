// The amounts and names that clients send. Each one's range is part of its type, so it's checked
// once, where it's read from a request or from the disk.

// These two are generous, and keep the whole capacity of a layer within an Int.
pub const max_cents = 1_000_000_000_000_000
pub const max_reinstatements = 1_000

pub type Cents = Int where 0 <= it <= max_cents
pub type PositiveCents = Int where 1 <= it <= max_cents
pub type Reinstatements = Int where 0 <= it <= max_reinstatements

pub type Percent = Decimal(4)
pub type Rate = Percent where 0 <= it <= 100

pub const max_name_size = 64

pub type LayerName = Text where is_name(it)
pub type Reference = Text where is_name(it)  // A handler's own name for one loss.
pub type EventName = Text where is_name(it)

fn is_name(text: Str) -> Bool {
  1 <= text.size <= max_name_size
    and (text[0].is_letter() or text[0].is_digit())
    and text.bytes.all(c => c.is_letter() or c.is_digit() or c is '-' | '_' | '.' | '/')
}
