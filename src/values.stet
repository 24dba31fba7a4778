// The forms that SPEC.md gives its values.

// Credits are counted in units, each a hundredth of a credit.
pub type Units = Int where 0 <= it <= 1_000_000_000
pub type Amount = Int where 1 <= it <= 1_000_000_000

// The id of a record, as a body names it.
pub type Id = Int where 1 <= it <= 1_000_000_000

pub type Label = Text where 1 <= it.char_count() <= 200
pub type Note = Text where it.char_count() <= 2000
pub type Party = Text where it.size >= 1

pub type Ref = Text
  where 1 <= it.size <= 64
    and it.bytes.all(byte => byte.is_letter() or byte.is_digit() or byte == '-')

// A USGS Hydrologic Unit Code. A longer code lies inside the codes that it begins with.
pub type Watershed = Text where it.size is 2 | 4 | 6 | 8 | 10 | 12 and is_digits(it)

// Who made a record, and when.
pub data Stamp { by: Text, at: Moment }

pub fn is_digits(text: Str) -> Bool {
  not text.is_empty() and text.bytes.all(byte => byte.is_digit())
}
