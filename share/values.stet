// The values that people type. A form shows the message that follows each `where`.

pub type Name = Text
  where not it.is_blank() and it.char_count() <= 100, "Enter a name of up to 100 characters."

pub type Note = Text where it.char_count() <= 1_000, "Keep this to 1,000 characters."

pub type Reason = Text
  where not it.is_blank() and it.char_count() <= 200, "Say why, in up to 200 characters."

pub type ApartmentNumber = Text
  where not it.is_blank() and it.char_count() <= 8, "Enter a number of up to 8 characters."

// The ground floor is 0.
pub type Floor = Int where 0 <= it <= 60, "Enter a floor from 0 (the ground floor) to 60."

pub type OptionalName = Text where it.char_count() <= 100, "Keep this to 100 characters."

pub type Phone = Text where it.char_count() <= 25, "Keep this to 25 characters."

pub type ApartmentsPerFloor = Int where 1 <= it <= 20, "Enter from 1 to 20 apartments."

// Money is in whole Egyptian pounds. With these two limits, no sum or share can overflow.
pub const max_price = 50_000_000
pub const max_apartments = 500

pub type Pounds = Int where 0 <= it <= max_price

pub type Amount = Int
  where 1 <= it <= max_price, "Enter a whole number of pounds, from 1 to 50,000,000."
