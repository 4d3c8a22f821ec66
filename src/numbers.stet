// What a customer number is made of.

pub type Scheme = luhn | mod11 | weighted731 | verhoeff

// A number after cleaning. It's kept as text, because its leading zeros are part of it.
pub type Digits = Text where it.size > 0 and it.bytes.all(byte => byte.is_digit()), "must be digits"
