// What a timetable is made of, as plain values.

// Only capitals are allowed, so that one place can't go by two spellings.
fn is_code(text: Str) -> Bool {
  1 <= text.size <= 16 and text.bytes.all(byte => byte is 'A'..='Z' | '0'..='9')
}

pub type StationCode = Text where is_code(it), "must be 1 to 16 capital letters or digits"

// A clearance window, in seconds. One of 0 would hide two trains that are on a platform at once.
pub type Window = Int where 1 <= it <= 86_400
