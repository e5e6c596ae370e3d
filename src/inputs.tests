// What a terminal sends for a key, the mouse and a paste.

pub const enter = "\r"
pub const tab = "\t"
pub const escape = "\x1b"
pub const backspace = "\x7f"
pub const control_c = "\x03"
pub const control_z = "\x1a"
pub const up = "\x1b[A"
pub const down = "\x1b[B"
pub const right = "\x1b[C"
pub const left = "\x1b[D"
pub const shift_up = "\x1b[1;2A"
pub const shift_down = "\x1b[1;2B"
pub const home = "\x1b[H"
pub const end_key = "\x1b[F"
pub const page_up = "\x1b[5~"
pub const page_down = "\x1b[6~"

// The pointer is over the list of claims.
pub const wheel_down = "\x1b[<65;9;3M"

// Clicks on this claim, in a list that hasn't scrolled. The border has the first row.
pub fn click_on(number: Int) -> Text { "\x1b[<0;9;{number + 1}M\x1b[<0;9;{number + 1}m" }

pub fn paste(text: Str) -> Text { "\x1b[200~{text}\x1b[201~" }
