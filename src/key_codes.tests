// What a terminal sends for the keys that aren't characters.

pub const up = "\x1b[A"
pub const down = "\x1b[B"
pub const left = "\x1b[D"
pub const home = "\x1b[H"
pub const end = "\x1b[F"
pub const page_up = "\x1b[5~"
pub const page_down = "\x1b[6~"
pub const escape = "\x1b"
pub const line_start = "\x01"
pub const ctrl_c = "\x03"
pub const ctrl_s = "\x13"
pub const clear_line = "\x15"
pub const ctrl_x = "\x18"

pub fn pasted(text: Str) -> Text { "\x1b[200~{text}\x1b[201~" }
