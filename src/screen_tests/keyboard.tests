// What a terminal sends for each key.
pub const enter = "\r"
pub const tab = "\t"
pub const escape = "\x1b"
pub const backspace = "\x7f"
pub const down = "\x1b[B"
pub const left = "\x1b[D"
pub const right = "\x1b[C"
pub const end_key = "\x1b[F"
pub const page_down = "\x1b[6~"
pub const ctrl_c = "\x03"
pub const ctrl_o = "\x0f"
pub const ctrl_q = "\x11"
pub const ctrl_r = "\x12"
pub const ctrl_t = "\x14"
pub const ctrl_u = "\x15"
pub const ctrl_x = "\x18"

// Ctrl-O, twice, goes from "any shift" to "as written".
pub const no_shift = ctrl_o.repeat(2)

pub fn pasted(text: Str) -> Text { "\x1b[200~{text}\x1b[201~" }

// Goes from the phrase's field to the tempo's, and replaces what's there.
pub fn set_tempo(tempo: Int) -> Text { "{tab}{tab}{ctrl_u}{tempo}" }
