// What a terminal sends for each key that isn't a character.
pub const up = "\x1b[A"
pub const down = "\x1b[B"
pub const back_tab = "\x1b[Z"
pub const left = "\x1b[D"
pub const right = "\x1b[C"
pub const escape = "\x1b"
pub const ctrl_c = "\x03"
pub const ctrl_z = "\x1a"
