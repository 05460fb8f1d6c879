// What a terminal sends for the keys that aren't letters. Enter is just "\r", and Tab is "\t".
pub const left = "\x1b[D"
pub const right = "\x1b[C"
pub const up = "\x1b[A"
pub const down = "\x1b[B"
pub const home = "\x1b[H"
pub const end = "\x1b[F"
pub const escape = "\x1b"
pub const shift_down = "\x1b[1;2B"
pub const shift_tab = "\x1b[Z"
pub const ctrl_c = "\x03"

// These choose from the batters of `sheets.side()`.
pub const choose_all = "a{home}\r"
pub const choose_okafor = "a{home}{down}\r"
pub const choose_singh = "a{end}{up}\r"
pub const choose_reid = "a{end}\r"

// This gives Singh his own field, with 3 at backward point.
pub const singhs_move = "{choose_singh}s\r"

// This is for a sheet that names just one batter.
pub const choose_only_batter = "a{end}\r"

// These choose from the stages of a new book.
pub const powerplay = "t{home}\r"
pub const middle_overs = "t{home}{down}\r"
pub const final_overs = "t{end}\r"
