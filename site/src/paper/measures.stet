// The lengths that panels.stet sizes a panel by, and that the views in sheets/ draw it by. They're
// millimeters of A4, lying down. An A3 sheet is the same drawing, enlarged.

// The part of a sheet that's left for panels, and the heading that each one has.
pub const body_width = 277.0
pub const body_height = 174
pub const heading_height = 10

// The names of a pool's columns.
pub const pool_header_height = 7

// The name of a bracket's round, above its tree.
pub const round_title_height = 6

// A race's card has two lanes, and its signposts need about as much as a third.
pub const lanes_per_card = 3
pub const tallest_lane = 12.0
pub const signposts_height = 6.6

// The race for third place is this far below the final.
pub const bronze_drop = 42.0

// A podium has this many steps, and lists any other places in columns below them.
pub const podium_steps = 4
pub const podium_columns = 3

// A row of a podium's list, and the least for one of the start list or the running order.
pub const list_row = 9
