// What the search weighs against what. The unit is a hole's length of copper that's in use.

pub const hole = 12          // for each hole of the board
pub const excess_line = 300  // for each net, for each strip or column more than is allowed
pub const board_line = 12    // for each strip and each column, which favours a square board
pub const jumper = 50
pub const wire = 3  // for each hole that a jumper or a stretched lead passes over
pub const drilled_cut = 12
pub const knife_cut = 90
pub const missed_edge = 200  // for a part that isn't on its edge
pub const edge_gap = 50      // for each strip or column between them
pub const standing = 20      // for an axial part that stands on end
