// The colors that the pictures share.

pub const paper = "#ffffff"
pub const grid = "#e6e2ee"
pub const label = "#675f85"
pub const dark = "#2f2950"
pub const patch = "#ffc145"
pub const patch_edge = "#a86a00"

const fill_inks: List<Literal> = [
  "#0b74ad", "#d6451b", "#1d8445", "#8a3fd1", "#c42878", "#8c6a00", "#00807f", "#4a4f63",
]

// Each fill has its own color, for its curve and for the waterlines that come from it.
pub fn of_fill(fill_number: Int) -> Literal { fill_inks[fill_number % fill_inks.size] }
