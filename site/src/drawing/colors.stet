// The colors of what's drawn over the kitchen to explain it.
pub const red = "#a8321f"
pub const blue = "#27578a"
pub const paper = "#fffaf0"
pub const dark_brown = "#2c1a12"
