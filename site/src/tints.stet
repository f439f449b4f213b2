// The colors that tell wobbles apart. style.css has a rule for each of these classes.

const classes: List<Literal> = ["tint-0", "tint-1", "tint-2", "tint-3", "tint-4", "tint-5"]

pub const count = classes.size
pub const count_in_words = "six"

pub fn of(wobble_index: Size) -> Literal { classes[wobble_index % count] }
