// An allowance for people who pay less than they said.

// The percentage by which every budget is supposed to be lower.
pub type Cushion = Int where 0 <= it <= 50

pub const usual_cushion: Cushion = 10
