// The questions whose numbers are kept from term to term.

pub type Difficulty = F64 where -20.0 <= it <= 20.0
pub type Sharpness = F64 where 0.1 <= it <= 20.0
