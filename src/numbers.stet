// Ranges of numbers that both finding markers and naming a tuber use.

pub type Positive = Int where it >= 1
