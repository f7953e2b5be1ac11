// The simulation moves in ticks of a fixed length.

pub const per_second = 10
pub const length: Duration = 1s / per_second
