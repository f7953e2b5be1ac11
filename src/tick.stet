// The simulation moves in ticks of a fixed length.

pub const per_second = 10
pub const length: Duration = 1s / per_second

// Other claims count in ticks, so this ties them to real time.
claim per_second == 10 and length == 100ms
