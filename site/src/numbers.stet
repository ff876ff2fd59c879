// The numbers that are painted on the balls.

pub const ball_count = 20

pub type Number = Int where 1 <= it <= ball_count

pub fn all() -> List<Number> { List.filled_by(ball_count, index => index + 1) }
