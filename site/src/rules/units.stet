// How lengths are written.

pub fn meters(centimeters: Int) -> Text { "{F64(centimeters) / 100.0} m" }

expect meters(150) == "1.5 m"
expect meters(200) == "2 m"
expect meters(35) == "0.35 m"

pub fn by(first: Int, second: Int) -> Text { "{F64(first) / 100.0} × {meters(second)}" }

expect by(110, 70) == "1.1 × 0.7 m"
