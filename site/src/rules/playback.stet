// How fast the ball runs, and how much of its path is drawn ahead of it.
import ./flight { longest_trail }

// A pace is a distance each second.
pub table Speed | label: Str | pace: F64 {
  slow          | "Slow"     | 1.0
  normal        | "Normal"   | 3.5
  fast          | "Fast"     | 30.0
  blur          | "Blur"     | 400.0
}

// How many bounces are drawn before the ball gets to them.
pub table Preview | label: Str | bounces: Size {
  nothing         | "none"     | 0
  few             | "10"       | 10
  dozens          | "50"       | 50
  many            | "400"      | 400
  most            | "2,000"    | longest_trail
}
