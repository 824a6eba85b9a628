// A longer list than this tires the panel out, and then their last answers aren't worth much.
pub const max_songs_a_week = 40

// A week can be stretched over a holiday, but a mistyped year mustn't leave it open for ever.
pub const max_days_ahead = 28

// This is about five minutes of MP3, though ten seconds of the chorus is enough.
pub const max_excerpt_bytes = 5_000_000
