// A slip from the desk that hasn't been used. Its code is shown once, and isn't saved.
pub data Slip { code_hash: [u8; 32], expires_at: Moment }
