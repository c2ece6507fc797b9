// The world moves on in steps of one length.

pub const steps_per_second = 20
pub const step_seconds: F32 = 1 / F32(steps_per_second)
