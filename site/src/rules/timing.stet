// The park moves on in ticks, and within a tick the water flows in several short steps.

pub const steps_per_second = 240
pub const steps_per_tick = 8
pub const ticks_per_second = steps_per_second / steps_per_tick
