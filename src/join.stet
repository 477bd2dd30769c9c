// A join carries the gap between a reading and its forecast into the hours after it, as it fades.

// The hours that a gap takes to fade. A valley that isn't joined has 0.
pub type Fade = Int where 0 <= it <= 72
