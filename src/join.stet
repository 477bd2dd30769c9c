// A join carries the gap between a reading and its forecast into the hours after it, as it fades.
import ./units { Flow, max_flow }

// The hours that a gap takes to fade. A valley that isn't joined has 0.
pub type Fade = Int where 0 <= it <= 72

// A reading less its hour's adjusted forecast.
pub type Gap = Int where -max_flow <= it <= max_flow

// The flow `age` hours after a reading, where the adjusted forecast is `forecast`.
pub fn joined_flow(forecast: Flow, gap: Gap, age: Int, fade: Fade) -> Flow {
  require 0 < age < fade

  (forecast + gap * (fade - age) / fade).clamp(0, max_flow)
}
