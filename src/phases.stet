// Says where a sample is within its pixel, along one axis, as one of a few phases. A filter's
// weights can then be worked out beforehand for each.
//
// A pixel is divided into equal steps, and each step has two phases: its start and its middle. A
// position that's just at a start, as a pixel's center and edge are, stays exactly there. Any other
// is rounded to the middle of its step, which favors neither side.

pub const steps = 256
pub const phases = 2 * steps

pub type Step = Int where 0 <= it < steps

// In half steps from the pixel's left or top edge. So a start is even, and a middle is odd.
pub type Phase = Int where 0 <= it < phases

pub fn start_of(step: Step) -> Phase { 2 * step }
pub fn middle_of(step: Step) -> Phase { 2 * step + 1 }

// How far a phase is from that edge, in pixels.
pub fn offset_of(phase: Phase) -> F64 { F64(phase) / F64(phases) }

pub inline fn phase_of(position: F64) -> Phase {
  in_steps = position * F64(steps)
  whole_steps = in_steps.to_int() else panic("the position is inside the picture")
  step = whole_steps.floor_mod(steps)
  is_past_start = F64(whole_steps) < in_steps
  if is_past_start { middle_of(step) } else { start_of(step) }
}
