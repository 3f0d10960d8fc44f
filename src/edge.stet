// An edge's position, as it's followed one step at a time without rounding error. After t steps it
// has moved by (shift * t + bias) / length, rounded down.

// The difference between two coordinates.
pub type Shift = Int where -(1 << 32) < it < 1 << 32

// The exact position is position + fraction / length, and a step adds whole_step +
// fraction_step / length.
pub type Edge {
  pub readonly position: Int,
  whole_step: Shift,
  fraction: u32,
  fraction_step: u32,
  length: u32,
} where fraction < length, fraction_step < length

// Returns the edge as it is after some steps. It jumps there, so that clipping costs the same
// however far away the edge starts.
pub fn Edge.after(steps: Shift, origin: i32, shift: Shift, length: Shift, bias: Shift) -> Edge {
  require 0 <= steps <= length, length > 0
  claim every more in 0..=length { result.can_take(more) }
  claim result.track().follows(origin * length + shift * steps + bias, shift, length)

  // The product can take 65 bits.
  travel = i128(shift) * steps + bias
  moved = travel.floor_div(length)
  whole_step = shift.floor_div(length)
  Edge {
    position: origin + Int(moved),
    whole_step,
    fraction: u32(travel - moved * length),
    fraction_step: u32(shift - whole_step * length),
    length: u32(length),
  }
}

pub inline fn Edge.step(edit self) {
  proved require @can_take(1)
  claim @track() == (old self).track().next() and self == (old self).stepped()

  fraction = Int(@fraction) + @fraction_step
  carries = fraction >= @length
  @position += @whole_step + Int(carries)
  @fraction = u32(if carries { fraction - @length } else { fraction })
}

// Whether the position is sure not to overflow in that many more steps.
pub spec fn Edge.can_take(self, steps: Int) -> Bool {
  @position.abs() + steps * (@whole_step.abs() + 1) <= 1 << 40
}

// The edge a step later. No shape steps one that might overflow.
pub spec fn Edge.stepped(self) -> Edge {
  if not @can_take(1) { return self }
  next = @track().next()
  Edge { ..self, position: next.position, fraction: u32(next.fraction) }
}

// An edge as claims see it, with no limits on its numbers.
pub spec data Track {
  position: Int,
  whole_step: Int,
  fraction: Int,
  fraction_step: Int,
  length: Int,
}

pub spec fn Edge.track(self) -> Track {
  Track {
    position: @position,
    whole_step: @whole_step,
    fraction: @fraction,
    fraction_step: @fraction_step,
    length: @length,
  }
}

pub spec fn Track.next(self) -> Track {
  fraction = @fraction + @fraction_step
  if fraction >= @length {
    Track { ..self, position: @position + @whole_step + 1, fraction: fraction - @length }
  } else {
    Track { ..self, position: @position + @whole_step, fraction }
  }
}

pub spec fn Track.position_after(self, steps: Int) -> Int {
  if steps <= 0 { @position } else { @next().position_after(steps - 1) }
}

// Whether it's at the target after that many steps, without having left the range 0..size.
pub spec fn Track.reaches(self, target: Int, steps: Int, size: Int) -> Bool {
  0 <= @position < size
    and if steps <= 0 { @position == target } else { @next().reaches(target, steps - 1, size) }
}

// Whether its exact position is numerator / length, and each step adds shift / length.
pub spec fn Track.follows(self, numerator: Int, shift: Int, length: Int) -> Bool {
  @length == length
    and 0 <= @fraction < length
    and 0 <= @fraction_step < length
    and @position * length + @fraction == numerator
    and @whole_step * length + @fraction_step == shift
}

// Steps gather no error, so a track is always at its exact position, rounded down.
pub proof fn stays_exact(track: Track, numerator: Int, shift: Int, length: Int, steps: Int) {
  require track.follows(numerator, shift, length), steps >= 0
  claim 0 <= numerator + shift * steps - track.position_after(steps) * length < length

  if steps > 0 {
    stays_exact(track.next(), numerator + shift, shift, length, steps - 1)
  }
}

// A track never turns back, so it stays in a range between any two positions that are in it.
pub proof fn never_turns(track: Track, target: Int, steps: Int, size: Int) {
  require steps >= 0
  claim track.reaches(target, steps, size)
    == (0 <= track.position < size and 0 <= target < size and track.position_after(steps) == target)
  claim if track.whole_step >= 0 {
    track.position_after(steps) >= track.position
  } else {
    track.position_after(steps) <= track.position
  }

  if steps > 0 { never_turns(track.next(), target, steps - 1, size) }
}
