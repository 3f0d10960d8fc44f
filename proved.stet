// Laws about several calls. This file is only here for its proofs, and callers can't import it.
import ./pausedraw { Color, Command, Job, Window, allowance_for_whole_rows, min_allowance }
import ./src/call { stop_ignores_outside }
import ./src/meaning { is_accepted, screen_after }

// Either our client gets a turn with some allowance, or someone else sets a pixel of the screen.
pub type Event = turn(Size) | other_write(Size, Color)

// However a list is paused, and whatever is drawn outside its window meanwhile, calls with the
// minimum allowance bring it to an end, with the pixels that its commands mean. The data stays the
// same, and the job may or may not have whole rows.
pub fn draw_among_others(
  window: Window,
  commands: [Command],
  edit pixels: [Color],
  data: [u32],
  events: [Event],
  whole_rows: Bool,
) -> Job {
  require pixels.size >= window.screen_size()
  spec meant = screen_after(commands, 0, window, old pixels, data)
  claim window.same_inside(pixels, meant)

  // It has drawn every command up to the first one that has to be refused.
  claim every i in 0..result.completed { is_accepted(commands, i, window, data.size) }
  claim not is_accepted(commands, result.completed, window, data.size)
  claim terminates

  var job = Job.new(window, whole_rows)
  for event in events {
    // Neither a turn nor someone else's write changes how the window will end up.
    invariant window.same_inside(job.final_screen(commands, pixels, data), meant)

    match event {
      :turn(allowance) => _ = job.run(commands, edit pixels, allowance, data)
      :other_write(index, color) => if index < pixels.size and is_outside(window, index) {
        spec before = pixels
        pixels[index] = color
        proof pausedraw.final_screen_ignores_outside(job, commands, before, pixels, data)
      }
    }
  }

  loop {
    invariant window.same_inside(job.final_screen(commands, pixels, data), meant)
    invariant not job.is_outside_data(data.size)
    invariant every i in 0..job.next_unread() { is_accepted(commands, i, window, data.size) }
    decreases job.work_left(commands.size)

    if job.run(commands, edit pixels, min_allowance, data).status is not :paused { return job }
  }
}

fn is_outside(window: Window, index: Size) -> Bool {
  claim result == not window.owns(index)

  if window.screen_width == 0 { return true }
  (x, y) = (index % window.screen_width - window.left, index / window.screen_width - window.top)
  x < 0 or x >= window.width or y < 0 or y >= window.height
}

// At every width, any allowance that's called enough for whole rows also gets through the list.
pub fn draw_in_whole_rows(
  window: Window,
  commands: [Command],
  edit pixels: [Color],
  allowance: Size,
  data: [u32],
  has_sampled_pixels: Bool,
) -> Job {
  require pixels.size >= window.screen_size()
  require allowance >= allowance_for_whole_rows(window, has_sampled_pixels)
  claim not is_accepted(commands, result.completed, window, data.size)
  claim terminates

  var job = Job.new(window, whole_rows: true)
  loop {
    invariant job.whole_rows and not job.is_outside_data(data.size)

    // If the allowance has room for sampled pixels, it keeps any list's rows whole.
    invariant if has_sampled_pixels { not job.is_mid_row() }
    decreases job.work_left(commands.size)

    if job.run(commands, edit pixels, allowance, data).status is not :paused { return job }
  }
}

// A server can always move a window and give the client its next turn, whatever the list and the
// data have become since the last one.
pub fn move_and_run(
  edit job: Job,
  window: Window,
  commands: [Command],
  edit pixels: [Color],
  data: [u32],
) {
  require pixels.size >= job.window.screen_size(), pixels.size >= window.screen_size()
  claim job.window == window
  claim terminates
  claim never panics

  loop {
    decreases job.work_left(0)

    if job.move_to(window, edit pixels, min_allowance, data).has_moved { break }
  }

  _ = job.run(commands, edit pixels, min_allowance, data)
}

// A client whose window doesn't overlap ours is one of those others.
pub fn run_neighbor(
  ours: Window,
  edit neighbor: Job,
  commands: [Command],
  edit pixels: [Color],
  allowance: Size,
  data: [u32],
) {
  require pixels.size >= neighbor.window.screen_size()
  proved require are_apart(ours, neighbor.window)
  claim ours.same_inside(old pixels, pixels)

  _ = neighbor.run(commands, edit pixels, allowance, data)
}

pub spec fn are_apart(a: Window, b: Window) -> Bool {
  a.screen_width == b.screen_width
    and (a.left + a.width <= b.left
      or b.left + b.width <= a.left
      or a.top + a.height <= b.top
      or b.top + b.height <= a.top)
}

// A client can't tell what's outside its window, and its words affect nothing but its pictures.
// Whatever state its job is in, the same call on two screens, with any two lists of data of one
// size, gives the same report and the same saved job. If the screens only differed outside the
// window, and the data outside the commands' sources, the screens still only differ there.
pub fn run_on_two_screens(
  job: Job,
  commands: [Command],
  edit a: [Color],
  edit b: [Color],
  allowance: Size,
  data_a: [u32],
  data_b: [u32],
) -> Bool {
  require a.size >= job.window.screen_size(), b.size >= job.window.screen_size()
  require data_a.size == data_b.size
  spec same_sources =
    data_a == data_b or job.progress(allowance, 0).same_sources(commands, data_a, data_b)
  claim result
  claim if job.window.same_inside(old a, old b) and same_sources { job.window.same_inside(a, b) }

  proof stop_ignores_outside(job.progress(allowance, 0), commands, job.window, a, b, data_a, data_b)
  var job_a = copy job, job_b = copy job
  report_a = job_a.run(commands, edit a, allowance, data_a)
  report_b = job_b.run(commands, edit b, allowance, data_b)
  report_a == report_b and job_a == job_b
}
