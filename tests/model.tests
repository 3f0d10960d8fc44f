// The plain version. It follows README.md's words, asks of each pixel in turn what a command does
// to it, and shares no code with the package.
import pausedraw { Color, Command, Rect }

// Returns the screen after the commands, and how many of them come before the first refused one.
pub fn draw(
  screen: [Color],
  screen_width: Int,
  window: Rect,
  commands: [Command],
) -> (List<Color>, Int) {
  var pixels = copy screen
  for index, command in commands {
    if is_refused(command) { return (pixels, index) }
    for y in 0..Int(window.height) {
      for x in 0..Int(window.width) {
        at = (window.y + y) * screen_width + window.x + x
        match command {
          :fill(area, color) => if rect_covers(area, x, y) { pixels[at] = color }
        }
      }
    }
  }

  (pixels, commands.size)
}

fn is_refused(command: Command) -> Bool {
  match command {
    :fill(area, _) => area.width < 0 or area.height < 0
  }
}

fn rect_covers(area: Rect, x: Int, y: Int) -> Bool {
  0 <= x - area.x < area.width and 0 <= y - area.y < area.height
}
