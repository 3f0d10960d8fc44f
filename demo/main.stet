// A toy display server. Three clients share a screen and take turns. One asks for a triangle that's
// four billion pixels wide, and the others still finish their shapes, text and pictures first.
import pausedraw { Color, Command, Job, Point, Rect, Source, Window }

const screen_width = 72
const screen_height = 22
const allowance = 280

type Client {
  name: Text,
  commands: List<Command>,
  data: List<u32>,
  job: Job,
  is_done: Bool = false,
}

fn point(x: i32, y: i32) -> Point { Point { x, y } }

// The screen is a terminal, so a color is a character.
fn greedy_commands() -> List<Command> {
  far = i32.max_value()
  [
    :fill(Rect { x: -1000, y: -1000, width: far, height: far }, '.'),
    :triangle(point(-far, 1 - far / 3), point(far, far / 3), point(-far, far), '#'),
    :line(point(far, 20 - far / 2), point(-far, 20 + far / 2), '/'),

    // This reaches for the other client's pixels.
    :copy(Rect { x: 48, y: 0, width: 20, height: 14 }, point(0, 0)),
  ]
}

fn modest_commands() -> List<Command> {
  [
    :triangle(point(5, 1), point(10, 6), point(0, 6), '^'),
    :fill(Rect { x: 2, y: 6, width: 6, height: 3 }, 'H'),
    :copy(Rect { x: 0, y: 1, width: 10, height: 8 }, point(11, 4)),
  ]
}

// A word for each of the letters H and I, in five rows of three bits. The top left bit is the least
// significant.
const font: [u32] = [0b101_101_111_101_101, 0b111_010_010_010_111]
const sun: [Str] = [`\ | /`, "- O -", `/ | \`]

// The artist's data is its font, and then its picture.
fn artist_data() -> List<u32> { font + sun.flat_map(row => row.bytes.map(c => Color(c))) }

fn artist_commands() -> List<Command> {
  picture = Source { start: i32(font.size), stride: 5, width: 5, height: 3 }
  [letter(0, 1), letter(1, 9), :image(picture, Rect { x: 18, y: 1, width: 5, height: 3 })]
}

// A terminal's cells are tall, so a letter is stretched to twice its width.
fn letter(index: i32, x: i32) -> Command {
  glyph = Source { start: 32 * index, stride: 3, width: 3, height: 5 }
  :stencil(glyph, Rect { x, y: 0, width: 6, height: 5 }, '@', none)
}

fn new_client(
  name: Str,
  area: Rect,
  take commands: List<Command>,
  take data: List<u32> = [],
) -> Client {
  Client { name, commands, data, job: Job.new(Window.new(screen_width, screen_height, area)) }
}

fn show(pixels: [Color]) {
  border = "+{"-".repeat(screen_width)}+"
  Console.print(border)
  for row in pixels.chunks(screen_width) { Console.print("|{row.map(c => u8(c)).utf8_lossy()}|") }
  Console.print(border)
}

fn main() {
  var pixels = List.filled(screen_width * screen_height, Color(' '))
  var clients = [
    new_client("greedy", Rect { x: 1, y: 1, width: 46, height: 14 }, greedy_commands()),
    new_client("modest", Rect { x: 49, y: 1, width: 22, height: 14 }, modest_commands()),
    new_client(
      "artist",
      Rect { x: 1, y: 16, width: 70, height: 5 },
      artist_commands(),
      artist_data(),
    ),
  ]

  var turn = 0
  while not clients.all(client => client.is_done) {
    turn += 1
    for edit client in clients {
      if client.is_done { continue }
      report = client.job.run(client.commands, edit pixels, allowance, client.data)
      client.is_done = report.status is not :paused
      outcome = match report.status {
        :paused => "paused in command {client.job.completed}"
        :finished => "finished"
        :refused(problem) => "command {client.job.completed} was refused: {problem}"
      }

      Console.print("turn {turn}: {client.name} spent {report.spent}, and {outcome}")
    }

    if turn == 3 { show(pixels) }
  }

  show(pixels)
}
