// Draws the valley from the side, in plain characters. A character is a yard wide and two high.
import ./geometry { degree, Heading, Point, step_length, yard }
import ./homes { Home }
import ./lenses { Lens }
import ./light { Light }
import ./optics { Leg }
import ./town { Town }
import ./valley

const row_height = 2 * yard
const row_count = 20
const margin = 3  // for the heights

// Drawing every ray would fill the sky.
const sky_ray_spacing = 24
const bent_ray_spacing = 4

// Row 0 is the one that stands on the ground.
type Canvas { rows: [[u8; valley.width]; row_count] = [[' '; valley.width]; row_count] }

// Writes from left to right, leaving out whatever is beyond the picture's edges.
fn Canvas.write(edit self, column: Int, row: Int, text: Str) {
  if not 0 <= row < row_count { return }
  for i, byte in text.bytes {
    if 0 <= column + i < valley.width { @rows[row][column + i] = byte }
  }
}

fn Canvas.mark(edit self, x: Int, y: Int, text: Str) {
  @write(x.floor_div(yard), y.floor_div(row_height), text)
}

// Marks one character in each row of a steep line, and one in every `spacing` columns of any other.
fn Canvas.line(edit self, from: (Int, Int), to: (Int, Int), text: Str, spacing: Int = 1) {
  (span_x, span_y) = (to.0 - from.0, to.1 - from.1)
  if span_y.abs() * 3 >= span_x.abs() and span_y != 0 {
    for y in row_height / 2..row_count * row_height by row_height {
      if not min(from.1, to.1) <= y <= max(from.1, to.1) { continue }
      @mark(from.0 + span_x * (y - from.1) / span_y, y, text)
    }
  } else if span_x != 0 {
    for x in yard / 2..valley.width * yard by spacing * yard {
      if not min(from.0, to.0) <= x <= max(from.0, to.0) { continue }
      @mark(x, from.1 + span_y * (x - from.0) / span_x, text)
    }
  }
}

pub fn draw(town: Town, light: Light) -> Text {
  var canvas = Canvas {}
  canvas.draw_sky(light)
  canvas.draw_bent_rays(light)
  canvas.draw_ridge()
  canvas.draw_towers()
  for home in Home.all { canvas.draw_home(town, home) }
  for home in Home.all { canvas.draw_garden(town, light, home) }
  for lens in Lens.all { canvas.draw_lens(town, lens) }

  var lines = List<Text>()
  for row in reverse 0..row_count {
    label = if row % 2 == 0 { "{row * row_height / yard}" } else { "" }
    lines.push("{label.pad_start(margin - 1)} {canvas.rows[row].utf8_lossy()}".trim_end())
  }

  (lines + [ground_line()]).join("\n")
}

// ## Light

fn Canvas.draw_sky(edit self, light: Light) {
  if light.paths.is_empty() {
    for (column, row) in stars { @write(column, row, "*") }
  }

  for i in sky_ray_spacing / 2..light.paths.size by sky_ray_spacing {
    leg = light.paths[i][0]
    @line(place_of(leg.ray.from), end_of(light, leg), ".", spacing: 3)
  }
}

const stars: List<(Int, Int)> = [
  (4, 18),
  (15, 15),
  (26, 19),
  (36, 16),
  (47, 18),
  (59, 14),
  (71, 17),
]

fn Canvas.draw_bent_rays(edit self, light: Light) {
  var legs_seen = Map<Size, Int>()  // for each lens, so that even a sliver of light is drawn
  for path in light.paths {
    for leg in path {
      lens = leg.leaving else continue
      edit seen = legs_seen.get_or_insert(lens, 0)
      if seen % bent_ray_spacing == 0 {
        @line(place_of(leg.ray.from), end_of(light, leg), stroke(leg.ray.heading))
      }

      seen += 1
    }
  }
}

fn place_of(point: Point) -> (Int, Int) { (point.x, point.y) }

fn end_of(light: Light, leg: Leg) -> (Int, Int) {
  if leg.hit is some(hit) {
    return place_of(light.scene.segments[hit.index].point_at(hit.crossing))
  }

  // Two widths away is beyond the picture, in any direction.
  step = geometry.step_toward(leg.ray.heading)
  far = 2 * valley.width * yard
  (leg.ray.from.x + step.x * far / step_length, leg.ray.from.y + step.y * far / step_length)
}

fn stroke(heading: Heading) -> Str {
  match heading / degree % 180 {
    19..=79 => "\\"
    80..=100 => ":"
    101..=161 => "/"
    else => "-"
  }
}

// ## Things

fn Canvas.draw_ridge(edit self) {
  for row in 0..row_count {
    for column in 0..valley.width {
      if valley.is_in_ridge(column * yard + yard / 2, row * row_height + row_height / 2) {
        @write(column, row, "#")
      }
    }
  }
}

fn Canvas.draw_towers(edit self) {
  top_row = valley.max_height * yard / row_height
  for tower in 1..=valley.tower_count {
    column = valley.tower_column(tower)
    for row in 0..top_row {
      if @rows[row][column] is ' ' | '.' { @write(column, row, "|") }
    }

    @write(column, top_row, "{tower}")
  }
}

fn Canvas.draw_home(edit self, town: Town, home: Home) {
  left = valley.house_start(home)
  roof = town.roofs[Int(home)]
  @write(left, 0, "[__]")
  @write(left, 1, if roof.is_scorched() { "x%%x" } else { `/^^\` })
  if roof.is_smoking() {
    @write(left, 2, " (( ")
    @write(left, 3, "  )) ")
    @write(left, 4, " (~) ")
  }
}

// A crop grows taller as it ripens, and flowers while it thrives.
fn Canvas.draw_garden(edit self, town: Town, light: Light, home: Home) {
  plant = match town.gardens[Int(home)].grown {
    0 => "_"
    1..=33 => ","
    34..=66 => "v"
    else => "Y"
  }

  left = valley.garden_start(home)
  @write(left, 0, plant.repeat(valley.garden_width))
  if town.is_thriving(light, home) {
    for column in left..left + valley.garden_width by 2 { @write(column, 1, "@") }
  }
}

fn Canvas.draw_lens(edit self, town: Town, lens: Lens) {
  mount = town.rig.mount_of(lens) else return
  glass = mount.pose.glass(lens)
  letter = if mount.is_hooded { lens.name } else { lens.letter() }
  segment = glass.segment()
  pieces = 2 * lens.width
  for piece in 0..pieces {
    point = segment.point_at(geometry.Crossing { ahead: 1, along: 2 * piece + 1, per: 2 * pieces })
    @mark(point.x, point.y, letter)
  }
}

// Where a home's name begins, in a line of the finished picture.
pub fn name_column(home: Home) -> Int { margin + valley.garden_start(home) + 1 }

fn ground_line() -> Text {
  var line = " ".repeat(margin)
  for home in Home.all {
    line = "{line.pad_end(name_column(home) - 1, '#')} {home.title} "
  }

  line.pad_end(margin + valley.width, '#')
}
