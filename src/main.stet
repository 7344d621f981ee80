// The command line: its commands, messages and exit codes.
import cli
import io
import system
import ./blocks
import ./catalogs { Catalog }
import ./changes { Change }
import ./charts { Chart }
import ./floats
import ./image_files
import ./images
import ./memories { MemorySize, Name }
import ./passes { Fabric }
import ./pieces
import ./plans { Plan, WrittenPlan }
import ./refusals { PlanSource, Refusal }
import ./reports
import ./sound_images { SoundImage }

const usual_max_float = 5
const usual_memory_size = 2048

claim never uses files except [files.read, image_files.create, image_files.save_change]

// No command can get at an image's blocks without their being checked.
claim never uses images.decode except [sound_images.checked_decode, images.is_image]

// Packs colorwork charts into a knitting machine's memory image.
// FILE is a chart, or an image if it's followed by a pattern's or a piece's NAME.
type Command =
  | new(image: cli.File, NewOptions)  // make an empty image
  | add(image: cli.File, name: Name, chart: cli.File, AddOptions)  // store or --replace a chart
  | piece(image: cli.File, name: Name, plan: cli.File, FloatOptions)  // lay out stored patterns
  | remove(image: cli.File, name: Name)  // erase a pattern or a piece
  | list(image: cli.File)  // show the directory and free space
  | draw(file: cli.File, name: Name?, DrawOptions)  // draw a pattern or a piece
  | passes(file: cli.File, name: Name?)  // list passes and yarn changes
  | floats(file: cli.File, name: Name?, FloatOptions)  // check for long floats

data NewOptions {
  size: MemorySize = usual_memory_size,  // the machine has N bytes of memory
}

data AddOptions {
  replace: Bool,  // if NAME is a stored pattern, take its place, even in the pieces that use it
  max_float: Size = usual_max_float,  // a float may pass behind N stitches
}

data DrawOptions {
  across: Repeats = 1,  // repeat the pattern N times from side to side
}

data FloatOptions {
  max_float: Size = usual_max_float,  // a float may pass behind N stitches
}

type Repeats = Int where 1 <= it <= charts.needle_count

Command is cli.Cli

// The file was read, but the command can't use what it holds.
data UnusableFile { message: Text }

fn read_text(file: cli.File, kind: Str) -> Text {
  contents = io.read(file.path())
  if images.is_image(contents) {
    fail UnusableFile { message: "{file.text()}: it's an image, and not a {kind} (see --help)" }
  }

  contents.into_text() else fail io.error(file.path(), :not_utf8)
}

fn read_chart(file: cli.File) -> Chart {
  text = read_text(file, "chart")
  charts.parse(text) catch e { fail UnusableFile { message: "{file.text()}: {e}" } }
}

fn read_plan(file: cli.File) -> WrittenPlan {
  text = read_text(file, "plan")
  plans.parse(text) catch e { fail UnusableFile { message: "{file.text()}: {e}" } }
}

fn knit_piece(stored: Plan, catalog: Catalog) -> Fabric {
  pieces.knit(stored, catalog) catch _ { panic("an image's pieces are checked as it's loaded") }
}

fn knit_stored(image: SoundImage, name: Name) -> Fabric {
  claim if succeeds {
    if image.catalog.pieces.get(name) is some(plan) {
      pieces.is_fabric_of(result.chart, plan, image.catalog) and result.has_regular_rows()
    } else {
      image.catalog.patterns.get(name) is some(pattern) and identical(result, pattern)
    }
  }

  // A pattern is never taken for flat fabric, which would hide the floats across its join.
  claim if succeeds and not image.catalog.pieces.has(name) {
    every entry in image.memory.entries {
      if entry.name == name and blocks.decode(entry.block) returns _ { not result.chart.is_flat }
    }
  }

  if image.catalog.pieces.get(name) is some(plan) { return knit_piece(plan, image.catalog) }
  image.catalog.patterns.get(name) else fail Refusal.not_stored(name)
}

fn read_stored(image: cli.File, name: Name) -> Fabric {
  knit_stored(image_files.load(image.path()), name)
}

// What FILE [NAME] stands for. A chart isn't split into passes until they're asked for, since
// that takes much time and memory if it's large, and neither `draw` nor `floats` needs them.
type Design = charted(Chart) | stored(Name, Fabric)

fn read_design(file: cli.File, stored_as: Name?) -> Design {
  name = stored_as else return :charted(read_chart(file))
  :stored(name, read_stored(file, name))
}

fn Design.into_chart(take self) -> Chart {
  match take self {
    :charted(chart) => chart
    :stored(_, fabric) => fabric.chart
  }
}

fn Design.into_fabric(take self) -> Fabric {
  match take self {
    :charted(chart) => passes.split(chart)
    :stored(_, fabric) => fabric
  }
}

// Floats are measured in the chart's colors, which only show the strands of regular rows.
fn Design.into_measurable_chart(take self) -> Chart {
  if self is :stored(name, fabric) and fabric.first_irregular_row() is some(row) {
    reason = "row {row + 1} has an empty pass, or two passes of one yarn"
    fail UnusableFile { message: "{name}: the floats can't be measured, since {reason}" }
  }

  @into_chart()
}

fn print(text: Str) { io.with_stdout(write => write(text)) }

fn add_pattern(image: Path, name: Name, chart: Chart, options: AddOptions) {
  block = blocks.encode(chart) catch excess { fail Refusal.too_complex(name, excess) }
  reads_back = (blocks.decode(block).chart == chart) catch _ { false }
  if not reads_back {
    panic("the packed pattern doesn't match its chart, so it wasn't stored")
  }

  change: Change = if options.replace { :replace(block) } else { :add(block) }
  saved = image_files.save_change(image, name, change)
  if options.replace and saved.is_new_name { warn("{name} is new, so nothing was replaced") }
  warn_of_floats(name, chart, options.max_float)
  catalog = saved.image.catalog
  for piece in catalog.users_of(name) { warn_of_piece_floats(piece, catalog, options.max_float) }
}

fn add_piece(image: Path, name: Name, file: cli.File, max_float: Size) {
  written = read_plan(file)
  source = PlanSource { file: file.text(), line_numbers: written.line_numbers }
  saved = image_files.save_change(image, name, :add_piece(written.plan, source))

  // The file isn't read again, since another run may have changed it by now.
  warn_of_piece_floats(name, saved.image.catalog, max_float)
}

fn warn(message: Str) { io.print_error("knit: warning: {message}") }

fn warn_of_floats(name: Name, chart: Chart, max_float: Size) {
  if not floats.longer_than(chart, max_float).is_empty() {
    warn("{name} is stored, but has {reports.float_summary(chart, max_float)}")
  }
}

fn warn_of_piece_floats(piece: Name, catalog: Catalog, max_float: Size) {
  warn_of_floats(piece, knit_piece(catalog.pieces[piece], catalog).chart, max_float)
}

fn check_floats(chart: Chart, limit: Size) -> u8 {
  claim if succeeds { (result == 0) == floats.longer_than(chart, limit).is_empty() }
  claim every fabric: Fabric {
    if succeeds and result == 0 and identical(fabric.chart, chart) and fabric.has_regular_rows() {
      floats.has_no_long_strand(fabric, limit)
    }
  } by {
    floats.no_pass_snags(fabric, limit)
  }

  print(reports.float_table(chart, limit))
  if floats.longer_than(chart, limit).is_empty() { 0 } else { 1 }
}

fn run(command: Command) -> u8 {
  // If `floats` exits with 0, no pass that `passes` would show leaves a strand over the limit.
  claim if command is :floats(file, name, options) and succeeds and result == 0 {
    if name is some(wanted) {
      any read_stored(image, stored_as) returned fabric {
        identical(image, file)
          and stored_as == wanted
          and floats.has_no_long_strand(fabric, options.max_float)
      }
    } else {
      any read_chart(from) returned chart {
        identical(from, file) and floats.has_no_long_strand(passes.split(chart), options.max_float)
      }
    }
  }

  // Nothing fails once a change has been saved.
  claim if image_files.create returned _ or image_files.save_change returned _ {
    succeeds and result == 0
  }

  match command {
    :new(image, options) => image_files.create(image.path(), options.size)
    :add(image, name, chart, options) => add_pattern(image.path(), name, read_chart(chart), options)
    :piece(image, name, plan, options) => add_piece(image.path(), name, plan, options.max_float)
    :remove(image, name) => _ = image_files.save_change(image.path(), name, :remove)
    :list(image) => print(reports.directory_table(image_files.load(image.path())))
    :draw(file, name, options) => print(read_design(file, name).into_chart().draw(options.across))
    :passes(file, name) => print(reports.pass_table(read_design(file, name).into_fabric()))
    :floats(file, name, options) =>
      return check_floats(read_design(file, name).into_measurable_chart(), options.max_float)
  }

  0
}

fn report(exit_code: u8, message: Str) -> u8 {
  io.report(exit_code, "knit: {system.unquoted_line(message)}")
}

fn main() -> u8 {
  command = cli.read<Command>("knit") catch e { return cli.report(e) }
  run(command) catch failure {
    match failure {
      Refusal(refusal) => report(1, refusal.text())
      UnusableFile(e) => report(2, e.message)
      images.Damage(damage) => report(2, damage.message)
      image_files.MaybeSaved(e) =>
        report(2, "{e.cause.unquoted()}, but the change may have been saved")
      io.Error(e) => report(2, e.unquoted())
    }
  }
}
