// Runs of drawn commands, each compared with the model of the machine.
import random
import server/scenarios { CommandResult, read_file_bytes, run_command, write_file }
import ../images
import ../machine { Band, Knitted }
import ../main { with_tool }
import ../memories
import ./expectations { expect_listed, expect_piece_shown, failed, knit_image, warned }
import ./scenes { store_any_pattern }

type Action = add | replace | piece | remove

// One command, and what the machine knits from the image before and after it. Its chart is still in
// c.txt, and `width` and `bands` are its plan.
data Attempt {
  action: Action,
  name: Text,
  max_float: Int,
  width: Int,
  bands: List<Band>,
  result: CommandResult,
  image_size: Int,
  was: List<Knitted>,
  now: List<Knitted>,
}

// A few of these charts have a key that clashes with the others'.
fn any_chart(edit rng: random.Rng) -> Text {
  var symbols: List<Text> = ["a", "b", "█", "🟥"]
  rng.shuffle(edit symbols)
  var names = symbols.map(symbol => "shade {symbol}")
  if rng.below(6) == 0 { names.swap(0, 1) }

  width = 1 + rng.below(7)
  rows = List.filled_by(
    1 + rng.below(4),
    _ => List.filled_by(width, _ => symbols[rng.below(4)]).join(""),
  )
  key = List.filled_by(if rng.below(3) == 0 { 0 } else { 4 }, at => "{symbols[at]} = {names[at]}")
  (key + rows).join("\n")
}

// Most of these bands name a stored pattern.
fn any_band(edit rng: random.Rng, width: Int, stored: [Knitted]) -> Band {
  names = stored.filter(each => not each.is_piece() or rng.below(12) == 0).map(each => each.name)
  Band {
    pattern: rng.choice(names) else "gone",
    rows: 1 + rng.below(6),
    at: if rng.below(2) == 0 { 0 } else { 1 + rng.below(width) },
    ground: if rng.below(3) == 0 { Int("ab█🟥".char_list()[rng.below(4)]) } else { 0 },
  }
}

fn band_line(band: Band) -> Text {
  var line = "{band.pattern} {band.rows}"
  if band.at > 0 { line.add(" at {band.at}") }
  if band.ground > 0 and Char.of(u32(band.ground)) is some(symbol) { line.add(" on {symbol}") }
  line
}

// The names differ by a slip of the hand. More often than chance would have it, the name suits the
// action, by being taken or by being free.
fn any_name(edit rng: random.Rng, action: Action, stored: [Knitted]) -> Text {
  names: List<Text> = ["hand", "Hand", "hand.", "hands", "rib", "Rib", "rib.", "ribs", "rib2"]
  wants_taken = action is :replace | :remove
  suitable = names.filter(name => stored.any(each => each.name == name) == wants_taken)
  if rng.below(2) == 0 and rng.choice(suitable) is some(name) { return name }
  names[rng.below(names.size)]
}

// Whatever else is checked, a command that fails has to leave the file as it was.
fn for_any_changes(seed: u64, check: fn(Attempt)) {
  actions: List<Action> = [:add, :replace, :replace, :piece, :piece, :piece, :remove]
  with_tool(() => {
    var rng = random.new(seed)
    image_size = if rng.below(2) == 0 { 450 } else { 600 }
    store_any_pattern(seed, image_size)
    for _ in 0..80 {
      before = read_file_bytes("m")
      was = knit_image()
      action = actions[rng.below(actions.size)]
      name = any_name(edit rng, action, was)
      max_float = rng.below(7)
      width = 1 + rng.below(if rng.below(4) == 0 { 200 } else { 16 })
      bands = List.filled_by(1 + rng.below(3), _ => any_band(edit rng, width, was))
      write_file("p.txt", "needles {width}\n{bands.reversed().map(band_line).join("\n")}")
      write_file("c.txt", any_chart(edit rng))
      result = run_command(match action {
        :add => "add m {name} c.txt --max-float {max_float}"
        :replace => "add m {name} c.txt --replace --max-float {max_float}"
        :piece => "piece m {name} p.txt --max-float {max_float}"
        :remove => "remove m {name}"
      })

      expect result.exit_code == 0 or read_file_bytes("m") == before
      now = knit_image()
      check(Attempt { action, name, max_float, width, bands, result, image_size, was, now })
    }
  })
}

// Returns what the machine would knit if the chart were stored by itself.
fn knit_alone(name: Str, chart_file: Str) -> Knitted {
  write_file("alone", images.encode(memories.Memory(450)))
  expect run_command("add alone {name} {chart_file}").exit_code == 0
  machine.knit_all(read_file_bytes("alone") else panic("the image was made"))[0]
}

// Returns the fabric that each name would have with the new pattern, or none if a piece couldn't be
// knitted.
fn fabrics_with(pattern: Knitted, others: [Knitted]) -> Map<Text, Knitted>? {
  stored = others + [pattern]
  var fabrics = Map<Text, Knitted>()
  for knitted in stored {
    fabrics[knitted.name] = if knitted.is_piece() {
      try machine.knit_piece(knitted.width, knitted.bands, stored)
    } else {
      knitted.fabric()
    }
  }

  fabrics
}

fn float_warning(knitted: Knitted, limit: Int) -> Text? {
  long = knitted.strands().filter(length => length > limit)
  summary = "{long.size.with_noun("float")} longer than {limit.with_noun("stitch", "stitches")}"
  "{knitted.name} is stored, but has {summary} (the longest is {try long.max()})"
}

fn bytes_used(stored: [Knitted]) -> Int { 12 + stored.sum(each => 20 + each.size) }

// Each of these three checks that its command was accepted just if the model would accept it.

fn expect_right_piece(attempt: Attempt) {
  Attempt { name, width, bands, result, image_size, was, now, .. } = attempt
  expected = machine.knit_piece(width, bands, was)
  is_accepted = expected is not none
    and bytes_used(was) + 24 + 23 * bands.size <= image_size
    and was.all(each => each.name != name)
  expect result.exit_code == if is_accepted { 0 } else { 1 }
  if is_accepted {
    expect now.first_where(each => each.name == name)?.fabric() == expected
  }
}

fn expect_right_removal(attempt: Attempt) {
  Attempt { name, result, was, .. } = attempt
  is_used = was.any(each => each.bands.any(band => band.pattern == name))
  is_accepted = not is_used and was.any(each => each.name == name)
  expect result.exit_code == if is_accepted { 0 } else { 1 }
}

fn expect_right_replacement(attempt: Attempt) {
  Attempt { name, result, image_size, was, now, .. } = attempt
  pattern = knit_alone(name, "c.txt")
  others = was.filter(each => each.name != name)
  expected = fabrics_with(pattern, others)
  is_accepted = expected is not none
    and bytes_used(others + [pattern]) <= image_size
    and not was.any(each => each.name == name and each.is_piece())
  expect result.exit_code == if is_accepted { 0 } else { 1 }
  if is_accepted {
    expect Map.of(now, each => (each.name, each.fabric())) == expected
    expect run_command("draw m {name}") == run_command("draw c.txt")
  }
}

test "amid any changes, each piece is knitted and shown from its plan and the latest charts" (
  seed: u64,
) with scenarios {
  for_any_changes(seed, attempt => {
    Attempt { action, name, result, was, now, .. } = attempt
    match action {
      :add => {}
      :replace => expect_right_replacement(attempt)
      :piece => expect_right_piece(attempt)
      :remove => expect_right_removal(attempt)
    }

    if result.exit_code != 0 { return }
    if action is not :replace {
      expect now.filter(each => each.name != name).map(each => each.fabric())
        == was.filter(each => each.name != name).map(each => each.fabric())
    }

    expect_listed(now)
    for piece in now.filter(each => each.is_piece()) { expect_piece_shown(piece) }
  })
}

test "a command warns just of replacing nothing, and of long floats in what it stores or alters" (
  seed: u64,
) with scenarios {
  for_any_changes(seed, attempt => {
    Attempt { action, name, max_float, result, was, now, .. } = attempt
    if result.exit_code != 0 {
      expect not result.stderr.contains("warning")
      return
    }

    // However it came about, no new fabric snags without a warning.
    for knitted in now {
      if was.any(each => each.name == knitted.name and each.rows == knitted.rows) { continue }
      warning = float_warning(knitted, max_float) else continue
      expect result.stderr.contains("warning: {warning}")
    }

    named = now.filter(each => each.name == name)
    users = now.filter(each => each.bands.any(band => band.pattern == name))
    var warnings = (named + users).filter_map(each => float_warning(each, max_float))
    if action is :replace and now.size > was.size {
      warnings.insert(0, "{name} is new, so nothing was replaced")
    }

    expect result == warned(warnings)
  })
}

test "a message about a name that's taken or unknown says what's really stored" (seed: u64)
    with scenarios {
  for_any_changes(seed, attempt => {
    Attempt { action, name, result, was, now, .. } = attempt
    unknown = failed(1, "there's no pattern or piece named {name}")
    if was.first_where(each => each.name == name) is some(owner) {
      kind = if owner.is_piece() { "piece" } else { "pattern" }
      if action is :add or result.stderr.contains("already") {
        expect result == failed(1, "there's already a {kind} named {name}")
      }
    } else if action is :remove {
      expect result == unknown
    }

    if now.all(each => each.name != name) {
      for command in ["draw", "passes", "floats"] {
        expect run_command("{command} m {name}") == unknown
      }
    }
  })
}
