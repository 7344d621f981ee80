// Runs of drawn commands, each compared with the model of the machine.
import random
import server/scenarios { CommandResult, read_file_bytes, run_command, write_file }
import ../images
import ../machine { Knitted }
import ../main { with_tool }
import ../memories
import ./expectations { expect_listed, expect_piece_shown, failed, knit_image, warned }
import ./scenes { store_any_pattern }

// A few of these charts have a key that clashes with the others'.
fn any_chart(edit rng: random.Rng) -> Text {
  var symbols: List<Text> = ["a", "b", "█", "🟥"]
  rng.shuffle(edit symbols)
  var names = symbols.map(symbol => "shade {symbol}")
  if rng.below(6) == 0 { names.swap(0, 1) }

  width = 1 + rng.below(7)
  rows = List.filled_by(
    1 + rng.below(4),
    _ => List.filled_by(width, _ => symbols[rng.below(4)]).join(""),
  )
  key = List.filled_by(if rng.below(3) == 0 { 0 } else { 4 }, at => "{symbols[at]} = {names[at]}")
  (key + rows).join("\n")
}

// Most of these bands name a stored pattern.
fn any_band(edit rng: random.Rng, width: Int, stored: [Knitted]) -> machine.Band {
  names = stored.filter(each => not each.is_piece() or rng.below(12) == 0).map(each => each.name)
  machine.Band {
    pattern: rng.choice(names) else "gone",
    rows: 1 + rng.below(6),
    at: if rng.below(2) == 0 { 0 } else { 1 + rng.below(width) },
    ground: if rng.below(3) == 0 { Int("ab█🟥".char_list()[rng.below(4)]) } else { 0 },
  }
}

fn band_line(band: machine.Band) -> Text {
  var line = "{band.pattern} {band.rows}"
  if band.at > 0 { line.add(" at {band.at}") }
  if band.ground > 0 and Char.of(u32(band.ground)) is some(symbol) { line.add(" on {symbol}") }
  line
}

// Each of these tries one command on the image, and checks whether it was right to accept it.

fn try_any_piece(edit rng: random.Rng, name: Str, stored: [Knitted], free: Int) -> Bool {
  width = 1 + rng.below(if rng.below(4) == 0 { 200 } else { 16 })
  bands = List.filled_by(1 + rng.below(3), _ => any_band(edit rng, width, stored))
  write_file("p.txt", "needles {width}\n{bands.reversed().map(band_line).join("\n")}")
  expected = machine.knit_piece(width, bands, stored)
  is_accepted =
    expected is not none and 24 + 23 * bands.size <= free and stored.all(each => each.name != name)
  expect run_command("piece m {name} p.txt").exit_code == if is_accepted { 0 } else { 1 }
  if is_accepted {
    expect knit_image().first_where(each => each.name == name).map(each => each.fabric())
      == expected
  }

  is_accepted
}

fn try_removal(name: Str, stored: [Knitted]) -> Bool {
  is_used = stored.any(each => each.bands.any(band => band.pattern == name))
  is_accepted = not is_used and stored.any(each => each.name == name)
  expect run_command("remove m {name}").exit_code == if is_accepted { 0 } else { 1 }
  is_accepted
}

test "whatever is added, removed or gathered, each piece is knitted and shown as it was planned" (
  seed: u64,
) with scenarios {
  with_tool(() => {
    var rng = random.new(seed)
    store_any_pattern(seed, size: 450)
    for _ in 0..30 {
      before = read_file_bytes("m")
      was = knit_image()
      name = "n{rng.below(7)}"
      is_accepted = match rng.below(4) {
        0 => {
          write_file("c.txt", any_chart(edit rng))
          run_command("add m {name} c.txt").exit_code == 0
        }
        1 => try_removal(name, was)
        else => try_any_piece(edit rng, name, was, 450 - 12 - was.sum(each => 20 + each.size))
      }

      if not is_accepted {
        expect read_file_bytes("m") == before
        continue
      }

      now = knit_image()
      expect now.filter(each => each.name != name).map(each => each.fabric())
        == was.filter(each => each.name != name).map(each => each.fabric())
      expect_listed(now)
      for piece in now.filter(each => each.is_piece()) { expect_piece_shown(piece) }
    }
  })
}

// Returns what the machine would knit if the chart were stored by itself.
fn knit_alone(name: Str, chart_file: Str) -> Knitted {
  write_file("alone", images.encode(memories.Memory(450)))
  expect run_command("add alone {name} {chart_file}").exit_code == 0
  machine.knit_all(read_file_bytes("alone") else panic("the image was made"))[0]
}

// Returns the fabric that each name would have with the new pattern, or none if a piece couldn't be
// knitted.
fn fabrics_with(pattern: Knitted, others: [Knitted]) -> Map<Text, Knitted>? {
  stored = others + [pattern]
  var fabrics = Map<Text, Knitted>()
  for knitted in stored {
    fabrics[knitted.name] = if knitted.is_piece() {
      try machine.knit_piece(knitted.width, knitted.bands, stored)
    } else {
      knitted.fabric()
    }
  }

  fabrics
}

fn try_any_replacement(edit rng: random.Rng, name: Str, stored: [Knitted]) -> Bool {
  write_file("c.txt", any_chart(edit rng))
  pattern = knit_alone(name, "c.txt")
  others = stored.filter(each => each.name != name)
  expected = fabrics_with(pattern, others)
  is_accepted = expected is not none
    and 12 + (others + [pattern]).sum(each => 20 + each.size) <= 450
    and stored.all(each => each.name != name or not each.is_piece())
  expect run_command("add m {name} c.txt --replace").exit_code == if is_accepted { 0 } else { 1 }
  if is_accepted {
    expect Map.of(knit_image(), each => (each.name, each.fabric())) == expected
    expect run_command("draw m {name}") == run_command("draw c.txt")
  }

  is_accepted
}

test "whatever is replaced, each piece is knitted and shown from its plan and the new chart" (
  seed: u64,
) with scenarios {
  with_tool(() => {
    var rng = random.new(seed)
    store_any_pattern(seed, size: 450)
    for step in 0..24 {
      before = read_file_bytes("m")
      was = knit_image()
      names = was.map(each => each.name) + ["n{step}"]
      name = names[rng.below(names.size)]
      if step % 3 == 2 {
        _ = try_any_piece(edit rng, "p{step}", was, 450 - 12 - was.sum(each => 20 + each.size))
      } else if try_any_replacement(edit rng, name, was) {
        now = knit_image()
        expect_listed(now)
        for piece in now.filter(each => each.is_piece()) { expect_piece_shown(piece) }
      } else {
        expect read_file_bytes("m") == before
      }
    }
  })
}

// One command, and what the machine knits from the image before and after it.
data Attempt {
  action: Action,
  name: Text,
  max_float: Int,
  result: CommandResult,
  was: List<Knitted>,
  now: List<Knitted>,
}

type Action = add | replace | piece | remove

// The names differ by a slip of the hand, and are few enough that most are soon taken.
fn for_any_changes(seed: u64, check: fn(Attempt)) {
  names: List<Text> = ["hand", "Hand", "hand.", "rib", "Rib", "ribs", "rib2"]
  actions: List<Action> = [:add, :replace, :replace, :piece, :piece, :piece, :remove]
  with_tool(() => {
    var rng = random.new(seed)
    store_any_pattern(seed, size: 600)
    for _ in 0..40 {
      action = actions[rng.below(actions.size)]
      name = names[rng.below(names.size)]
      max_float = rng.below(7)
      was = knit_image()
      width = 1 + rng.below(16)
      bands = List.filled_by(1 + rng.below(2), _ => any_band(edit rng, width, was))
      write_file("p.txt", "needles {width}\n{bands.map(band_line).join("\n")}")
      write_file("c.txt", any_chart(edit rng))
      result = run_command(match action {
        :add => "add m {name} c.txt --max-float {max_float}"
        :replace => "add m {name} c.txt --replace --max-float {max_float}"
        :piece => "piece m {name} p.txt --max-float {max_float}"
        :remove => "remove m {name}"
      })

      check(Attempt { action, name, max_float, result, was, now: knit_image() })
    }
  })
}

fn float_warning(knitted: Knitted, limit: Int) -> Text? {
  long = knitted.strands().filter(length => length > limit)
  summary = "{long.size.with_noun("float")} longer than {limit.with_noun("stitch", "stitches")}"
  "{knitted.name} is stored, but has {summary} (the longest is {try long.max()})"
}

test "a command warns just of replacing nothing, and of long floats in what it stores or alters" (
  seed: u64,
) with scenarios {
  for_any_changes(seed, attempt => {
    Attempt { action, name, max_float, result, was, now } = attempt
    if result.exit_code != 0 {
      expect not result.stderr.contains("warning")
      return
    }

    // However it came about, no new fabric snags without a warning.
    for knitted in now {
      if was.any(each => each.name == knitted.name and each.rows == knitted.rows) { continue }
      warning = float_warning(knitted, max_float) else continue
      expect result.stderr.contains("warning: {warning}")
    }

    named = now.filter(each => each.name == name)
    users = now.filter(each => each.bands.any(band => band.pattern == name))
    var warnings = (named + users).filter_map(each => float_warning(each, max_float))
    if action is :replace and now.size > was.size {
      warnings.insert(0, "{name} is new, so nothing was replaced")
    }

    expect result == warned(warnings)
  })
}

test "a message about a name that's taken or unknown says what's really stored" (seed: u64)
    with scenarios {
  for_any_changes(seed, attempt => {
    Attempt { action, name, result, was, now, .. } = attempt
    unknown = failed(1, "there's no pattern or piece named {name}")
    if was.first_where(each => each.name == name) is some(owner) {
      kind = if owner.is_piece() { "piece" } else { "pattern" }
      if action is :add or result.stderr.contains("already") {
        expect result == failed(1, "there's already a {kind} named {name}")
      }
    } else if action is :remove {
      expect result == unknown
    }

    if now.all(each => each.name != name) {
      for command in ["draw", "passes", "floats"] {
        expect run_command("{command} m {name}") == unknown
      }
    }
  })
}
