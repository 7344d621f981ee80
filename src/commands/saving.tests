// Saving an image amid other runs, crashes and disk faults.
import server/scenarios {
  CommandResult, check_all_or_nothing, check_concurrent, read_file_bytes, run_command, write_file,
}
import ./expectations { expect_unchanged, failed, printed, warned }
import ./scenes { with_hole, with_image }

const changes: List<Text> = [
  "add m tall tall.txt",
  "add m more checks.txt",
  "add m checks tall.txt --replace",
  "remove m checks",
  "piece m hem hem.txt",
]

// No command makes more file calls than this, which `run_with_failing_call` checks.
const most_file_calls = 40

fn run_with_failing_call(command: Str, calls_before: Int) -> CommandResult {
  scenarios.main_host().edit_disk(disk => { disk.failing_calls = [calls_before] })
  result = run_command(command)
  unmet = scenarios.main_host().edit_disk(disk => replace(edit disk.failing_calls, []))
  expect calls_before < most_file_calls or not unmet.is_empty()
  result
}

fn maybe_saved(image: Str) -> CommandResult {
  failed(2, "{image}: the system reported an error, but the change may have been saved")
}

test "two commands at once act as if one ran after the other" with scenarios {
  set_time_limit(120s)
  commands = changes + ["list m", "new other"]
  first = each(commands)
  second = each(commands)
  with_hole(() => check_concurrent(first, second))
}

test "a replacement and a piece that it wouldn't suit are never both saved" with scenarios {
  commands: List<Text> = ["add m checks hill.txt --replace", "piece m yoke yoke.txt"]
  first = each(0, 1)
  with_image(300, () => {
    write_file("yoke.txt", "needles 4\nchecks 2 on a\n")
    expect run_command("add m checks checks.txt") == printed("")
    check_concurrent(commands[first], commands[1 - first])
  })
}

test "of several replacements of a new name at once, just one says that it's new" with scenarios {
  with_image(200, () => {
    scenarios.set_disk_fault(:slow(1s))
    runs = List.filled_by(3, _ => scenarios.start_command("add m checks checks.txt --replace"))
    for process in runs { expect process.wait_for_exit(1m) == 0 }
    expect runs.map(process => process.stderr()).join("")
      == warned(["checks is new, so nothing was replaced"]).stderr
  })
}

test "after a kill, a power loss or a disk failure, the image is old or new" with scenarios {
  command = each(changes + ["new other"])
  with_hole(() => check_all_or_nothing(command))
}

test "a save that fails at its last sync says that the change may have been saved" with scenarios {
  command = each(changes + ["new other"])
  image = command.words().list()[1]
  with_hole(() => {
    before = read_file_bytes(image)
    scenarios.set_disk_fault(:error_after(1))
    result = run_command(command)
    expect read_file_bytes(image) != before
    expect result == maybe_saved(image)
  })
}

test "whichever file call fails, a command that fails has changed nothing or says that it may have"
    with scenarios {
  command = each(changes + ["new other"])
  image = command.words().list()[1]
  is_like_nfs = each(false, true)
  with_hole(() => {
    scenarios.main_host().edit_disk(disk => { disk.supports_new_renames = not is_like_nfs })
    before = read_file_bytes(image)
    result = run_with_failing_call(command, each(0..=most_file_calls))
    if read_file_bytes(image) == before {
      expect result.exit_code == 2
    } else {
      expect result.exit_code == 0 or result == maybe_saved(image)
    }
  })
}

test "whichever file call fails, a command with nothing to save doesn't say that it may have"
    with scenarios {
  command = each(
    "new m",
    "add m checks checks.txt",
    "remove m gone",
    "add m checks hem.txt --replace",
    "piece m hem checks.txt",
    "add gone checks checks.txt",
    "add damaged checks checks.txt",
  )
  with_hole(() => {
    write_file("damaged", "KNT1")
    result = run_with_failing_call(command, each(0..=most_file_calls))
    expect result.exit_code is 1 | 2 and not result.stderr.contains("saved")
  })
}

test "a save that's stopped by a full disk or a missing folder gives just that reason"
    with scenarios {
  command = each(changes + ["new other"])
  with_hole(() => {
    expect run_command("new gone/m") == failed(2, "gone/m: no such file or folder")
    scenarios.set_disk_fault(:full)
    expect_unchanged(command, failed(2, "{command.words().list()[1]}: the disk is full"))
  })
}
