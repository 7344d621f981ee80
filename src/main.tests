// These tests run the real main on a simulated machine, and try its command line. Those in
// commands/ try what each command does.
import server/scenarios { run_command, write_file }
import ./samples { checks, hem, hill }
import ./commands/expectations { failed, printed }
import ./commands/scenes { with_image, with_shop }

pub fn with_tool(scene: fn()) {
  scenarios.run(
    main,
    autostart: false,
    files: [("hill.txt", hill), ("checks.txt", checks), ("hem.txt", hem)],
    scene,
  )
}

test "names and sizes are checked on the command line" with scenarios {
  with_image(200, () => {
    for name in ["''", "'a b'", "é", "seventeen_letters"] {
      result = run_command("add m {name} checks.txt")
      expect result.exit_code == 2 and result.stderr.contains("has to be 1 to 16 of")
    }

    expect run_command("add m az-AZ_09. checks.txt") == printed("")
    for size in [11, 65_536] { expect run_command("new other --size {size}").exit_code == 2 }
  })
}

test "an image that's given in place of a chart is recognized" with scenarios {
  with_image(200, () => {
    expect run_command("draw m") == failed(2, "m: it's an image, and not a chart (see --help)")

    write_file("lookalike.txt", "KNT1\n")
    expect run_command("draw lookalike.txt") == printed("KNT1\n")

    write_file("photo.jpg", [0xff, 0xd8])
    expect run_command("draw photo.jpg") == failed(2, "photo.jpg: it isn't UTF-8 text")
  })
}

test "only add has --replace, and its help says so" with scenarios {
  with_shop(2048, () => {
    for help in ["--help", "add --help"] { expect run_command(help).stdout.contains("--replace") }
    expect run_command("piece m cuff cuff.txt --replace").exit_code == 2
  })
}
