// These tests run the real main on a simulated machine.
import server/scenarios {
  CommandResult, check_all_or_nothing, remove_file, run_command, write_file,
}
import ./plain

// Runs a scene on a machine where the folder g has just these cells.
fn with_cells(cells: [u32], scene: fn()) {
  scenarios.run(main, autostart: false, files: [("g/cells", plain.file_bytes(cells))], scene)
}

// The same, once they've been made a grid.
fn with_grid(cells: [u32], width: Int, scene: fn()) {
  with_cells(cells, () => {
    expect run_command("init g --width {width} --height {cells.size / width}") == CommandResult {}
    scene()
  })
}

fn refusal(message: Str) -> CommandResult {
  CommandResult { exit_code: 1, stderr: "gridstep: {message}\n" }
}

test "init takes the cells as step 0, once" with scenarios {
  with_grid(plain.noise(6, 1), 3, () => {
    expect run_command("status g") == CommandResult { stdout: "3 x 2 cells at step 0\n" }
    expect run_command("init g --width 2 --height 3")
      == refusal("that folder already has a journal")
  })
}

test "init refuses the wrong size" with scenarios {
  with_cells(plain.noise(6, 1), () => {
    expect run_command("init g --width 3 --height 3")
      == refusal("the cells file has 24 bytes, but should have 36")
    expect run_command("init g --width 0 --height 3").exit_code == 2
    expect run_command("status g")
      == refusal("there's no journal in that folder, so run init first")
  })
}

test "init is all or nothing" with scenarios {
  with_cells(plain.noise(6, 1), () => {
    check_all_or_nothing("init g --width 3 --height 2", reads: ["status g"])
  })
}

test "a damaged or lost journal is reported" with scenarios {
  with_grid(plain.noise(6, 1), 3, () => {
    write_file("g/journal", "not a journal")
    expect run_command("status g") == refusal("the journal is damaged")

    remove_file("g/journal")
    write_file("g/scratch", "borders")
    expect run_command("init g --width 3 --height 2")
      == refusal("the journal of an unfinished pass is missing, so the cells may be uneven")
  })
}
