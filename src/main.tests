// These tests run the real main on a simulated machine.
import codec
import server/scenarios {
  CommandResult, check_all_or_nothing, check_concurrent, power_loss, read_file_bytes, remove_file,
  run_command, set_disk_fault, write_file,
}
import ./plain

// Runs a scene on a machine where the folder g has just these cells.
fn with_cells(cells: [u32], scene: fn()) {
  scenarios.run(main, autostart: false, files: [("g/cells", plain.file_bytes(cells))], scene)
}

// The same, once they've been made a grid.
fn with_grid(cells: [u32], width: Int, scene: fn()) {
  with_cells(cells, () => {
    expect run_command("init g --width {width} --height {cells.size / width}") == CommandResult {}
    scene()
  })
}

fn refusal(message: Str) -> CommandResult {
  CommandResult { exit_code: 1, stderr: "gridstep: {message}\n" }
}

test "init takes the cells as step 0, once" with scenarios {
  with_grid(plain.noise(6, 1), 3, () => {
    expect run_command("status g") == CommandResult { stdout: "3 x 2 cells at step 0\n" }
    expect run_command("init g --width 2 --height 3")
      == refusal("that folder already has a journal")
  })
}

test "init refuses the wrong size" with scenarios {
  with_cells(plain.noise(6, 1), () => {
    expect run_command("init g --width 3 --height 3")
      == refusal("the cells file has 24 bytes, but should have 36")
    expect run_command("init g --width 0 --height 3").exit_code == 2
    expect run_command("status g")
      == refusal("there's no journal in that folder, so run init first")
  })
}

test "a single release is taken as it is, and spreads" with scenarios {
  with_grid([0, 0, 0, 0, 80, 0, 0, 0, 0], 3, () => {
    expect run_command("show g") == CommandResult { stdout: "0 0 0\n0 80 0\n0 0 0\n" }
    pass = "steps 0 to 2: 1 tile of 3 x 3, 96 bytes of memory, 296 of scratch\n"
    expect run_command("run g --to 2 --memory 1K --scratch 1K")
      == CommandResult { stdout: "{pass}3 x 3 cells at step 2\n" }
    expect run_command("show g") == CommandResult { stdout: "2 12 2\n12 24 12\n2 12 2\n" }
  })
}

test "init takes an empty field of the right size, after refusing the wrong one" with scenarios {
  with_cells([0, 0, 0, 0], () => {
    expect run_command("init g --width 3 --height 3")
      == refusal("the cells file has 16 bytes, but should have 36")
    expect run_command("init g --width 2 --height 2") == CommandResult {}
  })
}

test "missing cells are an error, and are never created" with scenarios {
  no_cells = refusal("\"g/cells\": no such file or folder")
  no_journal = refusal("there's no journal in that folder, so run init first")
  with_cells([0], () => {
    remove_file("g/cells")
    write_file("g/about", "The cells are not here yet.\n")
    for _ in 0..2 {
      expect run_command("init g --width 3 --height 3") == no_cells
    }

    expect run_command(tiled_run) == no_journal and run_command("show g") == no_journal

    write_file("g/cells", plain.file_bytes([0]))
    expect run_command("init g --width 1 --height 1") == CommandResult {}
    remove_file("g/cells")
    expect run_command("init g --width 1 --height 1")
      == refusal("that folder already has a journal")
    expect run_command(tiled_run) == no_cells and run_command("show g") == no_cells
    expect read_file_bytes("g/cells") is none
  })
}

test "init is all or nothing" with scenarios {
  with_cells(plain.noise(6, 1), () => {
    check_all_or_nothing("init g --width 3 --height 2", reads: ["status g"])
  })
}

test "a damaged or lost journal is reported" with scenarios {
  with_grid(plain.noise(6, 1), 3, () => {
    write_file("g/journal", "not a journal")
    expect run_command("status g") == refusal("the journal is damaged")

    remove_file("g/journal")
    write_file("g/scratch", "borders")
    expect run_command("init g --width 3 --height 2")
      == refusal("the journal of an unfinished pass is missing, so the cells may be uneven")
  })
}

fn holds_step(start: [u32], width: Int, step: Int) -> Bool {
  read_file_bytes("g/cells") == plain.file_bytes(plain.after(start, width, step))
}

test "run prints each pass, and plan prints the first without taking it" with scenarios {
  start = plain.noise(20 * 20, 1)
  with_grid(start, 20, () => {
    first = "steps 0 to 3: 49 tiles of 3 x 3, 540 bytes of memory, 840 of scratch\n"
    expect run_command("plan g --to 4 --memory 600 --scratch 1K") == CommandResult { stdout: first }
    expect holds_step(start, 20, 0)

    second = "steps 3 to 4: 9 tiles of 7 x 7, 540 bytes of memory, 848 of scratch\n"
    expect run_command("run g --to 4 --memory 600 --scratch 1K")
      == CommandResult { stdout: "{first}{second}20 x 20 cells at step 4\n" }
    expect holds_step(start, 20, 4) and read_file_bytes("g/scratch") is none
  })
}

test "a run that's repeated or refused leaves the cells alone" with scenarios {
  start = plain.noise(6, 1)
  with_grid(start, 3, () => {
    expect run_command("run g --to 5 --memory 1M --scratch 1M").exit_code == 0
    expect run_command("run g --to 5 --memory 0 --scratch 0")
      == CommandResult { stdout: "3 x 2 cells at step 5\n" }
    expect run_command("run g --to 4 --memory 1M --scratch 1M")
      == refusal("the grid can't go back from step 5")
    expect run_command("run g --to 6 --memory 10 --scratch 1M")
      == refusal("not even one step fits in that memory and scratch space")
    expect run_command("run g --to 6 --memory lots --scratch 1M").exit_code == 2
    expect holds_step(start, 3, 5)

    write_file("g/cells", "short")
    expect run_command("run g --to 6 --memory 1M --scratch 1M")
      == refusal("the cells file has 5 bytes, but should have 24")
  })
}

type SmallSide = Int where 1 <= it <= 10
type SmallCount = Int where 0 <= it <= 6

// These limits always fit one step.
data SmallRun { steps: SmallCount, memory: SmallCount, scratch: SmallCount }

test "any two runs give the plain calculation's grid" (
  width: SmallSide,
  height: SmallSide,
  runs: [SmallRun; 2],
) with scenarios {
  start = plain.noise(width * height, 1)
  with_grid(start, width, () => {
    var step = 0
    for SmallRun { steps, memory, scratch } in runs {
      step += steps
      limits = "--memory {200 + 80 * memory} --scratch {450 + 50 * scratch}"
      expect run_command("run g --to {step} {limits}").exit_code == 0
      expect holds_step(start, width, step)
    }
  })
}

// A 16 x 16 grid takes this in one pass of 3 x 3 tiles.
const tiled_run = "run g --to 1 --memory 448 --scratch 1K"

test "after a kill, a power cut or a disk fault, the same command finishes the grid"
    with scenarios {
  start = plain.noise(16 * 16, 1)
  with_grid(start, 16, () => {
    expect run_command(tiled_run.replace("run", "plan")).stdout.contains("9 tiles")
    simulate(() => { _ = run_command(tiled_run) })

    expect run_command(tiled_run).exit_code == 0
    power_loss()
    expect run_command("status g").stdout == "16 x 16 cells at step 1\n"
    expect holds_step(start, 16, 1)
  })
}

test "two runs at once act as if one ran after the other" with scenarios {
  with_grid(plain.noise(16 * 16, 1), 16, () => {
    check_concurrent(tiled_run, "run g --to 2 --memory 1K --scratch 1K", busy: ["is busy"])
  })
}

test "show prints a line for each row" with scenarios {
  with_grid([0, 0, 0, 0, 80, 0], 3, () => {
    expect run_command("run g --to 1 --memory 1M --scratch 1M").exit_code == 0
    expect run_command("show g") == CommandResult { stdout: "0 10 0\n10 50 10\n" }
  })
}

test "show keeps its rows across the pieces that it reads" with scenarios {
  cells = plain.noise(7 * 2400, 1)
  expected = cells.chunks(7).map(row => row.map(cell => "{cell}").join(" ") + "\n").join("")
  with_grid(cells, 7, () => { expect run_command("show g").stdout == expected })
}

test "a half-stepped grid has a status, but isn't shown" with scenarios {
  with_grid(plain.noise(16 * 16, 1), 16, () => {
    set_disk_fault(:error_after(20))
    expect run_command(tiled_run).exit_code == 1
    set_disk_fault(:ok)

    expect run_command("status g").stdout
      == "16 x 16 cells between steps 0 and 1, with 2 of 9 tiles done, and the next being overwritten\n"
    expect run_command("show g")
      == refusal("the grid is in the middle of a pass, so run it again to finish")
  })
}

test "the steps of a pass can be capped" with scenarios {
  start = plain.noise(6, 1)
  with_grid(start, 3, () => {
    output = run_command("run g --to 5 --memory 1M --scratch 1M --max-steps-per-pass 2").stdout
    expect output.lines().map(line => line.cut(':').0)
      == ["steps 0 to 2", "steps 2 to 4", "steps 4 to 5", "3 x 2 cells at step 5"]
    expect holds_step(start, 3, 5)
  })
}

test "a capped run, refused ones and a plan in the least memory leave the right grid"
    with scenarios {
  var start = List.filled(6 * 4, u32(0))
  for (at, value) in [(5, 127), (7, 2_139_062_143), (16, 20_000), (18, 7), (23, 8)] {
    start[at] = u32(value)
  }

  with_grid(start, 6, () => {
    tile = "1 tile of 6 x 4, 216 bytes of memory, 356 of scratch"
    passes = "steps 0 to 2: {tile}\nsteps 2 to 4: {tile}\nsteps 4 to 5: {tile}\n"
    expect run_command("run g --to 5 --memory 4K --scratch 4K --max-steps-per-pass 2")
      == CommandResult { stdout: "{passes}6 x 4 cells at step 5\n" }

    expect run_command("run g --to 4 --memory 4K --scratch 4K")
      == refusal("the grid can't go back from step 5")
    expect run_command("run g --to 9 --memory 95 --scratch 4K")
      == refusal("not even one step fits in that memory and scratch space")
    expect run_command("plan g --to 9 --memory 96 --scratch 4K").stdout
      == "steps 5 to 6: 24 tiles of 1 x 1, 96 bytes of memory, 352 of scratch\n"
    misread = run_command("run g --to 9 --memory lots --scratch 4K")
    expect misread.exit_code == 2 and misread.stderr.contains("size")

    rows = """
      191920248 252629721 149815376 42431727 5875838 326892
      252629718 305179357 190614992 63386991 12078421 1372287
      150141705 191920360 115870813 34599650 5225176 328766
      48306464 75462576 39820584 8487670 655154 1799
      """
    expect run_command("status g") == CommandResult { stdout: "6 x 4 cells at step 5\n" }
    expect run_command("show g") == CommandResult { stdout: "{rows}\n" }
  })
}

// A 512 x 40 grid takes this in one pass of bands.
const banded_run = "run g --to 3 --memory 8M --scratch 24K"

test "a wide grid goes in bands, and a kill, a power cut or a disk fault doesn't spoil it"
    with scenarios {
  start = plain.noise(512 * 40, 1)
  expected = plain.file_bytes(plain.after(start, 512, 3))
  with_grid(start, 512, () => {
    planned = run_command(banded_run.replace("run", "plan")).stdout
    expect planned.starts_with("steps 0 to 3: 2 bands of 512 x 32, ")
    simulate(() => { _ = run_command(banded_run) })

    expect run_command(banded_run).exit_code == 0
    power_loss()
    expect run_command("status g").stdout == "512 x 40 cells at step 3\n"
    expect read_file_bytes("g/cells") == expected and read_file_bytes("g/scratch") is none
  })
}

test "a grid that's half-stepped in bands has a status, but isn't shown" with scenarios {
  with_grid(plain.noise(512 * 40, 1), 512, () => {
    set_disk_fault(:error_after(30))
    expect run_command(banded_run).exit_code == 1
    set_disk_fault(:ok)

    expect run_command("status g").stdout
      == "512 x 40 cells between steps 0 and 3, with 12 of 40 rows done\n"
    expect run_command("show g")
      == refusal("the grid is in the middle of a pass, so run it again to finish")
  })
}

test "watch prints nothing, and names the first bad line of a list" with scenarios {
  with_grid(plain.noise(6, 1), 3, () => {
    write_file("list", "a 2 1 1\n")
    expect run_command("watch g list") == CommandResult {}

    before = (read_file_bytes("g/journal"), read_file_bytes("g/probe-log-1"))
    write_file("list", "a 2 1 1\n\nb 3 1 1\n")
    expect run_command("watch g list --clear")
      == refusal("line 3: X and Y must be a column and a row of the grid, counting from 0")
    expect run_command("watch g nothing") == refusal("\"nothing\": no such file or folder")
    expect (read_file_bytes("g/journal"), read_file_bytes("g/probe-log-1")) == before

    remove_file("g/journal")
    expect run_command("init g --width 3 --height 2")
      == refusal("that folder has an earlier grid's probes or readings")
  })
}

test "watch refuses cells of the wrong size, even with no probe to read" with scenarios {
  with_grid(plain.noise(6, 1), 3, () => {
    write_file("list", "a 0 0 1\n")
    expect run_command("watch g list") == CommandResult {}

    before = (read_file_bytes("g/journal"), read_file_bytes("g/probe-log-1"))
    size = each(0, 23, 25)
    write_file("g/cells", List.filled(size, u8(7)))
    write_file("list", each("", "b 0 0 1\n"))
    expect run_command(each("watch g list", "watch g list --clear"))
      == refusal("the cells file has {size} bytes, but should have 24")
    expect (read_file_bytes("g/journal"), read_file_bytes("g/probe-log-1")) == before
  })
}

test "watch is refused in the middle of a pass" with scenarios {
  with_grid(plain.noise(16 * 16, 1), 16, () => {
    set_disk_fault(:error_after(20))
    expect run_command(tiled_run).exit_code == 1
    set_disk_fault(:ok)

    write_file("list", "a 2 1 1\n")
    expect run_command(each("watch g list", "watch g list --clear"))
      == refusal("the grid is in the middle of a pass, so run it again to finish")
  })
}

test "two lists take their readings, in one tile and in several" with scenarios {
  var start = List.filled(12 * 10, u32(0))
  (start[0], start[4 * 12 + 5], start[9 * 12 + 10]) = (320, 32_639, 10_000)
  with_grid(start, 12, () => {
    expect run_command("readings g") == CommandResult { stdout: "step,probe,value\n" }
    write_file("first.txt", "source 5 4 1\nharbor\t8\t4\t2\n\ncorner  0 0 3\r\nsame_cell 5 4 4")
    write_file("second.txt", "far-end 11 9 1\nharbor 6 6 3\nnever 1 1 1000000000000000000\n")
    write_file("bad.txt", "inside 11 9 1\n\noutside 9 10 1\n")

    expect run_command("watch g first.txt") == CommandResult {}
    pass = "steps 0 to 4: 1 tile of 12 x 10, 768 bytes of memory, 740 of scratch\n"
    expect run_command("run g --to 4 --memory 4K --scratch 4K")
      == CommandResult { stdout: "{pass}12 x 10 cells at step 4\n" }

    expect run_command("watch g second.txt") == CommandResult {}
    expect run_command("watch g bad.txt --clear")
      == refusal("line 3: X and Y must be a column and a row of the grid, counting from 0")
    tiles = "4 tiles of 3 x 10, 448 bytes of memory, 548 of scratch"
    passes = "steps 4 to 6: {tiles}\nsteps 6 to 8: {tiles}\nsteps 8 to 10: {tiles}\n"
    expect run_command("run g --to 10 --memory 500 --scratch 4K")
      == CommandResult { stdout: "{passes}12 x 10 cells at step 10\n" }

    lines = """
      step,probe,value
      0,source,32639
      0,harbor,0
      0,corner,320
      0,same_cell,32639
      1,source,16323
      2,source,10199
      2,harbor,0
      3,source,7143
      3,corner,156
      4,source,5391
      4,harbor,130
      4,same_cell,5391
      4,far-end,1896
      5,far-end,1852
      6,far-end,1783
      6,harbor,630
      7,far-end,1704
      8,far-end,1622
      9,far-end,1544
      9,harbor,751
      10,far-end,1468
      """
    expect run_command("readings g") == CommandResult { stdout: "{lines}\n" }
    expect holds_step(start, 12, 10)
    expect run_command("show g").stdout.ends_with("\n0 0 0 5 18 33 72 209 534 1002 1366 1468\n")
  })
}

fn expect_watch(arguments: Str, list: Str) {
  write_file("list", list)
  expect run_command("watch g {arguments}") == CommandResult {}
}

fn expect_readings(lines: Str) {
  expect run_command("readings g") == CommandResult { stdout: plain.heading + lines }
}

test "watch reads the probes that are due at the grid's step" with scenarios {
  with_grid([0, 0, 0, 0, 300, 0, 2_130_706_432, 0, 0, 0, 9, 0, 0, 0, 77], 5, () => {
    expect_watch("list", "plant 1 1 2\nharbor 4 0 3\nrare 4 2 1000000000000000000\nclean 3 1 6\n")
    first = "0,plant,2130706432\n0,harbor,300\n0,rare,77\n0,clean,0\n"
    expect_readings(first)

    pass = "steps 0 to 6: 1 tile of 5 x 3, 160 bytes of memory, 320 of scratch\n"
    expect run_command("run g --to 6 --memory 4K --scratch 4K")
      == CommandResult { stdout: "{pass}5 x 3 cells at step 6\n" }

    expect_watch("list", "school 2 2 6\nfarm 0 0 4\nbridge 4 1 1\n")
    later = """
      2,plant,665845760
      3,harbor,149
      4,plant,376619008
      6,plant,277798785
      6,harbor,11582499
      6,clean,68543462
      6,school,154765257
      6,bridge,17857285
      """
    expect_readings("{first}{later}\n")

    expect_watch("list --clear", "farm 0 0 5\nclean 3 1 2\nplant 1 1 3\n")
    expect_readings("6,clean,68543462\n6,plant,277798785\n")
  })
}

test "a line may have 4,096 bytes, and a longer one or a wrong file changes nothing"
    with scenarios {
  with_grid([0, 0, 0, 0, 300, 0, 2_130_706_432, 0, 0, 0, 0, 0, 9, 0, 77], 5, () => {
    expect_watch("list", "peak 1 1 12\nrare 4 2 1000000000000000000\n")
    expect run_command("watch g g/cells --clear") == refusal("line 1: expected NAME X Y EVERY")
    write_file("long.txt", "peak 1 1 12\n" + "harbor 4 0 7".pad_end(4097) + "\n")
    expect run_command("watch g long.txt --clear")
      == refusal("line 2: a line can have at most 4,096 bytes")
    first = "0,peak,2130706432\n0,rare,77\n"
    expect_readings(first)

    longest = "harbor 4 0 7".pad_end(4096)
    expect_watch("list", "peak 1 1 12\n{longest}\nschool 2 2 29\nlate 0 2 31\n")
    pass = "steps 0 to 30: 1 tile of 5 x 3, 160 bytes of memory, 320 of scratch\n"
    expect run_command("run g --to 30 --memory 4K --scratch 4K")
      == CommandResult { stdout: "{pass}5 x 3 cells at step 30\n" }
    later = """
      0,harbor,300
      0,school,9
      0,late,0
      7,harbor,17652074
      12,peak,203027758
      14,harbor,57470539
      21,harbor,83910010
      24,peak,172693207
      28,harbor,101336637
      29,school,142405846
      """
    expect_readings("{first}{later}\n")
  })
}

test "a name and cell are read once at a step, whatever lists have them" with scenarios {
  with_grid([0, 0, 0, 0, 8000, 0], 3, () => {
    for _ in 0..2 {
      expect_watch("list", "kept 1 1 1\nmoved 1 0 2\nslow 0 1 3\n")
    }

    expect run_command("run g --to 2 --memory 1K --scratch 1K").exit_code == 0
    before = "0,kept,8000\n0,moved,0\n0,slow,0\n1,kept,5000\n2,kept,3500\n2,moved,1250\n"
    expect_readings(before)

    list = "renamed 1 1 1\nkept 1 1 2\nmoved 0 0 2\nslow 0 1 1\n"
    for given in [list, list, "", "moved 1 0 1\n", list] {
      expect_watch("list", given)
      expect_readings("{before}2,renamed,3500\n2,moved,250\n2,slow,1375\n")
    }
  })
}

// Each is a gap between probes, where 0 is an empty list, and whether the watch clears.
test "any lists and runs give the plain calculation's readings, and the same passes" (
  width: SmallSide,
  height: SmallSide,
  rounds: [(SmallCount, Bool, SmallRun); 3],
) with scenarios {
  start = plain.noise(width * height, 1)
  with_grid(start, width, () => {
    var step = 0, expected = List<plain.Reading>()
    for (gap, should_clear, SmallRun { steps, memory, scratch }) in rounds {
      request = "g --to {step + steps} --memory {200 + 80 * memory} --scratch {450 + 50 * scratch}"
      planned = run_command("plan {request}").stdout
      list = if gap == 0 { List<plain.Probe>() } else { plain.scattered(width, height, gap) }
      write_file("list", plain.list_text(list))
      expect run_command("watch g list" + if should_clear { " --clear" } else { "" })
        == CommandResult {}
      expect run_command("plan {request}").stdout == planned
      expect run_command("run {request}").stdout.starts_with(planned)

      if should_clear { expected.clear() }
      for reading in plain.due(start, width, list, step, step + steps) {
        expected.push_unique(reading)
      }

      step += steps
      expect run_command("readings g")
        == CommandResult { stdout: plain.heading + plain.lines(expected) }
      expect holds_step(start, width, step)
    }
  })
}

test "watch is all or nothing" with scenarios {
  with_grid(plain.noise(6, 1), 3, () => {
    write_file("list", "a 2 1 1\n")
    expect run_command("watch g list") == CommandResult {}
    expect run_command("run g --to 2 --memory 1K --scratch 1K").exit_code == 0

    write_file("list", each("", "b 0 0 1\n"))
    check_all_or_nothing("watch g list --clear", reads: ["readings g"])
  })
}

test "so is a watch that keeps the earlier readings" with scenarios {
  with_grid(plain.noise(6, 1), 3, () => {
    expect_watch("list", "a 2 1 1\n")
    expect run_command("run g --to 2 --memory 1K --scratch 1K").exit_code == 0

    write_file("list", "b 0 0 1\na 2 1 1\nc 1 0 2\n")
    check_all_or_nothing("watch g list", reads: ["readings g", "show g"])
  })
}

test "a watch beside a run reads the grid from before it or after it" with scenarios {
  with_grid(plain.noise(16 * 16, 1), 16, () => {
    write_file("list", "a 0 0 1\nb 15 15 1\n")
    check_concurrent(tiled_run, "watch g list", busy: ["is busy"])
  })
}

test "after a kill, a power cut or a disk fault, the same command gives each reading once"
    with scenarios {
  (width, height, command, steps) = each((16, 16, tiled_run, 1), (512, 40, banded_run, 3))
  start = plain.noise(width * height, 1)
  list = plain.scattered(width, height, start.size / 7)
  expected = plain.heading + plain.readings(start, width, list, 0, steps)
  with_grid(start, width, () => {
    write_file("list", plain.list_text(list))
    expect run_command("watch g list") == CommandResult {}
    simulate(() => { _ = run_command(command) })

    expect run_command(command).exit_code == 0
    power_loss()
    expect run_command("readings g") == CommandResult { stdout: expected }
    expect holds_step(start, width, steps)
  })
}

test "a lost probe log is reported, until watch clears it" with scenarios {
  lost = refusal(
    "the stored probes or readings are damaged or lost, and watch with --clear starts afresh"
  )
  with_grid(plain.noise(16 * 16, 1), 16, () => {
    write_file("list", "a 2 1 2\n")
    expect run_command("watch g list") == CommandResult {}
    remove_file("g/probe-log-1")
    for command in ["readings g", tiled_run, "watch g list"] { expect run_command(command) == lost }
    expect run_command("status g").stdout == "16 x 16 cells at step 0\n"

    expect run_command("watch g list --clear") == CommandResult {}
    expect run_command(tiled_run).exit_code == 0
    value = plain.noise(16 * 16, 1)[16 + 2]
    expect run_command("readings g") == CommandResult { stdout: "{plain.heading}0,a,{value}\n" }
  })
}

// A build whose watch took no readings made this 3 x 2 grid. It was given `a 1 1 1` and `b 0 0 2`
// at step 0, took two passes, and was given `c 2 1 1` at step 2.
fn with_earlier_builds_grid(scene: fn()) {
  journal = "c2ed6682ff6e98fb02030284e00d87abfcfaa9fd18741b1f114cad18960148ddf875"
  records = [
    "1b0000000182b1651ab5a204df30a54b8badf8b241610101014162020000001b0000006e6cb350",
    "1200000002000001000100000000000000881300000012000000a80d62e6",
    "2300000002000001000200000000000000ac0d000000010001000100000000000000fa0000000023000000699feb6b",
    "160000000182b1651ab5a104df30a54b8badf8b2416301020102160000001f114cad",
  ]

  with_cells([250, 1250, 250, 1375, 3500, 1375], () => {
    write_file("g/journal", codec.from_hex(journal) else panic("it's hex"))
    write_file("g/probe-log-1", codec.from_hex(records.join("")) else panic("it's hex"))
    scene()
  })
}

const earlier_builds_lines = "step,probe,value\n1,a,5000\n2,a,3500\n2,b,250\n"

test "an earlier build's lists keep their readings, and gain none where they were given"
    with scenarios {
  with_earlier_builds_grid(() => {
    expect run_command("readings g") == CommandResult { stdout: earlier_builds_lines }
    expect run_command("run g --to 3 --memory 1K --scratch 1K").exit_code == 0
    expect run_command("readings g") == CommandResult { stdout: "{earlier_builds_lines}3,c,1501\n" }
  })
}

test "a list that's given over an earlier build's takes just the readings that it lacks"
    with scenarios {
  with_earlier_builds_grid(() => {
    for _ in 0..2 {
      expect_watch("list", "c 2 1 1\nb 0 0 2\na 1 1 1\n")
      expect run_command("readings g")
        == CommandResult { stdout: "{earlier_builds_lines}2,c,1375\n" }
    }
  })
}
