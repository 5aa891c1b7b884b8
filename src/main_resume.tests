// Runs of the real main with --resume. resume.tests goes into more of the cases.
import sim
import server/scenarios { CommandResult, read_file_bytes, run_command, start_command, write_file }
import ./main {
  a, b, names, other_letters, refusal, repeated, small, some_letters, with_tool, write_operands,
}
import ./samples { product_of, sample }

const saving = "--resume work"

fn with_work_folder(scene: fn()) {
  with_tool(() => {
    write_file("work/mine", "not the program's\n")
    scene()
  })
}

fn with_small_job(scene: fn()) {
  with_work_folder(() => {
    write_operands(small)
    scene()
  })
}

// Stopping and going on.

test "a job is stopped, refuses other operands and a small limit, and goes on" with scenarios {
  (x, y) = (sample(:noise, 6000, 1), sample(:noise, 5000, 2))
  with_work_folder(() => {
    write_file("a", x)
    write_file("b", y)
    write_file("c", sample(:noise, 5000, 3))
    expect run_command("a b p --memory 8K {saving} --stop-after 1")
      == refusal(4, "the work is saved in \"work\", and is 4% done")
    expect run_command("a c p --memory 8K {saving}")
      == refusal(1, "the work in \"work\" was saved for other operands")
    expect run_command("a b p --memory 2K {saving}")
      == refusal(2, "the memory limit of 2048 bytes is too small: the saved work needs 7424")

    expected = """
      product: 11000 bytes, passed 3 remainder checks
      pieces:  64 of 176 bytes, modulo 2^3072 + 1
      layout:  8 x 8 grid, in 2 scratch files of 25088 bytes
      memory:  7424 of 1048576 bytes, for 1 worker
      moved:   207473 bytes (115067 read, 92406 written)
        operands: 9240 read, 0 written
        scratch:  75264 read, 68992 written
        product:  0 read, 11000 written
        carries:  1288 read, 1288 written
        saves:    7275 read, 11126 written
        checks:   22000 read, 0 written
      resumed: after 8372 bytes

      """
    expect run_command("a b p --memory 1M {saving}") == CommandResult { stdout: expected }
    expect read_file_bytes("p") == product_of(x, y)

    // A product that's worked out in memory has nothing to save.
    whole = run_command("p work/mine q --memory 1M {saving} --stop-after 1")
    expect whole.exit_code == 0 and whole.stdout.contains("saves:    0 read, 0 written")
    expect read_file_bytes("q") == product_of(product_of(x, y), "not the program's\n")
    expect names() == ["a", "b", "c", "old", "p", "q", "work/mine"]
  })
}

test "stretches are stopped and go on" with scenarios {
  long = sample(:noise, 40_000, 1)
  with_work_folder(() => {
    write_file("a", long)
    write_file("b", "abc")
    expect run_command("a b p --memory 8K {saving} --stop-after 20K")
      == refusal(4, "the work is saved in \"work\", and is 24% done")
    expect run_command("a b p --memory 8K {saving}").exit_code == 0
    expect read_file_bytes("p") == product_of(long, "abc")
    expect names() == ["a", "b", "old", "p", "work/mine"]
  })
}

test "a stopped job says what it drops if it's given another count, and goes on with its own"
    with scenarios {
  with_work_folder(() => {
    command = "a b p -m 1K {saving}"
    expect run_command("{command} --drop 0.5K --stop-after 5K").exit_code == 4
    expect run_command("{command} {each("", "--drop 511")}")
      == refusal(1, "the work in \"work\" was saved for --drop 512")

    outcome = run_command("{command} --drop 512")
    expect outcome.stdout.starts_with(
      "product: 288 bytes, passed 3 remainder checks\ndropped: 512 bytes\n"
    )
    expect outcome.stdout.contains("resumed") and read_file_bytes("p") == product_of(a, b, 512)
    expect names() == ["a", "b", "old", "p", "work/mine"]
  })
}

// More than the number of file operations in `small.command` when it saves.
const saving_operations = 900

test "after a signal, a kill or a power cut anywhere, the same command finishes" (
  place: u16,
  how: u8,
) with scenarios {
  set_time_limit(120s)
  with_small_job(() => {
    command = "{small.command} {saving}"
    process = start_command(command)
    (exit_code, _) = sim.pause_at_file_operation(
      1 + Int(place) * 7919 % saving_operations,
      1m,
      () => process.wait_for_exit(1m),
      _ => match how % 4 {
        0 => process.signal(:int)
        1 => process.signal(:term)
        2 => process.signal(:kill)
        else => scenarios.power_loss()
      },
    )

    product = small.product
    expect read_file_bytes("old") == product or read_file_bytes("old") == "an earlier product".bytes
    if exit_code != 0 { expect run_command(command).exit_code == 0 }
    expect read_file_bytes("old") == product and names() == ["a", "b", "old", "work/mine"]
  })
}

// Refusals and damage.

test "mistakes in a command that saves" with scenarios {
  with_work_folder(() => {
    (options, message) = each(
      ("--stop-after 1", "--stop-after needs --resume"),
      ("{saving} --scratch work", "can't go with --scratch"),
      ("{saving} --stop-after soon", "--stop-after takes a size"),
    )

    wrong = run_command("a b p --memory 8K {options}")
    expect wrong.exit_code == 2 and wrong.stdout == "" and wrong.stderr.contains(message)
    expect run_command("a b p -m 1M --resume x") == refusal(1, "\"x\": no such file or folder")
    expect names() == ["a", "b", "old", "work/mine"]
  })
}

test "a PRODUCT that's one of the saved files is refused" with scenarios {
  with_work_folder(() => {
    name = "work/bigmul-saved.next"
    expect run_command("a b {name} -m 1K {saving}")
      == refusal(1, "the work in \"work\" can't go on, since its {name} is the same file as {name}")
  })
}

test "damage is reported with 1, or with 3 by the check, and the next run starts afresh"
    with scenarios {
  with_work_folder(() => {
    command = "a b old -m 1K {saving}"
    expect run_command("{command} --stop-after 5K").exit_code == 4
    name =
      names().first_where(name => name.starts_with("work/bigmul-saved.")) else panic("it's saved")
    size = read_file_bytes(name)?.size else 0
    is_short = each(false, true)
    write_file(name, sample(:noise, size - Int(is_short), 5))

    expect run_command(command)
      == if is_short {
        refusal(1, "the work in \"work\" is damaged or partly missing, so it was discarded")
      } else {
        refusal(3, "the product failed a remainder check, and wasn't kept")
      }

    expect names() == ["a", "b", "old", "work/mine"]
    expect read_file_bytes("old") == "an earlier product".bytes
    afresh = run_command(command)
    expect afresh.exit_code == 0 and not afresh.stdout.contains("resumed")
  })
}

test "after a damaged record, a job that drops bytes begins, stops and goes on with B for A"
    with scenarios {
  with_work_folder(() => {
    write_file("a", some_letters)
    write_file("b", other_letters)
    write_file("work/bigmul-saved.progress", "not a record")
    command = "a b p --memory 8K {saving}"
    expect run_command("{command} --drop 0.5K")
      == refusal(1, "the work in \"work\" is damaged or partly missing, so it was discarded")
    stopped = run_command("{command} --drop 0.5K --stop-after 1")
    expect stopped.exit_code == 4 and stopped.stdout == "" and stopped.stderr.contains("saved")
    expect run_command(command) == refusal(1, "the work in \"work\" was saved for --drop 512")

    expect run_command("b a p --memory 1M {saving} --drop 512").exit_code == 0
    expect read_file_bytes("p") == product_of(some_letters, other_letters, 512)
    expect names() == ["a", "b", "old", "p", "work/mine"]

    refused = run_command("a b work/bigmul-saved.next --memory 8K {saving}")
    expect refused.exit_code == 1 and refused.stdout == "" and refused.stderr.contains("same file")
  })
}

// Several jobs.

test "a second run is refused while the first has the folder, and does it no harm" with scenarios {
  with_small_job(() => {
    (first, second) = sim.pause_at_file_operation(
      each(20, 100, 300),
      1m,
      () => run_command("{small.command} {saving}"),
      _ => start_command(each("{small.command} {saving}", "b b p -m 1M {saving}")),
    )

    other = second else panic("the first run is longer than that")
    expect other.wait_for_exit(1m) == 1
    expect other.stderr() == "bigmul: another run is using the work in \"work\"\n"
    expect first.exit_code == 0 and read_file_bytes("old") == small.product
    expect names() == ["a", "b", "old", "work/mine"]
  })
}

test "a job that was moved and a new one in its old folder run at once" with scenarios {
  set_time_limit(120s)
  with_small_job(() => {
    expect run_command("{small.command} {saving} --stop-after 5K").exit_code == 4
    for name in names().filter(name => name.starts_with("work/bigmul-saved.")) {
      write_file(name.replace("work/", "big/"), read_file_bytes(name) else panic("it's listed"))
      scenarios.remove_file(name)
    }

    scenarios.check_concurrent("{small.command} --resume big", "b b old -m 1M {saving}")
  })
}

const first_factor = repeated("JewM2MsfG7wzAbcg2CPoZwfFv6MIA1UmCkoBYARYRKHmI", 3000)
const second_factor = repeated("e5kD45XnbGWTrERF8umcW0MUlR2zFTyT1LOQSifRlLT0p", 2500)

fn expect_tripled(product: [u8], limit: Int, report: Str) {
  expect read_file_bytes("p") == product
  expect run_command("p three q --memory {limit}") == CommandResult { stdout: report }
}

test "two stopped jobs for one PRODUCT each finish, and the product can then replace an operand"
    with scenarios {
  with_work_folder(() => {
    write_file("a", first_factor)
    write_file("b", second_factor)
    write_file("p", "an earlier product")
    write_file("three", [u8(3)])
    write_file("other/mine", "mine too")
    (first, second) = ("a b p --memory 8K {saving}", "b b p --memory 8K --resume other")
    for command in [first, second] {
      stopped = run_command("{command} --stop-after 1")
      expect stopped.exit_code == 4 and stopped.stdout == "" and stopped.stderr.contains("saved")
    }

    expect_tripled("an earlier product", 400, """
      product: 19 bytes, passed 3 remainder checks
      pieces:  4 of 8 bytes, modulo 2^256 + 1
      layout:  in memory
      memory:  400 of 400 bytes, for 1 worker
      moved:   81 bytes (57 read, 24 written)
        operands: 19 read, 0 written
        scratch:  0 read, 0 written
        product:  0 read, 24 written
        carries:  0 read, 0 written
        checks:   38 read, 0 written

      """)

    expect run_command(first).exit_code == 0
    expect_tripled(product_of(first_factor, second_factor), 26080, """
      product: 5500 bytes, passed 3 remainder checks
      pieces:  64 of 88 bytes, modulo 2^1536 + 1
      layout:  in memory
      memory:  26080 of 26080 bytes, for 1 worker
      moved:   22006 bytes (16502 read, 5504 written)
        operands: 5501 read, 0 written
        scratch:  0 read, 0 written
        product:  0 read, 5504 written
        carries:  0 read, 0 written
        checks:   11001 read, 0 written

      """)

    expect run_command(second).exit_code == 0
    expect run_command("p a p --memory 8K {saving}").exit_code == 0
    expect_tripled(product_of(product_of(second_factor, second_factor), first_factor), 38920, """
      product: 8000 bytes, passed 3 remainder checks
      pieces:  64 of 128 bytes, modulo 2^2304 + 1
      layout:  in memory
      memory:  38920 of 38920 bytes, for 1 worker
      moved:   32010 bytes (24002 read, 8008 written)
        operands: 8001 read, 0 written
        scratch:  0 read, 0 written
        product:  0 read, 8008 written
        carries:  0 read, 0 written
        checks:   16001 read, 0 written

      """)
  })
}

// A run's end, with --resume or without.

test "Ctrl-C near the end never makes a finished job look stopped" with scenarios {
  set_time_limit(120s)
  with_small_job(() => {
    dropped = each(0, 33)
    before = sim.file_operations()
    expect run_command("{small.command} {saving} --drop {dropped}").exit_code == 0
    count = sim.file_operations() - before
    expect count < saving_operations

    command = "a b a -m 900 {saving} --drop {dropped}"
    process = start_command(command)
    (exit_code, _) = sim.pause_at_file_operation(
      count - each(0..40),
      1m,
      () => process.wait_for_exit(1m),
      _ => process.signal(:int),
    )

    if exit_code != 0 {
      expect exit_code == 130 and run_command(command).exit_code == 0
    }

    expect read_file_bytes("a") == product_of(small.a, small.b, dropped)
    expect names() == ["a", "b", "old", "work/mine"]
  })
}

fn changes_tried() -> Int {
  var count = 0
  scenarios.main_host().edit_disk(disk => { count = disk.changes_tried })
  count
}

test "a job whose last sync fails says that it's finished, and doesn't ask to be repeated"
    with scenarios {
  with_small_job(() => {
    command = "a b a -m 900 {saving}"
    before = changes_tried()
    expect run_command("{small.command} {saving}").exit_code == 0
    changes = changes_tried() - before

    scenarios.main_host().edit_disk(disk => { disk.failing_changes = [changes - 1] })
    outcome = run_command(command)
    expect outcome.exit_code == 0 and read_file_bytes("a") == small.product
    expect outcome.stderr.contains("the product is finished")
  })
}

// Each replaces `a`, from a grid or from memory.
const own_runs: List<Text> = ["a b a -m 900", "a b a -m 900 --drop 33", "a b a -m 1M"]

fn product_for(command: Str) -> List<u8> {
  product_of(small.a, small.b, if command.contains("--drop") { 33 } else { 0 })
}

// Checks how a run ended that replaces `a`, and may have met an error.
fn check_ending(command: Str, outcome: CommandResult) {
  (product, is_saving) = (product_for(command), command.contains(saving))
  if read_file_bytes("a") == product {
    expect outcome.exit_code is 0 | 1
    if outcome.exit_code == 1 or outcome.stdout == "" {
      expect outcome.stderr.contains("the product is finished")
    }
  } else {
    expect read_file_bytes("a") == small.a and outcome.exit_code == 1
    expect outcome.stdout == "" and not outcome.stderr.contains("finished")
  }

  if not is_saving { return }
  if outcome.exit_code != 0 { expect run_command(command).exit_code == 0 }
  expect read_file_bytes("a") == product

  // After a success, the same command is a new job, and isn't taken for the finished one.
  expect not names().has("work/bigmul-saved.progress")
}

test "whatever fails near a run's end, its product is said to be finished, and is made once"
    with scenarios {
  set_time_limit(120s)
  with_small_job(() => {
    command = "{each(own_runs)} {each("", saving)}"
    before = changes_tried()
    expect run_command(command).exit_code == 0
    changes = changes_tried() - before
    write_file("a", small.a)

    // One change fails, or two in a row, or all from there on.
    first = max(changes - each(1..=12), 0)
    failing = [first] + List.filled(each(0, 1, 50), 0)
    scenarios.main_host().edit_disk(disk => { disk.failing_changes = failing })
    outcome = run_command(command)
    scenarios.main_host().edit_disk(disk => { disk.failing_changes = [] })
    check_ending(command, outcome)
  })
}

test "if nobody reads the report, the product is said to be finished, and is made once"
    with scenarios {
  with_small_job(() => {
    command = "{each(own_runs)} {each("", saving)}"
    process = start_command(command)
    process.close_output()
    exit_code = process.wait_for_exit(1m) else panic("it doesn't wait for a reader")
    check_ending(command, CommandResult { exit_code, stderr: process.stderr() })
  })
}
