// These tests run the real main on a simulated machine.
import sim
import unix
import server/scenarios { CommandResult, read_file_bytes, run_command, start_command, write_file }
import ./samples { Kind, product_of, sample }

type Length = Int where 0 <= it <= 2000

const a = sample(:noise, 500, 1)
const b = sample(:noise, 300, 2)

fn with_tool(scene: fn()) {
  files = [("a", a[..]), ("b", b[..]), ("old", "an earlier product".bytes)]
  scenarios.run(main, autostart: false, settings: ["STET_CORES=2"], files: files, scene)
}

fn names() -> List<Text> {
  var found = List<Text>()
  scenarios.main_host().edit_disk(disk => { found = disk.files.keys().sorted() })
  found
}

fn refusal(code: Int, message: Str) -> CommandResult {
  CommandResult { exit_code: code, stderr: "bigmul: {message}\n" }
}

// The limit that the program asks for, when it's given none at all.
fn least_limit() -> Int {
  refused = run_command("a b p --memory 0")
  expect refused.exit_code == 2
  refused.stderr.trim().cut_last(' ').1?.to_int() else panic("the message ends with a number")
}

test "the report" with scenarios {
  with_tool(() => {
    expected = """
      product: 800 bytes, passed 3 remainder checks
      pieces:  16 of 56 bytes, modulo 2^1024 + 1
      layout:  2 x 4 x 2 grid, in 2 scratch files of 2176 bytes
      memory:  800 of 1024 bytes, for 1 worker
      moved:   29440 bytes (15520 read, 13920 written)
        operands: 800 read, 0 written
        scratch:  13056 read, 13056 written
        product:  0 read, 800 written
        carries:  64 read, 64 written
        checks:   1600 read, 0 written

      """
    expect run_command("a b p -m 1K") == CommandResult { stdout: expected }
    expect read_file_bytes("p") == product_of(a, b)
    expect names() == ["a", "b", "old", "p"]
  })
}

// These are just long enough for the vector method, and fill its grid.
const long_a = sample(:noise, 70_000, 3)
const long_b = sample(:noise, 28_000, 4)

test "the vector method's report" with scenarios {
  with_tool(() => {
    write_file("a", long_a)
    write_file("b", long_b)
    expected = """
      product: 98000 bytes, passed 3 remainder checks
      pieces:  24 of 4088 bytes, modulo 2^65536 + 1
      layout:  6 x 4 grid, in 1 scratch file of 198144 bytes in all
      memory:  209704 of 286720 bytes, for 1 worker
      moved:   1200992 bytes (698496 read, 502496 written)
        operands: 98000 read, 0 written
        scratch:  396288 read, 396288 written
        product:  0 read, 98000 written
        carries:  8208 read, 8208 written
        checks:   196000 read, 0 written

      """
    expect run_command("b a p -m 280K") == CommandResult { stdout: expected }
    expect read_file_bytes("p") == product_of(long_a, long_b)
    expect names() == ["a", "b", "old", "p"]
  })
}

test "any operands multiply, in any memory from the least up" (
  lengths: (Length, Length),
  kinds: (Kind, Kind),
  spare: u16,
  seed: u32,
) with scenarios {
  (x, y) = (sample(kinds.0, lengths.0, seed), sample(kinds.1, lengths.1, Int(seed) + 1))
  with_tool(() => {
    write_file("a", x)
    write_file("b", y)
    expect run_command("a b p --memory {least_limit() + spare / 4}").exit_code == 0
    expect read_file_bytes("p") == product_of(x, y)
  })
}

test "zero is an empty file, and zeros at the top are dropped" with scenarios {
  with_tool(() => {
    write_file("zero", each("", "\u{0}\u{0}"))
    write_file("three", [u8(3), 0, 0])
    expect run_command("a zero p -m 1K").exit_code == 0 and read_file_bytes("p") == []
    expect run_command("zero zero p -m 1K").exit_code == 0 and read_file_bytes("p") == []
    expect run_command("three three p -m 1K").exit_code == 0 and read_file_bytes("p") == [9]
  })
}

test "the product may replace an operand" with scenarios {
  with_tool(() => {
    expect run_command("a a a -m 2K").exit_code == 0
    expect read_file_bytes("a") == product_of(a, a)
  })
}

test "a square in little memory reads its operand once, and has one scratch file" with scenarios {
  with_tool(() => {
    report = run_command("a a p -m 1K").stdout
    expect report.contains("operands: 500 read") and report.contains("in 1 scratch file of")
    expect read_file_bytes("p") == product_of(a, a)
  })
}

fn repeated(pattern: Str, size: Size) -> List<u8> { copy pattern.repeat(size).bytes[..size] }

const long_text = repeated("$.>Tp8`4hH.tf^/`jz6RtBpJ*jVH@>BL/r4V$R,fL8*'z", 3000)
const short_text = repeated("&2Hh8lP>68DZzJ$bPHJVl2/6tbZ/h$DnH,tlnz6V&Z>,$", 256)

test "a short operand needs no scratch folder" with scenarios {
  (x, y, product, limit) = each<(List<u8>, List<u8>, Text, Text)>(
    (long_text, [3], "p", "8K"),
    (short_text, long_text, "p", "8K"),
    (long_text, [], "p", "4K"),
    (repeated("\u{7f}", 3001), repeated("\u{7f}", 255), "a", "8K"),
  )

  with_tool(() => {
    write_file("a", x)
    write_file("b", y)
    outcome = run_command("a b {product} --memory {limit} --scratch missing")
    expect outcome.stderr == "" and outcome.exit_code == 0
    expect read_file_bytes(product) == product_of(x, y)
  })
}

test "two long operands still need the scratch folder" with scenarios {
  with_tool(() => {
    write_file("a", long_text)
    write_file("b", repeated(",>fJDTz/Tb,f/h0h/f,bT/zTDJf>,0Jzfh&T>>T&hfzJ0", 3000))
    expect run_command("a b p --memory 8K --scratch missing")
      == refusal(1, "\"missing\": no such file or folder")
  })
}

test "under a lower limit there's still a grid, or a refusal that comes first" with scenarios {
  with_tool(() => {
    write_file("a", repeated(".Bp^f.jf'RBLpTRjB4@fLLf@4BjRTpLBR'fj.f^pB.4T4", 600))
    write_file("b", repeated("2J*,P<Jzr2nr>,<nh*hn<,>rn2rzJ<P,*J2<h/rPPr/h<", 500))
    refused = run_command("a b p --memory 1 --scratch missing")
    expect refused.exit_code == 2 and refused.stdout == "" and refused.stderr.contains("need")
    expected = """
      product: 1100 bytes, passed 3 remainder checks
      pieces:  32 of 40 bytes, modulo 2^768 + 1
      layout:  8 x 4 grid, in 2 scratch files of 3328 bytes
      memory:  1408 of 1408 bytes, for 1 worker
      moved:   24948 bytes (13572 read, 11376 written)
        operands: 1100 read, 0 written
        scratch:  9984 read, 9984 written
        product:  0 read, 1104 written
        carries:  288 read, 288 written
        checks:   2200 read, 0 written

      """
    expect run_command("a b p --memory 1408") == CommandResult { stdout: expected }
  })
}

test "a limit that's a byte too small is refused, with no change to the disk" with scenarios {
  with_tool(() => {
    least = least_limit()
    expect run_command("a b old -m {least - 1}") == refusal(
      2,
      "the memory limit of {least - 1} bytes is too small: these operands need {least}",
    )
    scenarios.main_host().edit_disk(disk => { expect disk.changes_tried == 0 })
    expect run_command("a b old -m {least}").exit_code == 0
  })
}

test "mistakes in the command" with scenarios {
  with_tool(() => {
    expect run_command("a x p -m 1K") == refusal(1, "\"x\": no such file or folder")
    expect run_command("a . p -m 1K") == refusal(1, "\".\": it's a folder")
    device = refusal(1, "\"/dev/null\": it's a pipe, a socket or a device that can't be used here")
    expect run_command("a /dev/null p -m 1K") == device
    expect run_command("a b /dev/null -m 1K") == device
    expect run_command("a b old -m 1K --scratch x") == refusal(1, "\"x\": no such file or folder")
    expect run_command("a b x/p -m 1K").exit_code == 1
    expect run_command("a b p").exit_code == 2
    expect run_command("a b p -m lots").stderr.contains("--memory takes a size")
    expect run_command("--help").stdout.contains("usage")
    expect names() == ["a", "b", "old"]
  })
}

// A command that replaces the file "old", and its operands. `operations` is more than the number of
// file operations that it makes.
data Trial { command: Text, a: List<u8>, b: List<u8>, product: List<u8>, operations: Int }

fn Trial.new(command: Str, x: [u8], y: [u8], operations: Int) -> Trial {
  Trial { command, a: x, b: y, product: product_of(x, y), operations }
}

// These operands are short, so that a run makes few file operations, but still need scratch files.
const small = Trial("a b old -m 900", a[..40], b[..30], 90)

// The vector method, with two grids in scratch files.
const vector = Trial("a b old -m 190K", long_a, long_b, 180)

// Three stretches, on two workers.
const stretches = Trial("a b old -m 7200", long_text[..1500], b[..30], 60)

fn write_operands(trial: Trial) {
  write_file("a", trial.a)
  write_file("b", trial.b)
}

fn with_operands(trial: Trial, scene: fn()) {
  with_tool(() => {
    write_operands(trial)
    scene()
  })
}

test "a kill, a power loss or a failing disk leaves the old product or the new one" with scenarios {
  with_operands(small, () => scenarios.check_all_or_nothing(small.command))
}

test "two runs at once, with one scratch folder and one product, don't mix" with scenarios {
  with_operands(small, () => scenarios.check_concurrent(small.command, "b b old -m 700"))
}

fn set_free_bytes(bytes: Int) {
  scenarios.main_host().edit_disk(disk => { disk.free_bytes = bytes })
}

fn expect_nothing_new() {
  expect names() == ["a", "b", "old"] and read_file_bytes("old") == "an earlier product".bytes
}

// By either method, a run's first 22 file operations open its files and ask about the room. If the
// disk filled up before the last of those, the run would be refused, with another message.
const operations_before_work = 24

// Something else takes all but `free_bytes`, just after the run has made sure of its room.
fn check_disk_that_fills_up(command: Str, free_bytes: Int) {
  (outcome, _) = sim.pause_at_file_operation(
    operations_before_work,
    1m,
    () => run_command(command),
    _ => set_free_bytes(free_bytes),
  )

  expect outcome.exit_code == 1 and outcome.stdout == ""
  expect outcome.stderr.contains("the disk is full")
  expect_nothing_new()
}

test "a disk that fills up is reported, and nothing is left on it" with scenarios {
  with_tool(() => check_disk_that_fills_up("a b old -m 1K", each(0, 1000, 3000, 4300)))
}

test "a disk that's too small is refused with the bytes needed, but after a small limit"
    with scenarios {
  with_tool(() => {
    free = each(0, 1000, 3000, 4300, 8191)
    set_free_bytes(free)
    expect run_command("a b old -m 1K") == refusal(
      1,
      "the disk is too full: the scratch files in \".\" and the product in \".\" need 8192 bytes, and {free} are free",
    )
    expect run_command("a b old -m 1").exit_code == 2
    expect_nothing_new()

    set_free_bytes(8192)
    expect run_command("a b old -m 1K").exit_code == 0
  })
}

test "of two disks, the folder on the one that's too small is named" with scenarios {
  with_tool(() => {
    set_free_bytes(5000)
    expect run_command("a b old -m 1K --scratch /tmp") == refusal(
      1,
      "the disk is too full: the scratch files in \"/tmp\" need 8192 bytes, and 5000 are free",
    )

    set_free_bytes(4000)
    expect run_command("a b /tmp/p -m 1M --scratch missing") == refusal(
      1,
      "the disk is too full: the product in \"/tmp\" needs 4096 bytes, and 4000 are free",
    )
    expect_nothing_new()
  })
}

test "Ctrl-C at any point leaves no draft, and the old product or the new one" with scenarios {
  set_time_limit(120s)
  trial = each(small, vector, stretches)
  with_operands(trial, () => {
    operation = each(1..=trial.operations)
    process = start_command(trial.command)
    (exit_code, sent) = sim.pause_at_file_operation(
      operation,
      1m,
      () => process.wait_for_exit(1m),
      _ => process.signal(:int),
    )
    if operation == trial.operations { expect sent is none }

    expect exit_code == if sent is none { 0 } else { 130 }
    expect names() == ["a", "b", "old"]
    expect read_file_bytes("old") == trial.product
      or (read_file_bytes("old") == "an earlier product".bytes and process.stdout() == "")
  })
}

test "a run that the system asks to stop leaves no draft" with scenarios {
  with_operands(small, () => {
    signal = each<unix.SignalKind>(:term, :hup, :xcpu)
    process = start_command(small.command)
    (exit_code, sent) = sim.pause_at_file_operation(
      small.operations / 3,
      1m,
      () => process.wait_for_exit(1m),
      _ => process.signal(signal),
    )

    expect sent is not none and exit_code == signal.exit_code()
    expect names() == ["a", "b", "old"] and read_file_bytes("old") == "an earlier product".bytes
  })
}

test "an operand that changes at any point is never mixed into a product" with scenarios {
  set_time_limit(120s)
  (trial, name, changed) = each<(Trial, Text, List<u8>)>(
    (small, "a", a[100..120]),
    (small, "a", a[100..140]),
    (small, "a", a[100..160]),
    (vector, "b", long_a[..28_000]),
    (stretches, "a", long_a[..1500]),
  )

  with_operands(trial, () => {
    operation = each(1..=trial.operations)
    (outcome, change) = sim.pause_at_file_operation(
      operation,
      1m,
      () => run_command(trial.command),
      _ => write_file(name, changed),
    )
    if operation == trial.operations { expect change is none }

    product = read_file_bytes("old")
    if outcome.exit_code == 0 {
      expect product == trial.product
        or product == product_of(changed, if name == "a" { trial.b } else { trial.a })
    } else {
      expect outcome == refusal(1, "\"{name}\": it has changed since it was read")
      expect product == "an earlier product".bytes
    }
  })
}

test "the vector method leaves the old product or the new one, whatever fails" with scenarios {
  set_time_limit(300s)
  with_operands(vector, () => {
    expect run_command("a b p -m 190K").stdout.contains("6 x 4 grid, in 2 scratch files")
    scenarios.check_all_or_nothing(vector.command)
  })
}

test "two runs of the vector method at once don't mix" with scenarios {
  with_operands(vector, () => {
    write_file("c", long_a[..49_000])  // Its square fills the grid.
    expect run_command("c c p -m 190K").stdout.contains("6 x 4 grid, in 1 scratch file")
    scenarios.check_concurrent(vector.command, "c c old -m 190K")
  })
}

test "the vector method reports a disk that fills up, and leaves nothing on it" with scenarios {
  with_operands(vector, () => check_disk_that_fills_up(vector.command, each(0, 100_000, 390_000)))
}

test "the report of a run in stretches" with scenarios {
  with_operands(stretches, () => {
    expected = """
      product: 1530 bytes, passed 3 remainder checks
      pieces:  16 of 40 bytes, modulo 2^768 + 1
      layout:  3 stretches of up to 608 bytes, each times the short operand
      memory:  7102 of 7200 bytes, for 2 workers
      moved:   6126 bytes (4590 read, 1536 written)
        operands: 1530 read, 0 written
        scratch:  0 read, 0 written
        product:  0 read, 1536 written
        carries:  0 read, 0 written
        checks:   3060 read, 0 written

      """
    expect run_command(stretches.command) == CommandResult { stdout: expected }
  })
}

test "stretches leave the old product or the new one, whatever fails" with scenarios {
  with_operands(stretches, () => scenarios.check_all_or_nothing(stretches.command))
}

test "two runs in stretches at once don't mix" with scenarios {
  with_operands(stretches, () => {
    write_file("c", [u8(3)])
    scenarios.check_concurrent(stretches.command, "c a old -m 4200")
  })
}

const saving = "--resume work"

fn with_work_folder(scene: fn()) {
  with_tool(() => {
    write_file("work/mine", "not the program's\n")
    scene()
  })
}

fn with_small_job(scene: fn()) {
  with_work_folder(() => {
    write_operands(small)
    scene()
  })
}

test "a job is stopped, refuses other operands and a small limit, and goes on" with scenarios {
  (x, y) = (sample(:noise, 6000, 1), sample(:noise, 5000, 2))
  with_work_folder(() => {
    write_file("a", x)
    write_file("b", y)
    write_file("c", sample(:noise, 5000, 3))
    expect run_command("a b p --memory 8K {saving} --stop-after 1")
      == refusal(4, "the work is saved in \"work\", and is 4% done")
    expect run_command("a c p --memory 8K {saving}")
      == refusal(1, "the work in \"work\" was saved for other operands")
    expect run_command("a b p --memory 2K {saving}")
      == refusal(2, "the memory limit of 2048 bytes is too small: the saved work needs 7424")

    expected = """
      product: 11000 bytes, passed 3 remainder checks
      pieces:  64 of 176 bytes, modulo 2^3072 + 1
      layout:  8 x 8 grid, in 2 scratch files of 25088 bytes
      memory:  7424 of 1048576 bytes, for 1 worker
      moved:   207473 bytes (115067 read, 92406 written)
        operands: 9240 read, 0 written
        scratch:  75264 read, 68992 written
        product:  0 read, 11000 written
        carries:  1288 read, 1288 written
        saves:    7275 read, 11126 written
        checks:   22000 read, 0 written
      resumed: after 8372 bytes

      """
    expect run_command("a b p --memory 1M {saving}") == CommandResult { stdout: expected }
    expect read_file_bytes("p") == product_of(x, y)

    // A product that's worked out in memory has nothing to save.
    whole = run_command("p work/mine q --memory 1M {saving} --stop-after 1")
    expect whole.exit_code == 0 and whole.stdout.contains("saves:    0 read, 0 written")
    expect read_file_bytes("q") == product_of(product_of(x, y), "not the program's\n")
    expect names() == ["a", "b", "c", "old", "p", "q", "work/mine"]
  })
}

test "stretches are stopped and go on" with scenarios {
  long = sample(:noise, 40_000, 1)
  with_work_folder(() => {
    write_file("a", long)
    write_file("b", "abc")
    expect run_command("a b p --memory 8K {saving} --stop-after 20K")
      == refusal(4, "the work is saved in \"work\", and is 24% done")
    expect run_command("a b p --memory 8K {saving}").exit_code == 0
    expect read_file_bytes("p") == product_of(long, "abc")
    expect names() == ["a", "b", "old", "p", "work/mine"]
  })
}

test "mistakes in a command that saves" with scenarios {
  with_work_folder(() => {
    (options, message) = each(
      ("--stop-after 1", "--stop-after needs --resume"),
      ("{saving} --scratch work", "can't go with --scratch"),
      ("{saving} --stop-after soon", "--stop-after takes a size"),
    )

    wrong = run_command("a b p --memory 8K {options}")
    expect wrong.exit_code == 2 and wrong.stdout == "" and wrong.stderr.contains(message)
    expect run_command("a b p -m 1M --resume x") == refusal(1, "\"x\": no such file or folder")
    expect names() == ["a", "b", "old", "work/mine"]
  })
}

// More than the number of file operations in `small.command` when it saves.
const saving_operations = 900

test "after a signal, a kill or a power cut anywhere, the same command finishes" (
  place: u16,
  how: u8,
) with scenarios {
  set_time_limit(120s)
  with_small_job(() => {
    command = "{small.command} {saving}"
    process = start_command(command)
    (exit_code, _) = sim.pause_at_file_operation(
      1 + Int(place) * 7919 % saving_operations,
      1m,
      () => process.wait_for_exit(1m),
      _ => match how % 4 {
        0 => process.signal(:int)
        1 => process.signal(:term)
        2 => process.signal(:kill)
        else => scenarios.power_loss()
      },
    )

    product = small.product
    expect read_file_bytes("old") == product or read_file_bytes("old") == "an earlier product".bytes
    if exit_code != 0 { expect run_command(command).exit_code == 0 }
    expect read_file_bytes("old") == product and names() == ["a", "b", "old", "work/mine"]
  })
}

test "Ctrl-C near the end never makes a finished job look stopped" with scenarios {
  set_time_limit(120s)
  with_small_job(() => {
    dropped = each(0, 33)
    before = sim.file_operations()
    expect run_command("{small.command} {saving} --drop {dropped}").exit_code == 0
    count = sim.file_operations() - before
    expect count < saving_operations

    command = "a b a -m 900 {saving} --drop {dropped}"
    process = start_command(command)
    (exit_code, _) = sim.pause_at_file_operation(
      count - each(0..40),
      1m,
      () => process.wait_for_exit(1m),
      _ => process.signal(:int),
    )

    if exit_code != 0 {
      expect exit_code == 130 and run_command(command).exit_code == 0
    }

    expect read_file_bytes("a") == product_of(small.a, small.b, dropped)
    expect names() == ["a", "b", "old", "work/mine"]
  })
}

test "a second run is refused while the first has the folder, and does it no harm" with scenarios {
  with_small_job(() => {
    (first, second) = sim.pause_at_file_operation(
      each(20, 100, 300),
      1m,
      () => run_command("{small.command} {saving}"),
      _ => start_command(each("{small.command} {saving}", "b b p -m 1M {saving}")),
    )

    other = second else panic("the first run is longer than that")
    expect other.wait_for_exit(1m) == 1
    expect other.stderr() == "bigmul: another run is using the work in \"work\"\n"
    expect first.exit_code == 0 and read_file_bytes("old") == small.product
    expect names() == ["a", "b", "old", "work/mine"]
  })
}

test "damage is reported with 1, or with 3 by the check, and the next run starts afresh"
    with scenarios {
  with_work_folder(() => {
    command = "a b old -m 1K {saving}"
    expect run_command("{command} --stop-after 5K").exit_code == 4
    name =
      names().first_where(name => name.starts_with("work/bigmul-saved.")) else panic("it's saved")
    size = read_file_bytes(name)?.size else 0
    is_short = each(false, true)
    write_file(name, sample(:noise, size - Int(is_short), 5))

    expect run_command(command)
      == if is_short {
        refusal(1, "the work in \"work\" is damaged or partly missing, so it was discarded")
      } else {
        refusal(3, "the product failed a remainder check, and wasn't kept")
      }

    expect names() == ["a", "b", "old", "work/mine"]
    expect read_file_bytes("old") == "an earlier product".bytes
    afresh = run_command(command)
    expect afresh.exit_code == 0 and not afresh.stdout.contains("resumed")
  })
}

test "the report gives the size of the file, and then what was dropped" with scenarios {
  with_tool(() => {
    write_file("a", "/Qm*")
    write_file("b", "c>'")
    write_file("m", "'vb'")
    outcome = run_command("a b p --memory 1M --drop 5")
    expect outcome.exit_code == 0 and read_file_bytes("p") == product_of("/Qm*", "c>'", 5)
    expect outcome.stdout.starts_with(
      "product: 2 bytes, passed 3 remainder checks\ndropped: 5 bytes\npieces: "
    )

    expected = """
      product: 5 bytes, passed 3 remainder checks
      pieces:  2 of 8 bytes, modulo 2^256 + 1
      layout:  in memory
      memory:  240 of 240 bytes, for 1 worker
      moved:   25 bytes (17 read, 8 written)
        operands: 6 read, 0 written
        scratch:  0 read, 0 written
        product:  0 read, 8 written
        carries:  0 read, 0 written
        checks:   11 read, 0 written

      """
    expect run_command("p m q --memory 240") == CommandResult { stdout: expected }
  })
}

test "bytes are dropped from a grid, and from stretches in place, and --drop 0 is no option"
    with scenarios {
  x = concat([repeated(".ZX+A.iY*k2?ssm*lmU)?(j4HX5h2lJjz:0mlt;R/i~+k", 2997), "m2b"])
  y = concat([repeated("Ul6XFrp1S/]GPHPUfjoTuL#bS[I:gI5ZlSm@.MLpBL=Y$", 2497), "t=#"])
  with_tool(() => {
    write_file("a", x)
    write_file("b", y)
    write_file("three", [u8(3)])
    expect run_command("a b p --memory 8K --drop 2501").exit_code == 0
    upper = product_of(x, y, 2501)
    expect read_file_bytes("p") == upper
    expect run_command("p three p --memory 4200 --drop 2K").exit_code == 0
    expect read_file_bytes("p") == product_of(upper, [3], 2048)

    expected = """
      product: 951 bytes, passed 3 remainder checks
      pieces:  128 of 8 bytes, modulo 2^256 + 1
      layout:  2 x 2 x 2 x 2 x 2 x 2 x 2 x 1 grid, in 2 scratch files of 5120 bytes
      memory:  176 of 176 bytes, for 1 worker
      moved:   218879 bytes (110391 read, 108488 written)
        operands: 952 read, 0 written
        scratch:  107520 read, 107520 written
        product:  0 read, 952 written
        carries:  16 read, 16 written
        checks:   1903 read, 0 written

      """
    expect run_command("p three q --memory 176 --drop 0") == CommandResult { stdout: expected }
  })
}

test "dropping the product's length or more leaves an empty file" with scenarios {
  with_tool(() => {
    (size, count) = each(("6", 6), ("1G", 1 << 30), ("8000000T", 8_000_000 << 40))
    write_file("a", "abc")
    outcome = run_command("a a old --memory 1M --drop {size}")
    expect outcome.exit_code == 0 and read_file_bytes("old") == []
    expect outcome.stdout.starts_with(
      "product: 0 bytes, passed 3 remainder checks\ndropped: {count} bytes\n"
    )

    expected = """
      product: 0 bytes, passed 3 remainder checks
      pieces:  1 of 8 bytes, modulo 2^256 + 1
      layout:  in memory
      memory:  160 of 160 bytes, for 1 worker
      moved:   14 bytes (6 read, 8 written)
        operands: 3 read, 0 written
        scratch:  0 read, 0 written
        product:  0 read, 8 written
        carries:  0 read, 0 written
        checks:   3 read, 0 written

      """
    expect run_command("old a q --memory 160") == CommandResult { stdout: expected }
  })
}

test "zeros at the bottom of what's kept stay, and those at its top go" with scenarios {
  with_tool(() => {
    write_file("a", [u8(255), 0, 0, 7, 0, 0])
    write_file("b", [u8(1), 0])
    expect run_command("a b p -m 1K --drop 1").exit_code == 0 and read_file_bytes("p") == [0, 0, 7]
  })
}

test "a --drop that can't be read is a wrong command, and no other changes the least limit"
    with scenarios {
  with_tool(() => {
    wrong = run_command("a b p --memory 1M --drop={each("half", "-1", "0.5", "", "9999999999T")}")
    expect wrong.exit_code == 2 and wrong.stdout == "" and wrong.stderr.contains("--drop")
    expect run_command("a b p --memory 0 --drop 700") == run_command("a b p --memory 0")
    expect_nothing_new()
  })
}

test "whatever fails, a run that drops bytes leaves the old product or the new one" with scenarios {
  with_operands(small, () => scenarios.check_all_or_nothing("{small.command} --drop 33"))
}

test "two runs at once that drop different bytes don't mix" with scenarios {
  with_operands(
    small,
    () => scenarios.check_concurrent("{small.command} --drop 33", "{small.command} --drop 5"),
  )
}

test "a stopped job says what it drops if it's given another count, and goes on with its own"
    with scenarios {
  with_work_folder(() => {
    command = "a b p -m 1K {saving}"
    expect run_command("{command} --drop 0.5K --stop-after 5K").exit_code == 4
    expect run_command("{command} {each("", "--drop 511")}")
      == refusal(1, "the work in \"work\" was saved for --drop 512")

    outcome = run_command("{command} --drop 512")
    expect outcome.stdout.starts_with(
      "product: 288 bytes, passed 3 remainder checks\ndropped: 512 bytes\n"
    )
    expect outcome.stdout.contains("resumed") and read_file_bytes("p") == product_of(a, b, 512)
    expect names() == ["a", "b", "old", "p", "work/mine"]
  })
}

test "a job that was moved and a new one in its old folder run at once" with scenarios {
  set_time_limit(120s)
  with_small_job(() => {
    expect run_command("{small.command} {saving} --stop-after 5K").exit_code == 4
    for name in names().filter(name => name.starts_with("work/bigmul-saved.")) {
      write_file(name.replace("work/", "big/"), read_file_bytes(name) else panic("it's listed"))
      scenarios.remove_file(name)
    }

    scenarios.check_concurrent("{small.command} --resume big", "b b old -m 1M {saving}")
  })
}

test "a job whose last sync fails says that it's finished, and doesn't ask to be repeated"
    with scenarios {
  with_small_job(() => {
    command = "a b a -m 900 {saving}"
    before = changes_tried()
    expect run_command("{small.command} {saving}").exit_code == 0
    changes = changes_tried() - before

    scenarios.main_host().edit_disk(disk => { disk.failing_changes = [changes - 1] })
    outcome = run_command(command)
    expect outcome.exit_code == 0 and read_file_bytes("a") == small.product
    expect outcome.stderr.contains("the product is finished")
  })
}

fn changes_tried() -> Int {
  var count = 0
  scenarios.main_host().edit_disk(disk => { count = disk.changes_tried })
  count
}

// Each replaces `a`, from a grid or from memory.
const own_runs: List<Text> = ["a b a -m 900", "a b a -m 900 --drop 33", "a b a -m 1M"]

fn product_for(command: Str) -> List<u8> {
  product_of(small.a, small.b, if command.contains("--drop") { 33 } else { 0 })
}

// Checks how a run ended that replaces `a`, and may have met an error.
fn check_ending(command: Str, outcome: CommandResult) {
  (product, is_saving) = (product_for(command), command.contains(saving))
  if read_file_bytes("a") == product {
    expect outcome.exit_code is 0 | 1
    if outcome.exit_code == 1 or outcome.stdout == "" {
      expect outcome.stderr.contains("the product is finished")
    }
  } else {
    expect read_file_bytes("a") == small.a and outcome.exit_code == 1
    expect outcome.stdout == "" and not outcome.stderr.contains("finished")
  }

  if not is_saving { return }
  if outcome.exit_code != 0 { expect run_command(command).exit_code == 0 }
  expect read_file_bytes("a") == product

  // After a success, the same command is a new job, and isn't taken for the finished one.
  expect not names().has("work/bigmul-saved.progress")
}

test "whatever fails near a run's end, its product is said to be finished, and is made once"
    with scenarios {
  set_time_limit(120s)
  with_small_job(() => {
    command = "{each(own_runs)} {each("", saving)}"
    before = changes_tried()
    expect run_command(command).exit_code == 0
    changes = changes_tried() - before
    write_file("a", small.a)

    // One change fails, or two in a row, or all from there on.
    first = max(changes - each(1..=12), 0)
    failing = [first] + List.filled(each(0, 1, 50), 0)
    scenarios.main_host().edit_disk(disk => { disk.failing_changes = failing })
    outcome = run_command(command)
    scenarios.main_host().edit_disk(disk => { disk.failing_changes = [] })
    check_ending(command, outcome)
  })
}

test "if nobody reads the report, the product is said to be finished, and is made once"
    with scenarios {
  with_small_job(() => {
    command = "{each(own_runs)} {each("", saving)}"
    process = start_command(command)
    process.close_output()
    exit_code = process.wait_for_exit(1m) else panic("it doesn't wait for a reader")
    check_ending(command, CommandResult { exit_code, stderr: process.stderr() })
  })
}

test "a PRODUCT that's one of the saved files is refused" with scenarios {
  with_work_folder(() => {
    name = "work/bigmul-saved.next"
    expect run_command("a b {name} -m 1K {saving}")
      == refusal(1, "the work in \"work\" can't go on, since its {name} is the same file as {name}")
  })
}

const first_factor = repeated("JewM2MsfG7wzAbcg2CPoZwfFv6MIA1UmCkoBYARYRKHmI", 3000)
const second_factor = repeated("e5kD45XnbGWTrERF8umcW0MUlR2zFTyT1LOQSifRlLT0p", 2500)

test "two stopped jobs for one PRODUCT each finish, and the product can then replace an operand"
    with scenarios {
  with_work_folder(() => {
    write_file("a", first_factor)
    write_file("b", second_factor)
    write_file("p", "an earlier product")
    write_file("three", [u8(3)])
    write_file("other/mine", "mine too")
    (first, second) = ("a b p --memory 8K {saving}", "b b p --memory 8K --resume other")
    for command in [first, second] {
      stopped = run_command("{command} --stop-after 1")
      expect stopped.exit_code == 4 and stopped.stdout == "" and stopped.stderr.contains("saved")
    }

    expect_tripled("an earlier product", 400, """
      product: 19 bytes, passed 3 remainder checks
      pieces:  4 of 8 bytes, modulo 2^256 + 1
      layout:  in memory
      memory:  400 of 400 bytes, for 1 worker
      moved:   81 bytes (57 read, 24 written)
        operands: 19 read, 0 written
        scratch:  0 read, 0 written
        product:  0 read, 24 written
        carries:  0 read, 0 written
        checks:   38 read, 0 written

      """)

    expect run_command(first).exit_code == 0
    expect_tripled(product_of(first_factor, second_factor), 26080, """
      product: 5500 bytes, passed 3 remainder checks
      pieces:  64 of 88 bytes, modulo 2^1536 + 1
      layout:  in memory
      memory:  26080 of 26080 bytes, for 1 worker
      moved:   22006 bytes (16502 read, 5504 written)
        operands: 5501 read, 0 written
        scratch:  0 read, 0 written
        product:  0 read, 5504 written
        carries:  0 read, 0 written
        checks:   11001 read, 0 written

      """)

    expect run_command(second).exit_code == 0
    expect run_command("p a p --memory 8K {saving}").exit_code == 0
    expect_tripled(product_of(product_of(second_factor, second_factor), first_factor), 38920, """
      product: 8000 bytes, passed 3 remainder checks
      pieces:  64 of 128 bytes, modulo 2^2304 + 1
      layout:  in memory
      memory:  38920 of 38920 bytes, for 1 worker
      moved:   32010 bytes (24002 read, 8008 written)
        operands: 8001 read, 0 written
        scratch:  0 read, 0 written
        product:  0 read, 8008 written
        carries:  0 read, 0 written
        checks:   16001 read, 0 written

      """)
  })
}

fn expect_tripled(product: [u8], limit: Int, report: Str) {
  expect read_file_bytes("p") == product
  expect run_command("p three q --memory {limit}") == CommandResult { stdout: report }
}

const some_letters = repeated("ox9yimTcfipZGnzPbDFDyFKm51zfFoWbSrHAE56yUhQqg0e", 3000)
const other_letters = repeated("yN1ygQdvpSfF5PH5nLZjMeI8cFSmj83LDUL4CsJw24BikWM", 2500)

test "the report of a square in a compact grid" with scenarios {
  with_tool(() => {
    write_file("a", some_letters)
    expected = """
      product: 6000 bytes, passed 3 remainder checks
      pieces:  64 of 96 bytes, modulo 2^1792 + 1
      layout:  8 x 8 grid, in 1 scratch file of 14848 bytes
      memory:  4160 of 4160 bytes, for 1 worker
      moved:   78848 bytes (42424 read, 36424 written)
        operands: 3000 read, 0 written
        scratch:  29696 read, 29696 written
        product:  0 read, 6000 written
        carries:  728 read, 728 written
        checks:   9000 read, 0 written

      """
    expect run_command("a a p --memory 4160") == CommandResult { stdout: expected }
    expect read_file_bytes("p") == product_of(some_letters, some_letters)
  })
}

test "the report of a square in a packed grid" with scenarios {
  x = repeated("Qzhk7Q2bmXkthaYWyv1kKB5oiAKCAAfLesTgcfQgWHHxjZ7", 49_000)
  with_tool(() => {
    write_file("a", x)
    expected = """
      product: 98000 bytes, passed 3 remainder checks
      pieces:  24 of 4095 bytes, modulo 2^65536 + 1
      layout:  6 x 4 grid, in 1 scratch file of 196608 bytes in all
      memory:  136120 of 194560 bytes, for 1 worker
      moved:   1096848 bytes (597424 read, 499424 written)
        operands: 49000 read, 0 written
        scratch:  393216 read, 393216 written
        product:  0 read, 98000 written
        carries:  8208 read, 8208 written
        checks:   147000 read, 0 written

      """
    expect run_command("a a p -m 190K") == CommandResult { stdout: expected }
    expect read_file_bytes("p") == product_of(x, x)
  })
}

test "the report of stretches whose short operand is named first" with scenarios {
  short = "gISuSw8P1FGNmtjwHsGQeZ52G6SIow"
  with_tool(() => {
    write_file("short", short)
    write_file("long", some_letters)
    expected = """
      product: 3030 bytes, passed 3 remainder checks
      pieces:  16 of 40 bytes, modulo 2^768 + 1
      layout:  5 stretches of up to 608 bytes, each times the short operand
      memory:  3582 of 4608 bytes, for 1 worker
      moved:   12122 bytes (9090 read, 3032 written)
        operands: 3030 read, 0 written
        scratch:  0 read, 0 written
        product:  0 read, 3032 written
        carries:  0 read, 0 written
        checks:   6060 read, 0 written

      """
    expect run_command("short long p --memory 4.5KB") == CommandResult { stdout: expected }
    expect read_file_bytes("p") == product_of(short, some_letters)
  })
}

test "after a damaged record, a job that drops bytes begins, stops and goes on with B for A"
    with scenarios {
  with_work_folder(() => {
    write_file("a", some_letters)
    write_file("b", other_letters)
    write_file("work/bigmul-saved.progress", "not a record")
    command = "a b p --memory 8K {saving}"
    expect run_command("{command} --drop 0.5K")
      == refusal(1, "the work in \"work\" is damaged or partly missing, so it was discarded")
    stopped = run_command("{command} --drop 0.5K --stop-after 1")
    expect stopped.exit_code == 4 and stopped.stdout == "" and stopped.stderr.contains("saved")
    expect run_command(command) == refusal(1, "the work in \"work\" was saved for --drop 512")

    expect run_command("b a p --memory 1M {saving} --drop 512").exit_code == 0
    expect read_file_bytes("p") == product_of(some_letters, other_letters, 512)
    expect names() == ["a", "b", "old", "p", "work/mine"]

    refused = run_command("a b work/bigmul-saved.next --memory 8K {saving}")
    expect refused.exit_code == 1 and refused.stdout == "" and refused.stderr.contains("same file")
  })
}
