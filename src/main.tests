// These tests run the real main on a simulated machine. main_faults.tests has the runs that meet a
// fault, and main_resume.tests those with --resume. They share the helpers that come first here.
import server/scenarios { CommandResult, read_file_bytes, run_command, write_file }
import ./samples { Kind, product_of, sample }

pub const a = sample(:noise, 500, 1)
pub const b = sample(:noise, 300, 2)

// These are just long enough for the vector method, and fill its grid.
pub const long_a = sample(:noise, 70_000, 3)
const long_b = sample(:noise, 28_000, 4)

pub fn repeated(pattern: Str, size: Size) -> List<u8> { copy pattern.repeat(size).bytes[..size] }

const long_text = repeated("$.>Tp8`4hH.tf^/`jz6RtBpJ*jVH@>BL/r4V$R,fL8*'z", 3000)
const short_text = repeated("&2Hh8lP>68DZzJ$bPHJVl2/6tbZ/h$DnH,tlnz6V&Z>,$", 256)
pub const some_letters = repeated("ox9yimTcfipZGnzPbDFDyFKm51zfFoWbSrHAE56yUhQqg0e", 3000)
pub const other_letters = repeated("yN1ygQdvpSfF5PH5nLZjMeI8cFSmj83LDUL4CsJw24BikWM", 2500)

pub fn with_tool(scene: fn()) {
  files = [("a", a[..]), ("b", b[..]), ("old", "an earlier product".bytes)]
  scenarios.run(main, autostart: false, settings: ["STET_CORES=2"], files: files, scene)
}

pub fn names() -> List<Text> {
  var found = List<Text>()
  scenarios.main_host().edit_disk(disk => { found = disk.files.keys().sorted() })
  found
}

pub fn refusal(code: Int, message: Str) -> CommandResult {
  CommandResult { exit_code: code, stderr: "bigmul: {message}\n" }
}

pub fn expect_nothing_new() {
  expect names() == ["a", "b", "old"] and read_file_bytes("old") == "an earlier product".bytes
}

// The limit that the program asks for, when it's given none at all.
fn least_limit() -> Int {
  refused = run_command("a b p --memory 0")
  expect refused.exit_code == 2
  refused.stderr.trim().cut_last(' ').1?.to_int() else panic("the message ends with a number")
}

// A command that replaces the file "old", and its operands. `operations` is more than the number of
// file operations that it makes.
pub data Trial { command: Text, a: List<u8>, b: List<u8>, product: List<u8>, operations: Int }

fn Trial.new(command: Str, x: [u8], y: [u8], operations: Int) -> Trial {
  Trial { command, a: x, b: y, product: product_of(x, y), operations }
}

// These operands are short, so that a run makes few file operations, but still need scratch files.
pub const small = Trial("a b old -m 900", a[..40], b[..30], 90)

// The vector method, with two grids in scratch files.
pub const vector = Trial("a b old -m 190K", long_a, long_b, 180)

// Three stretches, on two workers.
pub const stretches = Trial("a b old -m 7200", long_text[..1500], b[..30], 60)

pub fn write_operands(trial: Trial) {
  write_file("a", trial.a)
  write_file("b", trial.b)
}

pub fn with_operands(trial: Trial, scene: fn()) {
  with_tool(() => {
    write_operands(trial)
    scene()
  })
}

// The report, for each kind of layout.

test "the report" with scenarios {
  with_tool(() => {
    expected = """
      product: 800 bytes, passed 3 remainder checks
      pieces:  16 of 56 bytes, modulo 2^1024 + 1
      layout:  2 x 4 x 2 grid, in 2 scratch files of 2176 bytes
      memory:  800 of 1024 bytes, for 1 worker
      moved:   29440 bytes (15520 read, 13920 written)
        operands: 800 read, 0 written
        scratch:  13056 read, 13056 written
        product:  0 read, 800 written
        carries:  64 read, 64 written
        checks:   1600 read, 0 written

      """
    expect run_command("a b p -m 1K") == CommandResult { stdout: expected }
    expect read_file_bytes("p") == product_of(a, b)
    expect names() == ["a", "b", "old", "p"]
  })
}

test "the report of a square in a compact grid" with scenarios {
  with_tool(() => {
    write_file("a", some_letters)
    expected = """
      product: 6000 bytes, passed 3 remainder checks
      pieces:  64 of 96 bytes, modulo 2^1792 + 1
      layout:  8 x 8 grid, in 1 scratch file of 14848 bytes
      memory:  4160 of 4160 bytes, for 1 worker
      moved:   78848 bytes (42424 read, 36424 written)
        operands: 3000 read, 0 written
        scratch:  29696 read, 29696 written
        product:  0 read, 6000 written
        carries:  728 read, 728 written
        checks:   9000 read, 0 written

      """
    expect run_command("a a p --memory 4160") == CommandResult { stdout: expected }
    expect read_file_bytes("p") == product_of(some_letters, some_letters)
  })
}

test "the vector method's report" with scenarios {
  with_tool(() => {
    write_file("a", long_a)
    write_file("b", long_b)
    expected = """
      product: 98000 bytes, passed 3 remainder checks
      pieces:  24 of 4088 bytes, modulo 2^65536 + 1
      layout:  6 x 4 grid, in 1 scratch file of 198144 bytes in all
      memory:  209704 of 286720 bytes, for 1 worker
      moved:   1200992 bytes (698496 read, 502496 written)
        operands: 98000 read, 0 written
        scratch:  396288 read, 396288 written
        product:  0 read, 98000 written
        carries:  8208 read, 8208 written
        checks:   196000 read, 0 written

      """
    expect run_command("b a p -m 280K") == CommandResult { stdout: expected }
    expect read_file_bytes("p") == product_of(long_a, long_b)
    expect names() == ["a", "b", "old", "p"]
  })
}

test "the report of a square in a packed grid" with scenarios {
  x = repeated("Qzhk7Q2bmXkthaYWyv1kKB5oiAKCAAfLesTgcfQgWHHxjZ7", 49_000)
  with_tool(() => {
    write_file("a", x)
    expected = """
      product: 98000 bytes, passed 3 remainder checks
      pieces:  24 of 4095 bytes, modulo 2^65536 + 1
      layout:  6 x 4 grid, in 1 scratch file of 196608 bytes in all
      memory:  136120 of 194560 bytes, for 1 worker
      moved:   1096848 bytes (597424 read, 499424 written)
        operands: 49000 read, 0 written
        scratch:  393216 read, 393216 written
        product:  0 read, 98000 written
        carries:  8208 read, 8208 written
        checks:   147000 read, 0 written

      """
    expect run_command("a a p -m 190K") == CommandResult { stdout: expected }
    expect read_file_bytes("p") == product_of(x, x)
  })
}

test "the report of a run in stretches" with scenarios {
  with_operands(stretches, () => {
    expected = """
      product: 1530 bytes, passed 3 remainder checks
      pieces:  16 of 40 bytes, modulo 2^768 + 1
      layout:  3 stretches of up to 608 bytes, each times the short operand
      memory:  7102 of 7200 bytes, for 2 workers
      moved:   6126 bytes (4590 read, 1536 written)
        operands: 1530 read, 0 written
        scratch:  0 read, 0 written
        product:  0 read, 1536 written
        carries:  0 read, 0 written
        checks:   3060 read, 0 written

      """
    expect run_command(stretches.command) == CommandResult { stdout: expected }
  })
}

test "the report of stretches whose short operand is named first" with scenarios {
  short = "gISuSw8P1FGNmtjwHsGQeZ52G6SIow"
  with_tool(() => {
    write_file("short", short)
    write_file("long", some_letters)
    expected = """
      product: 3030 bytes, passed 3 remainder checks
      pieces:  16 of 40 bytes, modulo 2^768 + 1
      layout:  5 stretches of up to 608 bytes, each times the short operand
      memory:  3582 of 4608 bytes, for 1 worker
      moved:   12122 bytes (9090 read, 3032 written)
        operands: 3030 read, 0 written
        scratch:  0 read, 0 written
        product:  0 read, 3032 written
        carries:  0 read, 0 written
        checks:   6060 read, 0 written

      """
    expect run_command("short long p --memory 4.5KB") == CommandResult { stdout: expected }
    expect read_file_bytes("p") == product_of(short, some_letters)
  })
}

// Operands of every kind.

type Length = Int where 0 <= it <= 2000

test "any operands multiply, in any memory from the least up" (
  lengths: (Length, Length),
  kinds: (Kind, Kind),
  spare: u16,
  seed: u32,
) with scenarios {
  (x, y) = (sample(kinds.0, lengths.0, seed), sample(kinds.1, lengths.1, Int(seed) + 1))
  with_tool(() => {
    write_file("a", x)
    write_file("b", y)
    expect run_command("a b p --memory {least_limit() + spare / 4}").exit_code == 0
    expect read_file_bytes("p") == product_of(x, y)
  })
}

test "zero is an empty file, and zeros at the top are dropped" with scenarios {
  with_tool(() => {
    write_file("zero", each("", "\u{0}\u{0}"))
    write_file("three", [u8(3), 0, 0])
    expect run_command("a zero p -m 1K").exit_code == 0 and read_file_bytes("p") == []
    expect run_command("zero zero p -m 1K").exit_code == 0 and read_file_bytes("p") == []
    expect run_command("three three p -m 1K").exit_code == 0 and read_file_bytes("p") == [9]
  })
}

test "the product may replace an operand" with scenarios {
  with_tool(() => {
    expect run_command("a a a -m 2K").exit_code == 0
    expect read_file_bytes("a") == product_of(a, a)
  })
}

test "a square in little memory reads its operand once, and has one scratch file" with scenarios {
  with_tool(() => {
    report = run_command("a a p -m 1K").stdout
    expect report.contains("operands: 500 read") and report.contains("in 1 scratch file of")
    expect read_file_bytes("p") == product_of(a, a)
  })
}

test "a short operand needs no scratch folder" with scenarios {
  (x, y, product, limit) = each<(List<u8>, List<u8>, Text, Text)>(
    (long_text, [3], "p", "8K"),
    (short_text, long_text, "p", "8K"),
    (long_text, [], "p", "4K"),
    (repeated("\u{7f}", 3001), repeated("\u{7f}", 255), "a", "8K"),
  )

  with_tool(() => {
    write_file("a", x)
    write_file("b", y)
    outcome = run_command("a b {product} --memory {limit} --scratch missing")
    expect outcome.stderr == "" and outcome.exit_code == 0
    expect read_file_bytes(product) == product_of(x, y)
  })
}

test "two long operands still need the scratch folder" with scenarios {
  with_tool(() => {
    write_file("a", long_text)
    write_file("b", repeated(",>fJDTz/Tb,f/h0h/f,bT/zTDJf>,0Jzfh&T>>T&hfzJ0", 3000))
    expect run_command("a b p --memory 8K --scratch missing")
      == refusal(1, "\"missing\": no such file or folder")
  })
}

// Refusals.

test "mistakes in the command" with scenarios {
  with_tool(() => {
    expect run_command("a x p -m 1K") == refusal(1, "\"x\": no such file or folder")
    expect run_command("a . p -m 1K") == refusal(1, "\".\": it's a folder")
    device = refusal(1, "\"/dev/null\": it's a pipe, a socket or a device that can't be used here")
    expect run_command("a /dev/null p -m 1K") == device
    expect run_command("a b /dev/null -m 1K") == device
    expect run_command("a b old -m 1K --scratch x") == refusal(1, "\"x\": no such file or folder")
    expect run_command("a b x/p -m 1K").exit_code == 1
    expect run_command("a b p").exit_code == 2
    expect run_command("a b p -m lots").stderr.contains("--memory takes a size")
    expect run_command("--help").stdout.contains("usage")
    expect names() == ["a", "b", "old"]
  })
}

test "a limit that's a byte too small is refused, with no change to the disk" with scenarios {
  with_tool(() => {
    least = least_limit()
    expect run_command("a b old -m {least - 1}") == refusal(
      2,
      "the memory limit of {least - 1} bytes is too small: these operands need {least}",
    )
    scenarios.main_host().edit_disk(disk => { expect disk.changes_tried == 0 })
    expect run_command("a b old -m {least}").exit_code == 0
  })
}

test "under a lower limit there's still a grid, or a refusal that comes first" with scenarios {
  with_tool(() => {
    write_file("a", repeated(".Bp^f.jf'RBLpTRjB4@fLLf@4BjRTpLBR'fj.f^pB.4T4", 600))
    write_file("b", repeated("2J*,P<Jzr2nr>,<nh*hn<,>rn2rzJ<P,*J2<h/rPPr/h<", 500))
    refused = run_command("a b p --memory 1 --scratch missing")
    expect refused.exit_code == 2 and refused.stdout == "" and refused.stderr.contains("need")
    expected = """
      product: 1100 bytes, passed 3 remainder checks
      pieces:  32 of 40 bytes, modulo 2^768 + 1
      layout:  8 x 4 grid, in 2 scratch files of 3328 bytes
      memory:  1408 of 1408 bytes, for 1 worker
      moved:   24948 bytes (13572 read, 11376 written)
        operands: 1100 read, 0 written
        scratch:  9984 read, 9984 written
        product:  0 read, 1104 written
        carries:  288 read, 288 written
        checks:   2200 read, 0 written

      """
    expect run_command("a b p --memory 1408") == CommandResult { stdout: expected }
  })
}

pub fn set_free_bytes(bytes: Int) {
  scenarios.main_host().edit_disk(disk => { disk.free_bytes = bytes })
}

test "a disk that's too small is refused with the bytes needed, but after a small limit"
    with scenarios {
  with_tool(() => {
    free = each(0, 1000, 3000, 4300, 8191)
    set_free_bytes(free)
    expect run_command("a b old -m 1K") == refusal(
      1,
      "the disk is too full: the scratch files in \".\" and the product in \".\" need 8192 bytes, and {free} are free",
    )
    expect run_command("a b old -m 1").exit_code == 2
    expect_nothing_new()

    set_free_bytes(8192)
    expect run_command("a b old -m 1K").exit_code == 0
  })
}

test "of two disks, the folder on the one that's too small is named" with scenarios {
  with_tool(() => {
    set_free_bytes(5000)
    expect run_command("a b old -m 1K --scratch /tmp") == refusal(
      1,
      "the disk is too full: the scratch files in \"/tmp\" need 8192 bytes, and 5000 are free",
    )

    set_free_bytes(4000)
    expect run_command("a b /tmp/p -m 1M --scratch missing") == refusal(
      1,
      "the disk is too full: the product in \"/tmp\" needs 4096 bytes, and 4000 are free",
    )
    expect_nothing_new()
  })
}

// With --drop.

test "the report gives the size of the file, and then what was dropped" with scenarios {
  with_tool(() => {
    write_file("a", "/Qm*")
    write_file("b", "c>'")
    write_file("m", "'vb'")
    outcome = run_command("a b p --memory 1M --drop 5")
    expect outcome.exit_code == 0 and read_file_bytes("p") == product_of("/Qm*", "c>'", 5)
    expect outcome.stdout.starts_with(
      "product: 2 bytes, passed 3 remainder checks\ndropped: 5 bytes\npieces: "
    )

    expected = """
      product: 5 bytes, passed 3 remainder checks
      pieces:  2 of 8 bytes, modulo 2^256 + 1
      layout:  in memory
      memory:  240 of 240 bytes, for 1 worker
      moved:   25 bytes (17 read, 8 written)
        operands: 6 read, 0 written
        scratch:  0 read, 0 written
        product:  0 read, 8 written
        carries:  0 read, 0 written
        checks:   11 read, 0 written

      """
    expect run_command("p m q --memory 240") == CommandResult { stdout: expected }
  })
}

test "bytes are dropped from a grid, and from stretches in place, and --drop 0 is no option"
    with scenarios {
  x = concat([repeated(".ZX+A.iY*k2?ssm*lmU)?(j4HX5h2lJjz:0mlt;R/i~+k", 2997), "m2b"])
  y = concat([repeated("Ul6XFrp1S/]GPHPUfjoTuL#bS[I:gI5ZlSm@.MLpBL=Y$", 2497), "t=#"])
  with_tool(() => {
    write_file("a", x)
    write_file("b", y)
    write_file("three", [u8(3)])
    expect run_command("a b p --memory 8K --drop 2501").exit_code == 0
    upper = product_of(x, y, 2501)
    expect read_file_bytes("p") == upper
    expect run_command("p three p --memory 4200 --drop 2K").exit_code == 0
    expect read_file_bytes("p") == product_of(upper, [3], 2048)

    expected = """
      product: 951 bytes, passed 3 remainder checks
      pieces:  128 of 8 bytes, modulo 2^256 + 1
      layout:  2 x 2 x 2 x 2 x 2 x 2 x 2 x 1 grid, in 2 scratch files of 5120 bytes
      memory:  176 of 176 bytes, for 1 worker
      moved:   218879 bytes (110391 read, 108488 written)
        operands: 952 read, 0 written
        scratch:  107520 read, 107520 written
        product:  0 read, 952 written
        carries:  16 read, 16 written
        checks:   1903 read, 0 written

      """
    expect run_command("p three q --memory 176 --drop 0") == CommandResult { stdout: expected }
  })
}

test "dropping the product's length or more leaves an empty file" with scenarios {
  with_tool(() => {
    (size, count) = each(("6", 6), ("1G", 1 << 30), ("8000000T", 8_000_000 << 40))
    write_file("a", "abc")
    outcome = run_command("a a old --memory 1M --drop {size}")
    expect outcome.exit_code == 0 and read_file_bytes("old") == []
    expect outcome.stdout.starts_with(
      "product: 0 bytes, passed 3 remainder checks\ndropped: {count} bytes\n"
    )

    expected = """
      product: 0 bytes, passed 3 remainder checks
      pieces:  1 of 8 bytes, modulo 2^256 + 1
      layout:  in memory
      memory:  160 of 160 bytes, for 1 worker
      moved:   14 bytes (6 read, 8 written)
        operands: 3 read, 0 written
        scratch:  0 read, 0 written
        product:  0 read, 8 written
        carries:  0 read, 0 written
        checks:   3 read, 0 written

      """
    expect run_command("old a q --memory 160") == CommandResult { stdout: expected }
  })
}

test "zeros at the bottom of what's kept stay, and those at its top go" with scenarios {
  with_tool(() => {
    write_file("a", [u8(255), 0, 0, 7, 0, 0])
    write_file("b", [u8(1), 0])
    expect run_command("a b p -m 1K --drop 1").exit_code == 0 and read_file_bytes("p") == [0, 0, 7]
  })
}

test "a --drop that can't be read is a wrong command, and no other changes the least limit"
    with scenarios {
  with_tool(() => {
    wrong = run_command("a b p --memory 1M --drop={each("half", "-1", "0.5", "", "9999999999T")}")
    expect wrong.exit_code == 2 and wrong.stdout == "" and wrong.stderr.contains("--drop")
    expect run_command("a b p --memory 0 --drop 700") == run_command("a b p --memory 0")
    expect_nothing_new()
  })
}
