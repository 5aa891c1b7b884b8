// bigmul A B PRODUCT --memory SIZE [--drop SIZE]
//   [--scratch FOLDER | --resume FOLDER [--stop-after SIZE]]
import cli
import cores
import io
import settings
import sockets
import system
import ./compact_plan { Layout }
import ./counted { Traffic }
import ./ending { FailedCheck, Report }
import ./identity { OtherJob }
import ./job { Request }
import ./resumable
import ./resume { Resume }
import ./room { TooLittleRoom }
import ./saved_draft
import ./saves
import ./sizes { TooLittleMemory }
import ./stretch_plan { Stretch }
import ./vector_plan { Team }

// Multiplies the integers in the files A and B, and writes the result to PRODUCT.
// Each file is an unsigned binary number, lowest byte first.
data Options {
  a: cli.File,
  b: cli.File,
  product: cli.File,
  memory: Text,        // the most for working buffers, in bytes or as 64K, 512M or 2G
  dropped: Text?,      // leave out this many of the product's lowest bytes, which rounds it down
  scratch: cli.File?,  // where scratch files go (default: PRODUCT's folder)
  resume: cli.File?,   // where the work is saved, so that the same command can go on after a stop
  stop_after: Text?,   // with --resume, stop at the first save after moving this many bytes
}
  where scratch is none or resume is none,
    "--resume keeps the scratch files, so it can't go with --scratch",
    stop_after is none or resume is not none, "--stop-after needs --resume"

Options is cli.Cli {
  a as "A",
  b as "B",
  product as "PRODUCT",
  memory as "-m --memory SIZE",
  dropped as "--drop SIZE",
  scratch as "-s --scratch FOLDER",
  resume as "--resume FOLDER",
  stop_after as "--stop-after SIZE"
}

fn describe_layout(layout: Layout) -> Text {
  passes = layout.column_passes()
  if passes == 0 { return "in memory" }
  var sides = List.filled(passes - 1, 1 << layout.column_levels)
  sides.insert(0, 1 << layout.outer_levels())
  sides.push(1 << layout.row_levels)
  shape = sides.map(side => "{side}").join(" x ")
  files = layout.grids().with_noun("scratch file", "scratch files")
  "{shape} grid, in {files} of {layout.cutting.grid_size()} bytes"
}

fn describe_team(team: Team, files_per_grid: Int) -> Text {
  shape = team.shape
  if shape.storage is :memory { return "in memory" }
  files = (shape.grids() * files_per_grid).with_noun("scratch file", "scratch files")
  "{shape.rows} x {shape.columns} grid, in {files} of {shape.grids() * shape.grid_size()} bytes in all"
}

fn describe_stretches(stretch: Stretch) -> Text {
  count = stretch.count().with_noun("stretch", "stretches")
  "{count} of up to {stretch.size()} bytes, each times the short operand"
}

// What the report says of any layout.
data Outline { pieces: Int, piece_size: Int, ring_bits: Int, layout: Text, workers: Int }

fn outline_of(report: Report) -> Outline {
  match report.method {
    :compact(chosen) => Outline {
      pieces: chosen.layout.cutting.count(),
      piece_size: chosen.layout.cutting.piece_size,
      ring_bits: chosen.layout.cutting.ring_bits(),
      layout: describe_layout(chosen.layout),
      workers: chosen.workers,
    }
    :vector(team) => Outline {
      pieces: team.shape.rows * team.shape.columns,
      piece_size: team.shape.piece_size,
      ring_bits: team.shape.ring.bits(),
      layout: describe_team(team, report.files_per_grid),
      workers: team.workers,
    }
    :stretches(relay) => Outline {
      pieces: relay.stretch.pieces(),
      piece_size: relay.stretch.piece_size(),
      ring_bits: relay.stretch.ring_bits(),
      layout: describe_stretches(relay.stretch),
      workers: relay.workers,
    }
  }
}

fn describe_traffic(traffic: Traffic) -> Text { "{traffic.read} read, {traffic.written} written" }

fn describe(report: Report, request: Request, is_saving: Bool) -> Text {
  (outline, moved) = (outline_of(report), report.moved)
  all = moved.all().plus(report.checks)
  dropped = if request.dropped > 0 { "\ndropped: {request.dropped} bytes" } else { "" }
  saves = if is_saving { "\n  saves:    {describe_traffic(moved.saves)}" } else { "" }
  resumed = if report.earlier is some(bytes) { "\nresumed: after {bytes} bytes" } else { "" }
  """
    product: {report.product_size} bytes, passed 3 remainder checks{dropped}
    pieces:  {outline.pieces} of {outline.piece_size} bytes, modulo 2^{outline.ring_bits} + 1
    layout:  {outline.layout}
    memory:  {report.buffers} of {request.limit} bytes, for {outline.workers.with_noun("worker", "workers")}
    moved:   {all.total()} bytes ({describe_traffic(all)})
      operands: {describe_traffic(moved.operands)}
      scratch:  {describe_traffic(moved.scratch)}
      product:  {describe_traffic(moved.product)}
      carries:  {describe_traffic(moved.seams)}{saves}
      checks:   {describe_traffic(report.checks)}{resumed}
    """
}

fn describe_shortage(shortage: TooLittleRoom, scratch: Path, home: Path) -> LogLine {
  needs: Text = match shortage.purpose {
    :scratch => "the scratch files in \"{scratch}\" need"
    :product => "the product in \"{home}\" needs"
    :both => "the scratch files in \"{scratch}\" and the product in \"{home}\" need"
  }

  "{system.unquoted_line(needs)} {shortage.needed} bytes, and {shortage.free} are free"
}

table describe_other(job: OtherJob) -> LogLine {
  :operands        => "other operands"
  :product         => "another PRODUCT"
  :dropped(saved)  => "--drop {saved}"
  :changed_operand => "an operand whose size or time has since changed"
}

fn multiply(request: Request, product_folder: Path, saving: Resume?) -> u8 {
  claim before io.write_stdout(_) { job.run returned _ or resume.run returned _ }
  claim if result == 0 { job.run returned _ or resume.run returned _ }

  // A job that's over isn't reported as failed. A print that's lost would change the exit code.
  claim if resume.run returned _ { result == 0 }
  claim never uses Console.print except [io.write_stdout]

  folder = system.unquoted_line("\"{request.scratch_folder}\"")
  report = {
    if saving is some(options) { resume.run(request, options) } else { job.run(request) }
  } catch e {
    return match e {
      io.Error(failure) => io.report(1, "bigmul: {failure}")
      TooLittleMemory(needs) => io.report(
        2,
        "bigmul: the memory limit of {request.limit} bytes is too small: these operands need {needs.least}",
      )
      resume.SavedLayoutNeeds(needs) => io.report(
        2,
        "bigmul: the memory limit of {request.limit} bytes is too small: the saved work needs {needs.least}",
      )
      TooLittleRoom(shortage) => io.report(
        1,
        "bigmul: the disk is too full: {describe_shortage(shortage, request.scratch_folder, product_folder)}",
      )
      FailedCheck(_) =>
        io.report(3, "bigmul: the product failed a remainder check, and wasn't kept")
      resumable.Stopped(stop) =>
        io.report(4, "bigmul: the work is saved in {folder}, and is {stop.percent_done}% done")
      resume.NotCleared(left) => io.report(
        1,
        "bigmul: the product is finished, but the same command has yet to clear {folder}: {left.cause}",
      )
      saved_draft.SharedFile(shared) => io.report(
        1,
        "bigmul: the work in {folder} can't go on, since its {shared.saved} is the same file as {shared.named}",
      )
      saves.InUse(_) => io.report(1, "bigmul: another run is using the work in {folder}")
      OtherJob(other) =>
        io.report(1, "bigmul: the work in {folder} was saved for {describe_other(other)}")
      saves.Damaged(_) => io.report(
        1,
        "bigmul: the work in {folder} is damaged or partly missing, so it was discarded",
      )
    }
  }

  var errors = List<io.Error>()
  if report.late_error is some(late) { errors.push(late) }
  text = describe(report, request, saving is not none)
  as_cleanup(() => io.write_stdout("{text}\n")) catch lost { errors.push(lost) }
  for late in errors {
    Log.line("bigmul: the product is finished, but then came an error: {late}")
  }

  if errors.is_empty() or saving is not none { 0 } else { 1 }
}

fn main() -> u8 {
  options = cli.read<Options>("bigmul") catch e { return cli.report(e) }
  limit = settings.SizeBase.binary.parse_size(options.memory) else return cli.report(
    cli.invalid("bigmul", "--memory takes a size, such as 65536, 512M or 2G")
  )

  dropped = settings.SizeBase.binary.parse_size(options.dropped else "0")
    else return cli.report(cli.invalid("bigmul", "--drop takes a size, such as 65536, 512M or 2G"))

  var stop_after: Int? = none
  if options.stop_after is some(size) {
    stop_after = settings.SizeBase.binary.parse_size(size) else return cli.report(
      cli.invalid("bigmul", "--stop-after takes a size, such as 65536, 512M or 2G")
    )
  }

  product_folder: Path = "{options.product.setting().parent_folder()}"
  scratch_folder = if (options.resume else options.scratch) is some(folder) {
    folder.path()
  } else {
    product_folder
  }

  request = Request {
    a: options.a.path(),
    b: options.b.path(),
    product: options.product.path(),
    scratch_folder,
    limit,
    cores: cores.count(),
    dropped,
  }

  (before, after) = options.product.setting().path_text().cut_last('/')
  saving =
    options.resume.map(_ => Resume { home: product_folder, name: after else before, stop_after })

  // A signal cancels the work at its next read, so that the draft, which may be huge, is removed
  // unless the work is saved. A second Ctrl-C ends it at once.
  (exit_code, received) = sockets.until_signal(
    [:int, :term, :hup, :xcpu],
    forever,
    () => multiply(request, product_folder, saving),
  )

  // A job that's finished mustn't look stopped, or it would be given again.
  if saving is not none and exit_code == 0 { return 0 }
  if received is some(signal) { Signals.exit_with_signal(signal) }
  exit_code
}
