// Runs of the real main, without --resume, that are stopped or disturbed.
import sim
import unix
import server/scenarios { read_file_bytes, run_command, start_command, write_file }
import ./main {
  Trial, a, expect_nothing_new, long_a, names, refusal, set_free_bytes, small, stretches, vector,
  with_operands, with_tool,
}
import ./samples { product_of }

// A kill, a power loss or a failing disk.

test "a kill, a power loss or a failing disk leaves the old product or the new one" with scenarios {
  with_operands(small, () => scenarios.check_all_or_nothing(small.command))
}

test "the vector method leaves the old product or the new one, whatever fails" with scenarios {
  set_time_limit(300s)
  with_operands(vector, () => {
    expect run_command("a b p -m 190K").stdout.contains("6 x 4 grid, in 2 scratch files")
    scenarios.check_all_or_nothing(vector.command)
  })
}

test "stretches leave the old product or the new one, whatever fails" with scenarios {
  with_operands(stretches, () => scenarios.check_all_or_nothing(stretches.command))
}

test "whatever fails, a run that drops bytes leaves the old product or the new one" with scenarios {
  with_operands(small, () => scenarios.check_all_or_nothing("{small.command} --drop 33"))
}

// Two runs at once.

test "two runs at once, with one scratch folder and one product, don't mix" with scenarios {
  with_operands(small, () => scenarios.check_concurrent(small.command, "b b old -m 700"))
}

test "two runs of the vector method at once don't mix" with scenarios {
  with_operands(vector, () => {
    write_file("c", long_a[..49_000])  // Its square fills the grid.
    expect run_command("c c p -m 190K").stdout.contains("6 x 4 grid, in 1 scratch file")
    scenarios.check_concurrent(vector.command, "c c old -m 190K")
  })
}

test "two runs in stretches at once don't mix" with scenarios {
  with_operands(stretches, () => {
    write_file("c", [u8(3)])
    scenarios.check_concurrent(stretches.command, "c a old -m 4200")
  })
}

test "two runs at once that drop different bytes don't mix" with scenarios {
  with_operands(
    small,
    () => scenarios.check_concurrent("{small.command} --drop 33", "{small.command} --drop 5"),
  )
}

// A disk that fills up.

// By either method, a run's first 22 file operations open its files and ask about the room. If the
// disk filled up before the last of those, the run would be refused, with another message.
const operations_before_work = 24

// Something else takes all but `free_bytes`, just after the run has made sure of its room.
fn check_disk_that_fills_up(command: Str, free_bytes: Int) {
  (outcome, _) = sim.pause_at_file_operation(
    operations_before_work,
    1m,
    () => run_command(command),
    _ => set_free_bytes(free_bytes),
  )

  expect outcome.exit_code == 1 and outcome.stdout == ""
  expect outcome.stderr.contains("the disk is full")
  expect_nothing_new()
}

test "a disk that fills up is reported, and nothing is left on it" with scenarios {
  with_tool(() => check_disk_that_fills_up("a b old -m 1K", each(0, 1000, 3000, 4300)))
}

test "the vector method reports a disk that fills up, and leaves nothing on it" with scenarios {
  with_operands(vector, () => check_disk_that_fills_up(vector.command, each(0, 100_000, 390_000)))
}

// Signals.

test "Ctrl-C at any point leaves no draft, and the old product or the new one" with scenarios {
  set_time_limit(120s)
  trial = each(small, vector, stretches)
  with_operands(trial, () => {
    operation = each(1..=trial.operations)
    process = start_command(trial.command)
    (exit_code, sent) = sim.pause_at_file_operation(
      operation,
      1m,
      () => process.wait_for_exit(1m),
      _ => process.signal(:int),
    )
    if operation == trial.operations { expect sent is none }

    expect exit_code == if sent is none { 0 } else { 130 }
    expect names() == ["a", "b", "old"]
    expect read_file_bytes("old") == trial.product
      or (read_file_bytes("old") == "an earlier product".bytes and process.stdout() == "")
  })
}

test "a run that the system asks to stop leaves no draft" with scenarios {
  with_operands(small, () => {
    signal = each<unix.SignalKind>(:term, :hup, :xcpu)
    process = start_command(small.command)
    (exit_code, sent) = sim.pause_at_file_operation(
      small.operations / 3,
      1m,
      () => process.wait_for_exit(1m),
      _ => process.signal(signal),
    )

    expect sent is not none and exit_code == signal.exit_code()
    expect names() == ["a", "b", "old"] and read_file_bytes("old") == "an earlier product".bytes
  })
}

// An operand that changes.

test "an operand that changes at any point is never mixed into a product" with scenarios {
  set_time_limit(120s)
  (trial, name, changed) = each<(Trial, Text, List<u8>)>(
    (small, "a", a[100..120]),
    (small, "a", a[100..140]),
    (small, "a", a[100..160]),
    (vector, "b", long_a[..28_000]),
    (stretches, "a", long_a[..1500]),
  )

  with_operands(trial, () => {
    operation = each(1..=trial.operations)
    (outcome, change) = sim.pause_at_file_operation(
      operation,
      1m,
      () => run_command(trial.command),
      _ => write_file(name, changed),
    )
    if operation == trial.operations { expect change is none }

    product = read_file_bytes("old")
    if outcome.exit_code == 0 {
      expect product == trial.product
        or product == product_of(changed, if name == "a" { trial.b } else { trial.a })
    } else {
      expect outcome == refusal(1, "\"{name}\": it has changed since it was read")
      expect product == "an earlier product".bytes
    }
  })
}
