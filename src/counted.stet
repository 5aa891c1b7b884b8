// Reads and writes that count the bytes that they move.
import io
import tasks

pub data Traffic { read: Int = 0, written: Int = 0 }

pub fn Traffic.plus(self, other: Traffic) -> Traffic {
  Traffic { read: @read + other.read, written: @written + other.written }
}

pub fn Traffic.total(self) -> Int { @read + @written }

// The same for claims, in which it can't overflow.
pub spec fn Traffic.bytes(self) -> Int { @read + @written }

// Whether the size of the file with this name, and every read of it so far, has agreed with
// `contents`. It's `io.holds` for the reads that are counted here.
pub spec fn holds(name: Str, contents: [u8]) -> Bool {
  (every io.File.size(file) returned size { file.name != name or size == contents.size })
    and (every Traffic.read_from(_, file, at, into) returned _ {
      file.name != name
        or (0 <= at <= contents.size - into.size and into == contents[at..at + into.size])
    })
}

// Fills `into`. Callers know the file's size, so a short read means that someone has cut it.
pub fn Traffic.read_from(edit self, file: io.File, at: Int, edit into: [u8]) {
  claim if succeeds { @read == old @read + into.size and @written == old @written }
  claim if succeeds and not into.is_empty() {
    last Disk.read_at returned :ok(count) and count == into.size
  }

  claim Disk.read_at.calls.size <= 1

  if into.is_empty() { return }
  if not tasks.yield_now() { fail file.error(:canceled) }

  // `File.read_at` would let other tasks run, but to do that it reads whatever isn't cached twice,
  // once into a buffer of its own.
  match Disk.read_at(file.handle, at, edit into) {
    :ok(count) if count == into.size => @read += count
    :ok(_) => fail file.error(:changed)
    :failed(reason) => fail file.error(reason)
  }
}

// A regular file can have more bytes than its size says, as those in /proc do. If it hasn't, this
// moves none, so there's nothing to count.
pub fn fail_if_longer(file: io.File, size: Size) {
  claim if succeeds {
    every Disk.read_at returned answer { answer == :ok(0) }
  }

  var byte = [u8(0); 1]
  match Disk.read_at(file.handle, size, edit byte) {
    :ok(0) => {}
    :ok(_) => fail file.error(:changed)
    :failed(reason) => fail file.error(reason)
  }
}

pub fn Traffic.write_to(edit self, file: io.File, at: Int, bytes: [u8]) {
  claim if succeeds { @written == old @written + bytes.size and @read == old @read }
  claim before io.File.write_at(_, _, written) { written == bytes }
  claim io.File.write_at.calls.size <= 1
  claim if succeeds and not bytes.is_empty() { io.File.write_at returned _ }

  if bytes.is_empty() { return }
  file.write_at(at, bytes)
  @written += bytes.size
}

// What a multiplication moved. `seams` is for the carries between rows, which depend on the data.
// `saves` is for the bookkeeping of a run that saves its progress.
pub data Moved {
  operands: Traffic = Traffic {},
  scratch: Traffic = Traffic {},
  product: Traffic = Traffic {},
  seams: Traffic = Traffic {},
  saves: Traffic = Traffic {},
}

pub fn Moved.plus(self, other: Moved) -> Moved {
  Moved {
    operands: @operands.plus(other.operands),
    scratch: @scratch.plus(other.scratch),
    product: @product.plus(other.product),
    seams: @seams.plus(other.seams),
    saves: @saves.plus(other.saves),
  }
}

pub fn Moved.all(self) -> Traffic {
  @operands.plus(@scratch).plus(@product).plus(@seams).plus(@saves)
}
