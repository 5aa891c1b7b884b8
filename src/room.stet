// Makes sure of a run's disk space before the work begins.
import file_changes
import file_details
import io
import system

// The sizes of the files that a run writes. Each of its grids has the same ones.
pub data Files { grids: Int, per_grid: List<Int>, product: Int }
  where 1 <= grids <= 2 and product >= 0

// `free` is none if the system can't tell.
data Space { device: Int, free: Int?, block_size: Int }

fn space_for(file: system.OpenFile) -> Space {
  details = file_details.metadata_of(file)
  free = if Disk.free_space(file) is :ok(bytes) { bytes } else { none }
  Space { device: details.device, free, block_size: max(details.block_size, 1) }
}

// A file takes whole blocks.
fn Space.taken_by(self, sizes: [Int]) -> Int { sizes.sum(size => size.round_up(@block_size)) }

spec fn Space.holds(self, bytes: Int) -> Bool {
  if @free is some(free) { bytes <= free } else { true }
}

// What a disk is too small for.
pub type Purpose = scratch | product | both

pub data TooLittleRoom { purpose: Purpose, needed: Int, free: Int }

fn Space.fail_if_short(self, purpose: Purpose, needed: Int) {
  if @free is some(free) and free < needed { fail TooLittleRoom { purpose, needed, free } }
}

// Whether the disks hold this many bytes of scratch files and of product at one time.
spec fn can_hold(disks: (Space, Space), scratch: Int, product: Int) -> Bool {
  disks.0.holds(if disks.0.device == disks.1.device { scratch + product } else { scratch })
    and disks.1.holds(product)
}

// A run has all its grids until their rows are multiplied, and then one grid and the product.
fn compare(disks: (Space, Space), grids: Int, grid: Int, product: Int) {
  proved require 1 <= grids <= 2
  require grid >= 0, product >= 0
  claim succeeds == (can_hold(disks, grids * grid, 0) and can_hold(disks, grid, product))

  if disks.0.device == disks.1.device {
    disks.0.fail_if_short(:both, max(grids * grid, grid + product))
  } else {
    disks.0.fail_if_short(:scratch, grids * grid)
  }

  disks.1.fail_if_short(:product, product)
}

// `draft` is the product's empty file. A run with no scratch files doesn't use their folder.
pub fn make_sure(files: Files, draft: io.File, scratch_folder: Path) {
  claim if files.per_grid.is_empty() { file_changes.create_unnamed never called }
  claim if succeeds and not files.per_grid.is_empty() { compare returned _ }

  // The run never goes on once the system has said that the product alone wouldn't fit.
  claim if succeeds {
    any Disk.free_space(file) returned answer {
      file == draft.handle and if answer is :ok(free) { free >= files.product } else { true }
    }
  }

  home = space_for(draft.handle)
  product = home.taken_by([files.product])
  if files.per_grid.is_empty() { return home.fail_if_short(:product, product) }
  scratch = space_for(file_changes.create_unnamed(scratch_folder).handle)
  compare((scratch, home), files.grids, scratch.taken_by(files.per_grid), product)
}

// Frees an unnamed file's room before it returns. Only dropping a large one would leave that to the
// background, while the product took more.
pub fn give_back(take scratch: io.File) { scratch.resize(0) }

// What's left of a job that saves its progress. Each list has the sizes of the scratch files at one
// moment, before the product takes any room or while it does. `held` is what they take already.
pub data Remaining { early: List<List<Int>>, late: List<List<Int>>, product: Int, held: Int }

// The room that a file has been given, which is less than its size if it has holes.
pub fn held_by(file: io.File) -> Int { 512 * file_details.metadata_of(file).blocks }

// These are all beyond what's held. `late` is below zero if files will be freed before then.
fn compare_remaining(disks: (Space, Space), early: Int, late: Int, product: Int) {
  claim succeeds
    == if disks.0.device == disks.1.device {
      disks.0.holds(early) and disks.0.holds(late + product)
    } else {
      disks.0.holds(early) and disks.0.holds(late) and disks.1.holds(product)
    }

  if disks.0.device == disks.1.device {
    return disks.0.fail_if_short(:both, max(early, late + product))
  }

  disks.0.fail_if_short(:scratch, max(early, late))
  disks.1.fail_if_short(:product, product)
}

pub fn make_sure_of_remaining(remaining: Remaining, draft: io.File, folder: io.Folder) {
  claim if succeeds { compare_remaining returned _ }

  (scratch, home) = (space_for(folder.handle), space_for(draft.handle))
  early = remaining.early.map(sizes => scratch.taken_by(sizes)).max() else 0
  late = remaining.late.map(sizes => scratch.taken_by(sizes)).max() else 0
  product = max(home.taken_by([remaining.product]) - held_by(draft), 0)
  compare_remaining((scratch, home), early - remaining.held, late - remaining.held, product)
}

// Finding the disk space at once makes scattered writes much quicker.
pub fn reserve(file: io.File, size: Int) {
  if size == 0 { return }
  if Disk.reserve(file.handle, 0, size) is :failed(reason) and reason is not :unsupported {
    fail file.error(reason)
  }
}
