// Chooses between the two ways of multiplying, and runs the one that was chosen.
//
// The vector method is about ten times as fast. The compact one works in far less memory, and for a
// product of any size.
import ./counted { CountedFile }
import ./passes { Moved }
import ./pieces { Operand }
import ./plan { Plan }
import ./shapes { Sizes, Team }
import ./workers

pub type Method = compact(Plan) | vector(Team)

// The size of all the working buffers together.
pub fn Method.memory(self) -> Int {
  match self {
    :compact(chosen) => chosen.memory()
    :vector(team) => team.memory()
  }
}

// When both methods use scratch files, the compact one could only save some padding. So it's used
// if no shape fits, or if it alone needs no scratch files.
pub fn choose(sizes: Sizes, limit: Int, cores: Int) -> Method {
  tested claim if succeeds { result.memory() <= limit }

  compact = plan.choose(sizes.product(), limit, cores)
  team = shapes.choose(sizes, limit, cores) else return :compact(compact)
  if compact.layout.traffic() == 0 and team.shape.traffic() > 0 {
    :compact(compact)
  } else {
    :vector(team)
  }
}

pub type Workspace = compact(passes.Workspace) | vector(workers.Workspace)

pub fn Workspace.new(method: Method) -> Workspace {
  match method {
    :compact(chosen) => :compact(passes.Workspace(chosen))
    :vector(team) => :vector(workers.Workspace(team))
  }
}

pub fn Workspace.size(self) -> Int {
  match self {
    :compact(buffers) => buffers.size()
    :vector(buffers) => buffers.size()
  }
}

// Writes `long * short` to an empty file.
pub fn Workspace.multiply(
  edit self,
  edit long: Operand,
  edit short: Operand,
  edit product: CountedFile,
  scratch_folder: Path,
) -> Moved {
  match edit self {
    :compact(buffers) => buffers.multiply(edit long, edit short, edit product, scratch_folder)
    :vector(buffers) => buffers.multiply(long, short, product.file, scratch_folder)
  }
}

// Gives up the strips, for the check to read into.
pub fn Workspace.into_strips(take self) -> List<List<u8>> {
  match take self {
    :compact(buffers) => [buffers.strips]
    :vector(buffers) => buffers.into_strips()
  }
}
