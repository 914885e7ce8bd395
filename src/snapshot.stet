// Reads a file as it stood at one moment, without keeping a copy of it (R16).
//
// The file is read twice. The first reading keeps a digest of each block, and the second only hands
// over a block that still has that digest. The moment is the end of the first reading, which lies
// between the two readings of every block.
import io
import siphash

// So the digests take 1/8192 of the file's size.
const block_bytes = 65_536

// A changed block keeps its digest about once in 2^64 times. SHA-256 would make a run half as long
// again. The key is no secret, since whoever can write the file can put any stays in it anyway.
fn digest(block: [u8]) -> u64 { siphash.siphash13([0; 16], 0, block) }

// What's kept of the first reading.
type Summary { size: Size, digests: List<u64> }
  claim @size <= @digests.size * block_bytes

fn Summary.of(file: io.File) -> Summary {
  var reader = file.reader(), digests = List<u64>()
  while reader.fill(block_bytes) > 0 {
    block = reader.buffered().first_items(block_bytes)
    digests.push(digest(block))
    reader.skip(block.size)
  }

  Summary { size: reader.position(), digests }
}

pub type Snapshot { file: io.File, summary: Summary, position: Size = 0 }
  claim @position <= @summary.size

pub fn Snapshot.new(take file: io.File) -> Snapshot {
  var summary = Summary.of(file)

  // A longer export may have been written meanwhile, which the old size would cut short. This is
  // only tried once, since a file that's being added to may never stop growing.
  if file.size() > summary.size { summary = Summary.of(file) }
  Snapshot { file, summary }
}

// Returns the next block, or none at the end. It fails if that block is no longer as it was.
pub fn Snapshot.next(edit self) -> List<u8>? {
  if @position == @summary.size { return none }

  size = min(block_bytes, @summary.size - @position)
  block = @file.read_exact(@position, size) else fail @file.error(:changed)
  if digest(block) != @summary.digests[@position / block_bytes] { fail @file.error(:changed) }
  @position += size
  block
}
