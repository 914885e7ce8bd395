// Reads a file as it stood at one moment, without keeping a copy of it (R16).
//
// The file is read through to keep a digest of each block, and that starts again, once, if the file
// grew meanwhile. A last reading then only hands over a block that still has its digest, so there
// are two or three readings in all. The moment is when the digests are finished, which comes after
// every block was digested and before any is handed over.
import io
import siphash
import system

// So the digests take 1/8192 of the file's size.
const block_bytes = 65_536

// A changed block keeps its digest about once in 2^64 times. SHA-256 would make a run half as long
// again. The key is no secret, since whoever can write the file can put any stays in it anyway.
fn digest(block: [u8]) -> u64 { siphash.siphash13([0; 16], 0, block) }

// What's kept of the file as it stood at that moment.
type Summary { size: Size, digests: List<u64> }
  claim @size <= @digests.size * block_bytes

spec fn block_at(contents: [u8], at: Int) -> [u8] {
  contents[at.clamp(0, contents.size)..(at + block_bytes).clamp(0, contents.size)]
}

spec fn are_first_digests(digests: [u64], contents: [u8]) -> Bool {
  every at, each in digests { each == digest(block_at(contents, at * block_bytes)) }
}

spec fn Summary.describes(self, contents: [u8]) -> Bool {
  @size == contents.size and are_first_digests(@digests, contents)
}

fn Summary.of(file: io.File) -> Summary {
  claim every contents: List<u8> {
    if succeeds and io.holds(file.name, contents) { result.describes(contents) }
  }

  var reader = file.reader(), digests = List<u64>()
  while reader.fill(block_bytes) > 0 {
    invariant reader.name == file.name and reader.end == system.no_limit
    invariant reader.position() <= digests.size * block_bytes
    invariant every contents: List<u8> {
      if io.holds(file.name, contents) {
        reader.position() == min(digests.size * block_bytes, contents.size)
          and are_first_digests(digests, contents)
      }
    }

    block = reader.buffered().first_items(block_bytes)
    digests.push(digest(block))
    reader.skip(block.size)
  }

  Summary { size: reader.position(), digests }
}

pub type Snapshot { file: io.File, summary: Summary, position: Size = 0 }
  claim @position <= @summary.size
  claim @position % block_bytes == 0 or @position == @summary.size

pub fn Snapshot.new(take file: io.File) -> Snapshot {
  claim never uses files except [files.read]
  claim fails == ((io.Reader.fill failed _) or (io.File.size failed _))
  claim if succeeds { result.position == 0 and result.file.name == old file.name }
  claim every original: List<u8> {
    if succeeds and io.holds(old file.name, original) { result.summary.describes(original) }
  }

  var summary = Summary.of(file)

  // A longer export may have been written meanwhile, which the old size would cut short. This is
  // only tried once, since a file that's being added to may never stop growing.
  if file.size() > summary.size { summary = Summary.of(file) }
  Snapshot { file, summary }
}

// Returns the next block, or none at the end. It fails if that block is no longer as it was.
pub fn Snapshot.next(edit self) -> List<u8>? {
  claim never uses files except [files.read]
  claim @summary == old @summary and @file.name == old @file.name

  // Whatever the file holds now, the blocks come in order, and only end where the original did.
  claim if succeeds and result is some(block) {
    @position == old @position + block.size
  } else {
    @position == old @position
  }

  claim (succeeds and result is none) == (old @position == @summary.size)

  // Each is the original's block, unless a different one has the same size and digest.
  claim every original: List<u8> {
    if @summary.describes(original) and succeeds and result is some(block) {
      block.size == block_at(original, old @position).size
        and digest(block) == digest(block_at(original, old @position))
    }
  }

  // If the file has been left alone, or only added to, just a read that fails can stop it.
  claim every now: List<u8> {
    if io.holds(@file.name, now) and @summary.describes(now[..min(@summary.size, now.size)]) {
      succeeds or io.File.read_exact failed _
    }
  }

  if @position == @summary.size { return none }

  size = min(block_bytes, @summary.size - @position)
  block = @file.read_exact(@position, size) else fail @file.error(:changed)
  if digest(block) != @summary.digests[@position / block_bytes] { fail @file.error(:changed) }
  @position += size
  block
}
