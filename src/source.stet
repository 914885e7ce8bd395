// Where the stays come from: standard input, as R16 says to read it.
import io
import ./snapshot { Snapshot }

// A file is read as it stood at the start, and anything else as it arrives.
pub type Source = file(Snapshot) | stream(io.Reader)

pub fn Source.open() -> Source {
  claim never uses Stdin except [io.open_stdin, io.stdin, Snapshot.new]
  claim never uses files except [Snapshot.new]
  claim io.open_stdin.calls.size == 1 and io.stdin.calls.size + Snapshot.new.calls.size <= 1

  // A file is never taken for a stream.
  claim before io.stdin() { io.open_stdin returned none }
  claim fails == ((io.open_stdin failed _) or (Snapshot.new failed _))

  if io.open_stdin() is some(file) { :file(Snapshot(file)) } else { :stream(io.stdin()) }
}

// Returns the next chunk, which may end anywhere, or none at the end.
pub fn Source.next(edit self) -> List<u8>? {
  // It makes one read, and passes on just what that gives.
  claim never uses Stdin except [io.Reader.next]
  claim never uses files except [io.Reader.next, Snapshot.next]
  claim io.Reader.next.calls.size + Snapshot.next.calls.size == 1
  claim if succeeds {
    (io.Reader.next returned result) or (Snapshot.next returned result)
  }

  claim fails == ((io.Reader.next failed _) or (Snapshot.next failed _))

  match edit self {
    :file(snapshot) => snapshot.next()
    :stream(reader) => reader.next()
  }
}
