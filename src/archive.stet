// A .huddle file that's being read from a disk or a pipe.
import error
import io
import system
import tasks
import ./block { Block }
import ./container { BadFile }
import ./decoder { Decoder }
import ./frame { BadFrame }
import ./meeting { Meeting }

pub type Archive { reader: io.Reader, pub readonly decoder: Decoder }

pub fn open(path: Path) -> Archive {
  claim if succeeds { result.decoder.blocks_read == 0 }

  var reader = io.reader(path)
  opened = decoder.open(size => next_bytes(edit reader, size)) catch BadFile(problem) {
    fail refusal(reader, problem.message)
  }

  Archive { reader, decoder: opened }
}

pub fn Archive.meeting(self) -> Meeting { @decoder.meeting }

pub fn Archive.next_block(edit self) -> Block? {
  claim @meeting() == (old self).meeting()
  claim if succeeds { decoder.is_next(result, old @decoder, @decoder) }

  @decoder.next_block(size => next_bytes(edit @reader, size)) catch e {
    match e {
      BadFile(problem) => fail refusal(@reader, problem.message)
      BadFrame(problem) => fail refusal(@reader, "it's damaged: {problem.message}")
      io.Error(failure) => fail failure
    }
  }
}

fn next_bytes(edit reader: io.Reader, size: Size) -> List<u8> {
  if not tasks.yield_now() { fail io.Error { path: reader.name, reason: :canceled } }
  available = min(reader.fill(size), size)
  bytes = copy reader.buffered()[..available]
  reader.skip(available)
  bytes
}

fn refusal(reader: io.Reader, problem: Str) -> error.Error {
  error.other("{reader.name}: {system.unquoted_line(problem)}")
}
