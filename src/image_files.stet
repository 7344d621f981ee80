// Images on disk. Every change is saved whole or not at all, and runs take turns.
import io
import ./changes { Change, Outcome }
import ./memories { Memory, MemorySize, Name }
import ./sound_images { SoundImage, checked_decode, checked_encode }

// A save failed, but perhaps not until the new image had taken its place.
pub data MaybeSaved { cause: io.Error }

// io promises that a save that fails for any other reason has done nothing.
fn may_have_saved(error: io.Error) -> Bool { error.reason is :other }

pub fn create(path: Path, size: MemorySize) {
  claim never uses files except [io.exists, io.save_new]

  // The save looks too, but an error there couldn't be told from one that came after the change.
  if io.exists(path) { fail io.error(path, :exists) }

  (bytes, _) = checked_encode(Memory(size))
  io.save_new(path, bytes) catch cause {
    if may_have_saved(cause) { fail MaybeSaved { cause } }
    fail cause
  }
}

pub fn load(path: Path) -> SoundImage {
  claim if succeeds {
    any io.read(from, _) returned bytes {
      from == path and identical(checked_decode(bytes), result)
    }
  }

  checked_decode(io.read(path, max_bytes: memories.max_size))
}

// If the change is refused, the file is left as it was.
pub fn save_change(path: Path, name: Name, wanted: Change) -> Outcome {
  claim never uses files except [io.update]

  var latest: Outcome? = none
  io.update(path, max_bytes: memories.max_size, contents => {
    claim if succeeds {
      contents is some(bytes)
        and changes.outcome_of(bytes, name, wanted) returns saved
        and result == saved.bytes
    }

    outcome = changes.outcome_of(contents else fail io.error(path, :missing), name, wanted)
    to_save = copy outcome.bytes
    latest = outcome
    to_save
  }) catch io.Error(cause) {
    if latest is not none and may_have_saved(cause) { fail MaybeSaved { cause } }
    fail cause
  }

  latest else panic("an update only succeeds once it has something to save")
}
