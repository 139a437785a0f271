// Deleting a recording takes one small change, which moves its name on to the next generation.
// Nothing reads its samples after that, and they're cleared away a little at a time.
part of state

// A chunk of very short runs takes hundreds of KB in memory.
const chunks_per_change = 16

// Roughly what a removed block takes besides its samples, until its change is on disk.
const block_overhead = 2_048

// What the client said that it was deleting.
data Deletion { size: Size, checksum: u32 }

pub fn State.delete(edit self, name: Name, size: Size, checksum: u32) {
  id = @id_of(name)
  @recording(id).check_same_bytes(size, checksum)
  @recordings.remove(id)
  @deletions.insert(id, Deletion { size, checksum })
  @generations.put(name, (@generations.get(name) else 0) + 1)
}

pub fn State.next_deletions(self, most: Size) -> List<Id> { @deletions.all().limit(most).keys() }

// Removes some of a deleted recording's samples, and returns whether none are left.
pub fn State.clear_some(edit self, id: Id, limits: Limits = Limits {}) -> Bool {
  if @recordings.has(id) { panic("only a deleted recording is cleared") }

  var count = 0, size = 0
  for row in @blocks.all().under(id) {
    count += 1
    size += block_overhead + row.read(block => block.size_in_memory())
    if size >= limits.cleared { break }
  }

  if count == 0 {
    return @chunks.remove_range(:under(id), chunks_per_change).is_empty()
  }

  _ = @blocks.remove_range(:under(id), count)
  false
}

// Stops counting a deleted recording, once it has been cleared away.
pub fn State.forget(edit self, id: Id) { @deletions.remove(id) }

fn State.has_samples(self, id: Id) -> Bool {
  @batch_end_after(id, 0) is not none or @chunk_after(id, 0) is not none
}

fn State.has_deletion_of(self, id: Id, recording: Recording) -> Bool {
  @deletions.get(id) == Deletion { size: recording.received, checksum: recording.checksum }
}
