// Deleting a recording takes one small change, which moves its name on to the next generation.
// Nothing reads its samples after that.
part of state

// What the client said that it was deleting.
data Deletion { size: Size, checksum: u32 }

pub fn State.delete(edit self, name: Name, size: Size, checksum: u32) {
  id = @id_of(name)
  @recording(id).check_same_bytes(size, checksum)
  @recordings.remove(id)
  @deletions.insert(id, Deletion { size, checksum })
  @generations.put(name, (@generations.get(name) else 0) + 1)
}

fn State.has_deletion_of(self, id: Id, recording: Recording) -> Bool {
  @deletions.get(id) == Deletion { size: recording.received, checksum: recording.checksum }
}
