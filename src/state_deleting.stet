// Deleting a recording takes one small change, which frees its name. Nothing reads its samples
// after that, and they're cleared away a little at a time.
part of state

// A change that has cleared away this many bytes of blocks stops there.
const bytes_per_change = 4 << 20

// A chunk of very short runs takes hundreds of KB in memory.
const chunks_per_change = 16

// Roughly what a removed block takes besides its samples, until its change is on disk.
const block_overhead = 2_048

// What the client said that it was deleting.
data Deletion { size: Size, checksum: u32 }

pub fn State.delete(edit self, name: Name, size: Size, checksum: u32) {
  spec deleted = (old self).current_id(name)

  // It never deletes more than the client has archived, and gives the first reason not to.
  claim match (old self).progress(deleted) {
    none => fails :missing
    some(earlier) if size != earlier.received => fails :offset
    some(earlier) if checksum != earlier.checksum => fails :checksum
    some(_) => succeeds
  }

  claim if fails { identical(self, old self) }
  claim if succeeds and (old self).has_sound_ids() { @is_gone(deleted) }
  claim if succeeds { @deletions.row(deleted) is not none }

  // No other recording changes, or loses its name.
  claim @has_same_others(deleted, old self)
  claim every other: Name {
    other == name or @current_id(other) == (old self).current_id(other)
  }

  claim if succeeds and (old self).has_right_names() and (old self).is_valid(@current_id(name)) {
    @is_free(name)
  }

  id = @id_of(name)
  @recording(id).check_same_bytes(size, checksum)
  @recordings.remove(id)
  @deletions.insert(id, Deletion { size, checksum })
  @free_name(name)
}

pub fn State.next_deletions(self, most: Size, passed_over: Set<Id> = Set()) -> List<Id> {
  ids = @deletions.all().limit(most + passed_over.size).keys()
  ids.filter(id => not passed_over.has(id)).first_items(most)
}

// Removes some of a deleted recording's samples, and returns whether none are left.
pub fn State.clear_some(edit self, id: Id, max_bytes: Size = bytes_per_change) -> Bool {
  // Only a deleted recording loses anything, even if a later one has its name.
  claim @differs_only_in(id, old self) and identical(@recordings, old @recordings)
  claim every other: Id { @extends(other, old self) }
  claim if result { @has_no_samples(id) }

  if @recordings.has(id) { panic("only a deleted recording is cleared") }

  count = @blocks_per_change(id, max_bytes)
  if not @blocks.remove_range(:under(id), count).is_empty() { return false }
  @chunks.remove_range(:under(id), chunks_per_change).is_empty()
}

// Blocks range from one byte to 128 KiB, so this goes by the sizes of those that are next.
fn State.blocks_per_change(self, id: Id, max_bytes: Size) -> Int {
  var count = 1, size = 0
  for row in @blocks.all().under(id) {
    size += block_overhead + row.read(block => block.size_in_memory())
    if size >= max_bytes { break }
    count += 1
  }

  count
}

// Stops counting a deleted recording, once it has been cleared away.
pub fn State.forget(edit self, id: Id) { @deletions.remove(id) }

fn State.has_samples(self, id: Id) -> Bool {
  @batch_end_after(id, 0) is not none or @chunk_after(id, 0) is not none
}

fn State.has_deletion_of(self, id: Id, recording: Recording) -> Bool {
  @deletions.get(id) == Deletion { size: recording.received, checksum: recording.checksum }
}
