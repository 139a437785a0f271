// Looks for damage before a deleted recording is cleared away.
//
// Once the store has to rewrite a file that's damaged, it gives no more space back at all. So a
// recording whose blocks are near any damage is passed over, until a restart may have mended that.
// The store checks all that it reads, so to look for damage is just to read the blocks.
import server/store
import ./blocks { Block }
import ./state { State }
import ./storage
import ./units { Channel, Id, Instant }

// The store keeps about 32 MiB of rows in each file, and rewrites whole files to give space back.
// So it may have to read this many bytes of blocks on either side of those that were removed.
const reach = 64 << 20

// Roughly what a block takes on disk besides its samples.
const key_size = 32

type BlockKey = (Id, Instant, Channel)

// What's known of the deleted recordings: those with no damage within reach, and those with some.
pub type Survey { sound: List<Id> = [], pub readonly passed_over: Set<Id> = Set() }

pub fn Survey.new() -> Survey { Survey {} }

// Fails if there's damage in the recording's blocks or within reach of them. Many small recordings
// may lie together, so one look also does for those of `waiting` that it goes past.
pub fn Survey.check(edit self, id: Id, waiting: [Id]) {
  if not @sound.has(id) { @sound = find_sound(id, waiting) }
}

pub fn Survey.pass_over(edit self, id: Id) { @passed_over.add(id) }

// Reads from within reach before the recording's blocks to within reach after them. Returns `id`,
// and any others of `waiting` that this shows to be sound.
fn find_sound(id: Id, waiting: [Id]) -> List<Id> {
  var key = storage.read(state => first_block(state, id)) else return [id]
  _ = storage.read(state => read_before(state, key))
  while key.0 == id {
    key = storage.read(state => read_after(state, key)) else return waiting  // It's the last block.
  }

  // One more reach covers every recording that ends before this key.
  _ = storage.read(state => read_after(state, key))
  waiting.filter(other => other < key.0)
}

fn first_block(state: State, id: Id) -> BlockKey? {
  state.blocks.all().under(id).limit(1).keys().first()
}

// These two read the blocks within reach, whoever's they are, and return the furthest one's key.
pub fn read_before(state: State, key: BlockKey) -> BlockKey? {
  read_within_reach(state.blocks.all().before(key).reversed())
}

pub fn read_after(state: State, key: BlockKey) -> BlockKey? {
  read_within_reach(state.blocks.all().after(key))
}

fn read_within_reach(take rows: store.Iter<BlockKey, Block, store.OnDisk>) -> BlockKey? {
  var last: BlockKey? = none, size = 0
  for row in take rows {
    size += key_size + row.read(block => block.size_in_memory())
    last = row.key()
    if size >= reach { break }
  }

  last
}
