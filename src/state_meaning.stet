// What the tables mean. This is only for claims, and `holds_start_of` is the main one.
part of state

// The claims about reading suppose this, and state.tests checks it. The prover doesn't know which
// rows `after` keeps when a key has three parts.
pub spec fn State.finds_batches(self) -> Bool {
  every State.batch_end_after(_, id, instant) returned found { @is_next_batch(id, instant, found) }
}

spec fn State.is_next_batch(self, id: Id, instant: Instant, found: Instant?) -> Bool {
  is_a_later_batch = if found is some(end) {
    instant < end and any channel: Channel { @blocks.row((id, end, channel)) is not none }
  } else {
    true
  }

  is_a_later_batch and every later: Instant, channel: Channel {
    if instant < later and @blocks.row((id, later, channel)) is not none {
      found is some(end) and end <= later
    }
  }
}

spec fn State.counter(self, key: Text) -> Count { @counters.row(key) else 0 }

// The name is free if there's no recording under this id.
pub spec fn State.current_id(self, name: Name) -> Id {
  @ids.row(name) else Id.from_first_name(name, @counter(name))
}

pub spec fn State.progress(self, id: Id) -> Recording? { @recordings.row(id) }

// No new recording will get this id, and no name leads to it except through `ids`.
spec fn State.is_used_up(self, id: Id) -> Bool {
  if id.prefix() == number_mark { return id.number() < @counter(created_key) }

  // It's an earlier version's, and the name that it was made from has been freed since.
  id.number() < @counter(id.prefix())
}

// The recording has been deleted, for good.
pub spec fn State.is_gone(self, id: Id) -> Bool { @progress(id) is none and @is_used_up(id) }

// Each recording has exactly one name.
spec fn State.has_right_names(self) -> Bool {
  @has_sound_ids()
    and every id: Id {
      @progress(id) is none or any name: Name { @current_id(name) == id }
    }
    and every name: Name, other: Name { name == other or @current_id(name) != @current_id(other) }
}

// Each name in `ids` leads to a recording of its own. That's true while the table is empty, and
// every change keeps it true.
spec fn State.has_sound_ids(self) -> Bool {
  every name: Name {
    if @ids.row(name) is some(id) {
      @progress(id) is not none
        and @is_used_up(id)
        and every other: Name { other == name or @ids.row(other) != some(id) }
    }
  }
}

// A recording only loses its name if it's deleted, or if it's finished and none of it changes.
spec fn State.respects_name(self, name: Name, before: State) -> Bool {
  id = before.current_id(name)
  earlier = before.progress(id) else return true
  @current_id(name) == id or @is_gone(id) or (earlier.is_finished and @has_same_rows(id, before))
}

// The name leads to no recording, and to no samples.
spec fn State.is_free(self, name: Name) -> Bool {
  @progress(@current_id(name)) is none and @has_no_samples(@current_id(name))
}

// The recording is as it should be after its first `received` bytes, if `whole` is all that it will
// ever be sent: the samples in `whole` are just those that are stored, and those still to be
// decoded.
pub spec fn State.holds_start_of(self, id: Id, whole: [u8]) -> Bool {
  recording = @progress(id) else return false
  @is_valid(id)
    and recording.is_partway_through(whole)
    and every channel: Channel, byte: SampleByte {
      meaning.beginning(recording.decoder.width).stream_has(whole, channel, byte)
        == (@has(id, channel, byte)
          or recording.decoder.would_find(whole[recording.received..], channel, byte))
    }
}

pub spec fn State.is_valid(self, id: Id) -> Bool {
  decoder = @progress(id)?.decoder else return @has_no_samples(id)
  decoder.is_valid() and @is_in_order(id, decoder.width, decoder.complete_until())
}

// The recording is still valid, and has the same samples and gaps wherever it was complete.
pub spec fn State.extends(self, id: Id, before: State) -> Bool {
  was_complete_until = before.progress(id)?.decoder.complete_until() else 0
  if before.is_valid(id) {
    @is_valid(id)
      and was_complete_until <= (@progress(id)?.decoder.complete_until() else 0)
      and every channel: Channel, byte: SampleByte {
        if byte.instant < was_complete_until {
          @has(id, channel, byte) == before.has(id, channel, byte)
        }
      }
  }
}

// So the claims about one recording still hold after a change to another.
pub proof fn same_rows_mean_the_same(after: State, id: Id, before: State) {
  about after.has_same_rows(id, before)
  claim if after.has_same_rows(id, before) {
    after.extends(id, before) and every whole: [u8] {
      if before.holds_start_of(id, whole) { after.holds_start_of(id, whole) }
    }
  }
}

spec fn State.has_no_samples(self, id: Id) -> Bool {
  every end: Instant {
    @chunks.row((id, end)) is none
      and every channel: Channel { @blocks.row((id, end, channel)) is none }
  }
}

pub spec fn State.has(self, id: Id, channel: Channel, byte: SampleByte) -> Bool {
  @chunks_have(id, channel, byte) or @blocks_have(id, channel, byte)
}

spec fn State.chunks_have(self, id: Id, channel: Channel, byte: SampleByte) -> Bool {
  any end: Instant {
    @chunks.row((id, end)) is some(chunk) and chunk.has(channel, byte)
  }
}

spec fn State.blocks_have(self, id: Id, channel: Channel, byte: SampleByte) -> Bool {
  any end: Instant {
    @blocks.row((id, end, channel)) is some(block) and block.has(byte)
  }
}

// First come the batches and then the chunks, each within its own period, and none after `until`.
spec fn State.is_in_order(self, id: Id, width: Width, until: Instant) -> Bool {
  @blocks_fit(id, width, until)
    and @chunks_fit(id, width, 0, until)
    and every end: Instant, channel: Channel {
      if @blocks.row((id, end, channel)) is not none { @chunks_fit(id, width, end, until) }
    }
}

spec fn State.chunks_fit(self, id: Id, width: Width, from: Instant, until: Instant) -> Bool {
  every end: Instant {
    if @chunks.row((id, end)) is some(chunk) {
      chunk.is_valid(width)
        and from <= chunk.start()
        and chunk.end == end
        and end <= until
        and every earlier: Instant {
          if earlier < end and @chunks.row((id, earlier)) is not none { earlier <= chunk.start() }
        }
    }
  }
}

spec fn State.blocks_fit(self, id: Id, width: Width, until: Instant) -> Bool {
  every end: Instant, channel: Channel {
    if @blocks.row((id, end, channel)) is some(block) {
      block.fits(width, 0, end) and end <= until and every earlier: Instant, other: Channel {
        if earlier < end and @blocks.row((id, earlier, other)) is not none {
          block.fits(width, earlier, end)
        }
      }
    }
  }
}

// Every name has the id that it had, and only this recording has changed.
pub spec fn State.differs_only_in(self, id: Id, before: State) -> Bool {
  identical(@counters, before.counters)
    and identical(@ids, before.ids)
    and @has_same_others(id, before)
}

// Every other recording has just the rows that it had.
spec fn State.has_same_others(self, id: Id, before: State) -> Bool {
  every other: Id { other == id or @has_same_rows(other, before) }
}

spec fn State.has_same_rows(self, id: Id, before: State) -> Bool {
  identical(@recordings.row(id), before.recordings.row(id))
    and every end: Instant {
      identical(@chunks.row((id, end)), before.chunks.row((id, end)))
    }
    and every end: Instant, channel: Channel {
      identical(@blocks.row((id, end, channel)), before.blocks.row((id, end, channel)))
    }
}
