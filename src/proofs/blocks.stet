part of blocks

proof fn copy_is_column(run: Run, position: Size, stretch: Stretch, byte: SampleByte) {
  spec frame = byte.instant - run.header.start
  spec target = frame * run.width + byte.index
  spec source = (frame * run.header.channels.size + position) * run.width + byte.index
  spec is_within = byte.is_within(run.header.start, run.header.end, run.width)

  require stretch.start == run.header.start and stretch.end == run.header.end
  require stretch.width == run.width and position < run.header.channels.size
  require if is_within {
    0 <= target < stretch.samples.size
      and 0 <= source < run.frames.size
      and stretch.samples[target] == run.frames[source]
  }

  claim stretch.has(byte) == run.column_has(position, byte)
}
