// `check_cut_header` passes just the bytes that some good header begins with.
part of stream

spec fn begins_good_header(before: Layout, cut: [u8]) -> Bool {
  opaque

  any ending: Ending { before.has_good_header(cut + ending.bytes) }
}

spec fn is_longest_pause(header: [u8], start: Int) -> Bool {
  header.size == 18
    and header.load_le64(0) == start
    and header.load_le64(8) == (1 << 63) - 1
    and header.load_le16(16) == 0
}

spec fn channel_at(list: [u8], i: Int) -> Int { Int(list.le16(2 * i) else 0) }

spec fn lists(list: [u8], channel: Int) -> Bool {
  any i in 0..list.size / 2 { channel_at(list, i) == channel }
}

spec fn is_valid_so_far(list: [u8]) -> Bool {
  every i in 0..list.size / 2 {
    channel_at(list, i) < 4_096 and every j in 0..i { channel_at(list, i) != channel_at(list, j) }
  }
}

spec fn can_go_on(list: [u8]) -> Bool {
  is_valid_so_far(list)
    and (list.size % 2 == 0 or any channel: Channel {
      channel % 256 == list[list.size - 1] and not lists(list, channel)
    })
}

proof fn ends_header(before: Layout, cut: [u8], ending: Ending) {
  require before.has_good_header(cut + ending.bytes)
  claim begins_good_header(before, cut)
}

proof fn shorter_begins_too(before: Layout, cut: [u8], more: [u8]) {
  require begins_good_header(before, cut + more)
  claim begins_good_header(before, cut)

  prove every ending: Ending {
    if before.has_good_header(cut + more + ending.bytes) { begins_good_header(before, cut) }
  } by {
    prove cut + more + ending.bytes == cut + (more + ending.bytes)
    ends_header(before, cut, Ending { bytes: more + ending.bytes })
  }
}

// ## A cut among the channels

proof fn some_channel_is_left(list: [u8]) {
  require list.size / 2 < 4_096
  claim any channel in 0..4_096 { not lists(list, channel) }

  spec listed = range_list(0, list.size / 2).map(i => channel_at(list, i))
  if every channel in 0..4_096 { lists(list, channel) } {
    pigeonhole(range_list(0, 4_096), channel => channel, listed)
  }
}

proof fn whole_channels_go_on(before: Layout, cut: [u8]) {
  require 18 <= cut.size and cut.size <= 18 + 2 * Int(cut.load_le16(16)) and cut.size % 2 == 0
  require before.allows_header(cut) and is_valid_so_far(cut[18..])
  decreases 9_000 - cut.size
  claim begins_good_header(before, cut)

  if before.next(cut) is some(next) {
    prove every i in 0..next.channels.size { next.channels[i] == channel_at(cut[18..], i) }
  } else {
    some_channel_is_left(cut[18..])
    prove every channel in 0..4_096 {
      if not lists(cut[18..], channel) { begins_good_header(before, cut) }
    } by {
      spec more: List<u8> = [u8(channel % 256), u8(channel / 256)]
      whole_channels_go_on(before, cut + more)
      shorter_begins_too(before, cut, more)
    }
  }
}

proof fn cut_channels_go_on(before: Layout, cut: [u8]) {
  require 18 <= cut.size and before.allows_header(cut) and before.next(cut) is none
  require can_go_on(cut[18..])
  claim begins_good_header(before, cut)

  if cut.size % 2 == 0 {
    whole_channels_go_on(before, cut)
  } else {
    prove every channel: Channel {
      if channel % 256 == cut[cut.size - 1] and not lists(cut[18..], channel) {
        begins_good_header(before, cut)
      }
    } by {
      spec more: List<u8> = [u8(channel / 256)]
      whole_channels_go_on(before, cut + more)  // The high byte makes the last channel whole.
      shorter_begins_too(before, cut, more)
    }
  }
}

proof fn good_channels_can_be_cut(before: Layout, cut: [u8], rest: [u8]) {
  require 18 <= cut.size and before.next(cut) is none and before.has_good_header(cut + rest)
  claim can_go_on(cut[18..])

  spec list = cut[18..]
  if before.next(cut + rest) is some(next) {
    prove list.size / 2 < next.channels.size
    prove every i in 0..list.size / 2 { channel_at(list, i) == next.channels[i] }
    prove is_valid_so_far(list)
    spec channel = Channel(next.channels[list.size / 2])
    prove not lists(list, channel)
    prove if list.size % 2 == 1 { channel % 256 == list[list.size - 1] }
  }
}

proof fn judging_cut_channels(cut: [u8]) {
  require 18 <= cut.size
  claim every before: Layout {
    if before.allows_header(cut) and before.next(cut) is none {
      begins_good_header(before, cut) == can_go_on(cut[18..])
    }
  } by {
    prove if can_go_on(cut[18..]) { begins_good_header(before, cut) } by {
      cut_channels_go_on(before, cut)
    }

    prove every ending: Ending {
      if before.has_good_header(cut + ending.bytes) { can_go_on(cut[18..]) }
    } by {
      good_channels_can_be_cut(before, cut, ending.bytes)
    }
  }
}

// ## A cut in the start, the end or the count

proof fn longest_pause_is_best(before: Layout, header: [u8], padded: [u8], pause: [u8], size: Int) {
  require 0 <= size < 18 and 18 <= header.size and padded.size == 18
  require before.allows_header(header) and is_longest_pause(pause, before.end)
  require every i in 0..18 {
    padded[i] == if i < size { header[i] } else { pause[i] }
  }

  claim before.allows_header(padded)
}

proof fn judging_cut_numbers(cut: [u8], pause: [u8], start: Int) {
  require cut.size < 18 and is_longest_pause(pause, start)

  spec padded = cut + pause[cut.size..]
  claim every before: Layout {
    if before.end == start {
      begins_good_header(before, cut) == before.allows_header(padded)
    }
  } by {
    prove if before.allows_header(padded) { begins_good_header(before, cut) } by {
      whole_channels_go_on(before, padded)
      shorter_begins_too(before, cut, pause[cut.size..])
    }

    prove every ending: Ending {
      if before.has_good_header(cut + ending.bytes) { before.allows_header(padded) }
    } by {
      longest_pause_is_best(before, cut + ending.bytes, padded, pause, cut.size)
    }
  }
}
