// Which recording each name leads to. A recording gets the next number as its id and keeps it, so
// renaming it takes one small change, which touches none of its rows and disturbs no read.
part of state

const names_per_page = 100

// Where `counters` has the number of recordings that have been created. It can't be a name.
const created_key = number_mark

fn State.take_next_id(edit self) -> Id {
  number = @counters.get(created_key) else 0
  @counters.put(created_key, number + 1)
  Id.numbered(number)
}

// The id to look under for the recording that has this name. If the name is free there's nothing
// under it, and never will be, so whatever is asked of that id fails with `missing`.
pub fn State.id_of(self, name: Name) -> Id { @ids.get(name) else @earlier_version_id(name) }

// What a piece's name meant when its line was read. It may mean another recording by the time that
// the bytes are here.
pub type Tie { name: Name, id: Id, times_freed: Count }

pub fn State.tie(self, name: Name) -> Tie {
  Tie { name, id: @id_of(name), times_freed: @times_freed(name) }
}

// A piece stays with the recording that it was tied to. If its name was free, it goes to the first
// recording that has had that name since, so long as that one is still there and open.
pub fn State.id_for_piece(self, tie: Tie) -> Id {
  id = @id_of(tie.name)
  is_first_since = id != tie.id and @times_freed(tie.name) == tie.times_freed
  if is_first_since and @recordings.get(id)?.is_finished == false { id } else { tie.id }
}

pub fn State.rename(edit self, old_name: Name, new_name: Name) {
  spec moved = (old self).current_id(old_name)

  claim match (old self).progress(moved) {
    none => fails :missing
    some(earlier) if not earlier.is_finished => fails :open
    some(_) if (old self).progress((old self).current_id(new_name)) is not none => fails :exists
    some(_) => succeeds
  }

  claim if fails { identical(self, old self) } else { @current_id(new_name) == moved }
  claim if succeeds
      and (old self).has_right_names()
      and (old self).is_valid(@current_id(old_name)) {
    @is_free(old_name)
  }

  // Nothing changes but these two names, and no recording is lost or doubled.
  claim identical(self, State { ..old self, counters: @counters, ids: @ids })
  claim every other: Name {
    other == old_name or other == new_name or @current_id(other) == (old self).current_id(other)
  }

  claim if (old self).has_right_names() { @has_right_names() }

  id = @id_of(old_name)
  if not @recording(id).is_finished { fail Rejection.open }
  if @recordings.has(@id_of(new_name)) { fail Rejection.exists }
  @free_name(old_name)
  @ids.insert(new_name, id)
}

fn State.free_name(edit self, name: Name) {
  @ids.remove(name)
  @counters.put(name, @times_freed(name) + 1)
}

fn State.times_freed(self, name: Name) -> Count { @counters.get(name) else 0 }

pub fn State.names_after(self, last: Name?) -> List<Text> {
  names = @ids.all().after(last).limit(names_per_page).keys()
  (names + @earlier_version_names(last, names)).sorted().first_items(names_per_page)
}
