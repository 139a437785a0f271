// Which recording each name leads to. A recording keeps the id that it was created with, so
// renaming it takes one small change, which touches none of its rows and disturbs no read.
part of state

const names_per_page = 100

// The id of the recording that has this name. If none has, it's one that none will ever have.
pub fn State.id_of(self, name: Name) -> Id { @renamed.get(name) else @own_id(name) }

// The id that an earlier version's CREATE would have given, in the name's present generation.
fn State.own_id(self, name: Name) -> Id { Id.for_name(name, @generations.get(name) else 0) }

// Which recording a piece is for, if its name had the id `earlier` when its line was read. If the
// name was free then, it's the first that has been created with it since, while that's open.
pub fn State.id_for_piece(self, name: Name, earlier: Id) -> Id {
  if earlier != @own_id(name) { return earlier }
  id = @id_of(name)
  if @recordings.get(id)?.is_finished == false { id } else { earlier }
}

pub fn State.rename(edit self, old_name: Name, new_name: Name) {
  spec moved = (old self).current_id(old_name)

  claim match (old self).progress(moved) {
    none => fails :missing
    some(earlier) if not earlier.is_finished => fails :open
    some(_) if (old self).progress((old self).current_id(new_name)) is not none => fails :exists
    some(_) => succeeds
  }

  claim if fails { identical(self, old self) } else { @current_id(new_name) == moved }
  claim if succeeds
      and (old self).has_right_names()
      and (old self).is_valid(@current_id(old_name)) {
    @is_free(old_name)
  }

  // Nothing changes but these two names, and no recording is lost or doubled.
  claim identical(self, State { ..old self, generations: @generations, renamed: @renamed })
  claim every other: Name {
    other == old_name or other == new_name or @current_id(other) == (old self).current_id(other)
  }

  claim if (old self).has_right_names() { @has_right_names() }

  id = @id_of(old_name)
  if not @recording(id).is_finished { fail Rejection.open }
  if @recordings.has(@id_of(new_name)) { fail Rejection.exists }
  @free_name(old_name)
  @renamed.insert(new_name, id)
}

// Moves the name on to an id that no recording has had.
fn State.free_name(edit self, name: Name) {
  @renamed.remove(name)
  @generations.put(name, (@generations.get(name) else 0) + 1)
}

pub fn State.names_after(self, last: Name?) -> List<Text> {
  new_names = @renamed.all().after(last).limit(names_per_page).keys()

  // The rest are an earlier version's. Any that's been renamed is still in its first name's place,
  // and has to be passed over. Stopping where the page ends keeps every page from passing over the
  // same ones.
  var first_names = List<Text>()
  unnumbered = @recordings.all().before(Id(units.numbering))
  for row in unnumbered.after(last.map(name => Id.just_after(name))) {
    name = Name(row.key().name())
    earlier = first_names.size + new_names.partition_point(new_name => new_name < name)
    if earlier >= names_per_page { break }
    if row.key() == @own_id(name) { first_names.push(name) }
  }

  (first_names + new_names).sorted().first_items(names_per_page)
}
