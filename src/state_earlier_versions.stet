// The exception to state_naming.stet. Earlier versions didn't number recordings, but made each
// one's id from its name, and those rows haven't moved. Such a recording isn't in `ids` until it's
// renamed.
part of state

// Where such a recording is, if one has this name. Freeing the name leaves that id behind for good.
fn State.earlier_version_id(self, name: Name) -> Id { Id.from_first_name(name, @times_freed(name)) }

// The names of such recordings that belong on the page after `last`, beside `others` from `ids`.
// One that has been renamed is still in its first name's place, and has to be passed over. Stopping
// where the page ends keeps every page from passing over the same ones.
fn State.earlier_version_names(self, last: Name?, others: [Text]) -> List<Text> {
  var names = List<Text>()
  unnumbered = @recordings.all().before(Id(number_mark))
  for row in unnumbered.after(last.map(name => Id.just_after(name))) {
    name = Name(row.key().prefix())
    position = names.size + others.partition_point(other => other < name)
    if position >= names_per_page { break }
    if row.key() == @earlier_version_id(name) { names.push(name) }
  }

  names
}
