// Finds the reasons why a `meant` mark mustn't accept an input that it names.
part of walk

fn Walk.is_meant(self, input: Input) -> Bool {
  @marks.has_meant and @findings.inputs.get(input) is some(altered) and @marks.means(altered)
}

fn Walk.object_to(edit self, input: Input) {
  if @is_meant(input) { @findings.objections.add((input, :shared)) }
}

// Does so for what a call alters, as far as this function can see.
fn Walk.note_objections(edit self, input: Input, given: [Passed], impacts: [Impact]) {
  landed = impacts.flat_map(impact => impact.landed)
  sharing = @sharing()
  if impacts.any(impact => impact.is_shared)
      or landed.any(each => each.certainty == :untraced or sharing.overlaps(each.place)) {
    @object_to(input)
  }

  // Where a builtin's items are all one object, there's no telling how often it has that.
  for items in given.filter(each => each.is_item) {
    shared = @holdings(items.value, repeats: items.value.only_place() is not none).shared
    if landed.any(each => shared.overlaps(each.place)) { @object_to(input) }
  }
}

// Takes in a rehearsal's objections, under the inputs that its reports go by.
fn Walk.take_objections(edit self, rehearsal: Rehearsal, reported_as: fn(Input) -> Input) {
  for (input, objection) in rehearsal.findings.objections {
    @findings.objections.add((reported_as(input), objection))
  }
}
