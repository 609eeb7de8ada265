// A plain model of a history's steps, which keeps a whole copy of each. It shares no code with the
// package, so that one slip can't change both.

import undohistory { BadFile, Conversion, History, StepId }

pub data ModelStep { parent: StepId?, bytes: List<u8> }

pub data Model {
  steps: Map<StepId, ModelStep>,
  sound: List<u8>,
  current: StepId = 1,
  next_id: StepId = 2,
  undone: List<StepId> = [],
  bookmarks: Set<StepId> = Set(),
  other_side: StepId? = none,
  layout: u16 = 0,
  snapshots: Set<StepId> = Set(),  // the steps that the history had stored whole as a save began
  forks: Set<StepId> = Set(),      // those that one save protects
}

pub fn Model.new(sound: [u8]) -> Model {
  Model { steps: Map.of_pairs([(StepId(1), ModelStep { parent: none, bytes: sound })]), sound }
}

pub fn Model.let_go(edit self) {
  if @sound == @steps[@current].bytes { return }
  @steps[@next_id] = ModelStep { parent: @current, bytes: @sound }
  @current = @next_id
  @next_id += 1
  @undone.clear()
}

pub fn Model.go_to(edit self, id: StepId) {
  @current = id
  @sound = @steps[id].bytes
}

pub fn Model.jump(edit self, id: StepId) {
  @let_go()
  left = @current
  @undone.clear()
  @go_to(id)
  if left != id { @other_side = left }
}

// The file doesn't record the other side.
pub fn Model.reopened(self) -> Model {
  var model = @one_sided()
  model.let_go()
  model
}

pub fn Model.newest_child(self, id: StepId) -> StepId? {
  @steps.keys().filter(child => @steps[child].parent == id).max()
}

pub fn Model.protected(self) -> Set<StepId> {
  @bookmarks.union(Set.of([@current, @other_side else @current])).union(@forks)
}

// Lists a step, its parent, and so on.
pub fn Model.lineage(self, id: StepId) -> List<StepId> {
  var ids: List<StepId> = [id]
  while @steps[ids[ids.size - 1]].parent is some(parent) { ids.push(parent) }
  ids
}

pub fn Model.one_sided(self) -> Model { Model { ..self, other_side: none } }

fn Model.abandoned(self) -> Set<StepId> {
  var tip = @undone.first() else @current
  while @newest_child(tip) is some(child) { tip = child }

  var abandoned = Set.of(@steps.keys())
  for start in @protected().keys() + [tip] {
    for id in @lineage(start) { _ = abandoned.swap_remove(id) }
  }

  abandoned
}

// The last id in the branch that starts at this step.
fn Model.newest_descendant(self, id: StepId) -> StepId {
  var branch = Set.of([id]), newest = id
  for other, step in @steps {
    if step.parent is some(parent) and branch.has(parent) {
      branch.add(other)
      newest = other
    }
  }

  newest
}

// Lists the unprotected steps in the order that README.md and NOTES.md say they go.
pub fn Model.drop_order(self) -> List<StepId> {
  abandoned = @abandoned()
  protected = @protected()
  keyed = abandoned.keys().map(id => (Int(@newest_descendant(id)), -Int(id)))
  keyed.sorted().map(key => StepId(-key.1))
    + @steps.keys().filter(id => not abandoned.has(id) and not protected.has(id))
}

pub fn Model.without(self, dropped: [StepId]) -> Model {
  ids = @steps.keys().filter(id => not dropped.has(id))
  kept = Set.of(ids)
  steps = Map.of(ids, id => {
    var parent = @steps[id].parent
    while parent is some(above) and not kept.has(above) { parent = @steps[above].parent }
    (id, ModelStep { parent, bytes: @steps[id].bytes })
  })

  other_side: StepId? = if @other_side is some(id) and kept.has(id) { id } else { none }
  Model { ..self, steps, other_side, undone: @undone.filter(id => kept.has(id)) }
}

// Returns the model as it opens at the next layout, whose parameters have this size.
pub fn Model.upgraded(self, conversion: Conversion, size: Size) -> Model fails BadFile {
  var model = @reopened(), declined = List<StepId>()
  protected = model.protected()
  for id in model.steps.keys() {
    match conversion.convert(model.steps[id].bytes) {
      some(bytes) if bytes.size == size => model.steps[id].bytes = bytes
      some(_) => fail :wrong_size(id)
      none if protected.has(id) => fail :declined(id)
      none => declined.push(id)
    }
  }

  model.layout += 1
  model.go_to(model.current)
  model.without(declined)
}

pub fn Model.matches(self, history: History) -> Bool {
  history.current == @current
    and history.parameters == @sound
    and history.bookmarks == @bookmarks.keys().sorted()
    and history.other_side == @other_side
    and history.steps() == @steps.keys()
    and @steps.all((id, step) => {
      history.parent(id) == step.parent and history.parameters_at(id) == step.bytes
    })
}
