// Carrying a history from an earlier layout of the parameters to the plugin's own.

part of undohistory

// How to read an earlier layout.
pub data Conversion {
  from: u16,  // that layout's number
  size: Size,  // the size of its parameters, which is the only size that `convert` is given
  convert: fn([u8]) -> List<u8>?,  // returns a block of the next layout, or none to decline
}

// What opening did to a file at an earlier layout.
pub data Upgrade {
  from: u16,      // the file's layout
  left_out: Int,  // how many steps a conversion declined
}

// Lists the conversions that lead from one layout to another. Returns none if they don't.
fn find_route(conversions: [Conversion], from: u16, to: u16) -> List<Conversion>? {
  if from > to { return none }
  var route = List<Conversion>()
  for layout in from..to {
    route.push(try conversions.first_where(each => each.from == layout))
  }

  route
}

// Returns the history at a later layout, whose parameters have this size.
fn History.upgraded(self, route: [Conversion], layout: u16, size: Size) -> History fails BadFile {
  steps = @convert_steps(route, size)
  var settled = List.filled(size, u8(0))
  steps.restore(steps.find(@current) else panic("the current step is kept"), edit settled)
  undone = @undone.filter(id => steps.find(id) is not none)

  History {
    parameters: settled,
    current: @current,
    bookmarks: @bookmarks,
    upgrade: Upgrade { from: @layout, left_out: @tree.steps.size - steps.steps.size },
    layout,
    tree: steps,
    next_id: @next_id,
    undone,
    settled,
    dragged: none,
    journal: Journal.new(@journal.max_size),
    saved: none,
    logged: proof_only([]),
  }
}

// Returns the steps that no conversion declines, each below its nearest ancestor that's left. Any
// byte may depend on any others, so each step is converted whole and gets a new patch.
fn History.convert_steps(self, route: [Conversion], size: Size) -> Tree fails BadFile {
  protected = Set.of(@bookmarks + [@current])
  var steps = Tree.new(size)

  // For each step, this has where it or else its nearest ancestor is in `steps`.
  var nearest = List<Index?>()
  var was = List.filled(@tree.parameter_size, u8(0)), base = List.filled(size, u8(0))
  var base_index: Index? = none
  for index, step in @tree.steps {
    parent: Index? = if step.parent is some(above) { nearest[above] } else { none }
    @tree.restore_after(Index.of(index - 1), index, edit was)
    block = convert(was, route, size, step.id) else {
      if protected.has(step.id) { fail :declined(step.id) }
      nearest.push(parent)
      continue
    }

    if tree.base_of(steps.steps.size, parent) is some(at) {
      steps.restore_after(base_index, at, edit base)
      base_index = at
    }

    change = patch.between(base, block, Span { from: 0, to: size })
    nearest.push(steps.add(step.id, parent, change, block))
  }

  steps
}

// Passes a step's bytes through each conversion in turn. Returns none if one declines them.
fn convert(was: [u8], route: [Conversion], size: Size, id: StepId) -> List<u8>? fails BadFile {
  var block = copy was
  for conversion in route {
    if block.size != conversion.size { fail :wrong_size(id) }
    block = try conversion.convert(block)
  }

  if block.size != size { fail :wrong_size(id) }
  block
}
