// Carrying a history from an earlier layout of the parameters to the plugin's own.

part of undohistory

// How to read an earlier layout.
pub data Conversion {
  from: u16,  // that layout's number
  size: Size,  // the size of its parameters, which is the only size that `convert` is given
  convert: fn([u8]) -> List<u8>?,  // returns a block of the next layout, or none to decline
}

// What opening did to a file at an earlier layout.
pub data Upgrade { from: u16 }

// Lists the conversions that lead from one layout to another. Returns none if they don't.
fn find_route(conversions: [Conversion], from: u16, to: u16) -> List<Conversion>? {
  if from > to { return none }
  var route = List<Conversion>()
  for layout in from..to {
    route.push(try conversions.first_where(each => each.from == layout))
  }

  route
}

// Returns the history at a later layout, whose parameters have this size.
fn History.upgraded(self, route: [Conversion], layout: u16, size: Size) -> History fails BadFile {
  steps = convert_steps(@tree, route, size)
  var settled = List.filled(size, u8(0))
  steps.restore(steps.find(@current) else panic("the current step is kept"), edit settled)

  History {
    parameters: settled,
    current: @current,
    bookmarks: @bookmarks,
    upgrade: Upgrade { from: @layout },
    layout,
    tree: steps,
    next_id: @next_id,
    undone: @undone,
    settled,
    dragged: none,
    journal: Journal.new(@journal.max_size),
    saved: none,
    logged: proof_only([]),
  }
}

// A conversion may work out any byte from any others, so each step is converted whole, and gets a
// new patch.
fn convert_steps(source: Tree, route: [Conversion], size: Size) -> Tree fails BadFile {
  var steps = Tree.new(size)
  var was = List.filled(source.parameter_size, u8(0)), base = List.filled(size, u8(0))
  for index, step in source.steps {
    source.restore(index, edit was)
    block = convert(was, route, size, step.id) else fail BadFile.declined(step.id)
    if tree.base_of(index, step.parent) is some(at) { steps.restore(at, edit base) }
    change = patch.between(base, block, Span { from: 0, to: size })
    _ = steps.add(step.id, step.parent, change, block)
  }

  steps
}

// Passes a step's bytes through each conversion in turn. Returns none if one declines them.
fn convert(was: [u8], route: [Conversion], size: Size, id: StepId) -> List<u8>? fails BadFile {
  var block = copy was
  for conversion in route {
    if block.size != conversion.size { fail :wrong_size(id) }
    block = try conversion.convert(block)
  }

  if block.size != size { fail :wrong_size(id) }
  block
}
