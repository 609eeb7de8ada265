// Carrying a history from an earlier layout of the parameters to the plugin's own.

part of undohistory

// How to read an earlier layout.
pub data Conversion {
  from: u16,  // that layout's number
  size: Size,  // the size of its parameters, which is the only size that `convert` is given
  convert: fn([u8]) -> List<u8>?,  // returns a block of the next layout, or none to decline
}

// What opening did to a file at an earlier layout.
pub data Upgrade {
  from: u16,      // the file's layout
  left_out: Int,  // how many steps a conversion declined
}

// Whether the plugin has every conversion between two layouts.
spec fn has_route(conversions: [Conversion], from: Int, to: Int) -> Bool {
  from <= to and every layout in from..to {
    any conversion in conversions { conversion.from == layout }
  }
}

// Whether these are the plugin's conversions from each layout in `from..to`, in that order.
spec fn is_route(route: [Conversion], conversions: [Conversion], from: Int, to: Int) -> Bool {
  route.size == to - from and every i, conversion in route {
    conversions.find_where(each => each.from == from + i) is some(at)
      and identical(conversions[at], conversion)
  }
}

spec type Outcome = block([u8]) | declined | wrong_size

// What becomes of a block that's passed through each conversion in turn, and should end this size.
spec fn outcome(was: [u8], route: [Conversion], size: Int) -> Outcome {
  decreases route.size

  next = route.first() else return if was.size == size { :block(was) } else { :wrong_size }
  if was.size != next.size or was.size > Size.max_items() { return :wrong_size }
  block = next.convert(was) else return :declined
  outcome(block, route[1..], size)
}

// Why one of the steps rules out an upgrade, or none if it doesn't.
spec fn History.objection(self, index: Int, route: [Conversion], size: Int) -> BadFile? {
  id = try @tree.steps.get(index)?.id
  match outcome(try @tree.sounds.get(index), route, size) {
    :block(_) => none
    :declined => if protection.pins(@current, @bookmarks, id) { :declined(id) } else { none }
    :wrong_size => :wrong_size(id)
  }
}

spec fn History.can_upgrade(self, count: Int, route: [Conversion], size: Int) -> Bool {
  every index in 0..count { @objection(index, route, size) is none }
}

spec fn History.first_objects(self, refusal: BadFile, route: [Conversion], size: Int) -> Bool {
  any index in 0..@tree.steps.size {
    @objection(index, route, size) == refusal and @can_upgrade(index, route, size)
  }
}

// Marks the steps that no conversion declines.
spec fn survivors(source: Tree, route: [Conversion], size: Int) -> [Bool] {
  source.sounds.map(was => outcome(was, route, size) is :block(_))
}

// Whether a tree has just the steps that no conversion declines. Each has its id, the bytes that
// the conversions give, and its nearest ancestor that's left as its parent.
spec fn is_converted(steps: Tree, source: Tree, route: [Conversion]) -> Bool {
  is_kept = survivors(source, route, steps.parameter_size)
  (every step in steps.steps { source.has(step.id) }) and every index, step in source.steps {
    steps.has(step.id) == is_kept[index]
      and if outcome(source.sounds[index], route, steps.parameter_size) is :block(bytes) {
        steps.bytes_of(step.id) == bytes
          and steps.parent_of(step.id)
            == source.nearest_kept(step.parent, is_kept).map(above => source.steps[above].id)
      }
  }
}

spec fn History.is_upgrade_of(self, older: History, route: [Conversion]) -> Bool {
  is_converted(@tree, older.tree, route)
    and @dragged is none
    and @other_side is none
    and @current == older.current
    and @bookmarks == older.bookmarks
    and @next_id == older.next_id
    and @undone == older.undone.filter(id => @tree.has(id))
    and @upgrade is some(upgrade)
    and upgrade.from == older.layout
    and upgrade.left_out == older.tree.steps.size - @tree.steps.size
}

// Whether this is an earlier history, once any drag has ended, put through the plugin's
// conversions.
spec fn History.upgrades(self, earlier: History, conversions: [Conversion]) -> Bool {
  any route: List<Conversion> {
    is_route(route, conversions, earlier.layout, @layout) and any opened: History {
      opened.resumes(earlier)
        and opened.can_upgrade(opened.tree.steps.size, route, @parameters.size)
        and @is_upgrade_of(opened, route)
    }
  }
}

// Whether this is a true reason for a plugin to refuse a file that an earlier history saved.
spec fn is_fair(
  refusal: BadFile,
  earlier: History,
  layout: u16,
  size: Int,
  conversions: [Conversion],
) -> Bool {
  if not has_route(conversions, earlier.layout, layout) {
    return refusal == :other_layout(earlier.layout)
  }

  any route: List<Conversion> {
    is_route(route, conversions, earlier.layout, layout)
      and if earlier.parameters.size != (route.first()?.size else size) {
        refusal is :other_size(found) and found == earlier.parameters.size
      } else {
        any opened: History {
          opened.resumes(earlier) and opened.first_objects(refusal, route, size)
        }
      }
  }
}

// Lists the conversions that lead from one layout to another. Returns none if they don't.
fn find_route(conversions: [Conversion], from: u16, to: u16) -> List<Conversion>? {
  claim (result is not none) == has_route(conversions, from, to)
  claim if result is some(route) { is_route(route, conversions, from, to) }

  if from > to { return none }
  var route = List<Conversion>()
  for layout in from..to {
    route.push(try conversions.first_where(each => each.from == layout))
  }

  route
}

// Returns the history at a later layout, whose parameters have this size.
fn History.upgraded(self, route: [Conversion], layout: u16, size: Size) -> History fails BadFile {
  claim succeeds == @can_upgrade(@tree.steps.size, route, size)
  claim if fails refusal { @first_objects(refusal, route, size) }
  claim if succeeds {
    result.is_upgrade_of(self, route) and result.parameters.size == size
  }

  claim if succeeds {
    result.layout == layout and result.is_unwritten(@journal.max_size)
  }

  steps = @convert_steps(route, size)
  undone = @undone.filter(id => steps.find(id) is not none)
  proof prune.still_leads_up(@tree, steps, survivors(@tree, route, size), @undone, @current)

  upgrade = Upgrade { from: @layout, left_out: @tree.steps.size - steps.steps.size }
  History.assemble(
    steps, @current, @next_id, @bookmarks, undone, layout, @journal.max_size, upgrade,
  )
}

// Returns the steps that no conversion declines, each below its nearest ancestor that's left. Any
// byte may depend on any others, so each step is converted whole and gets a new patch.
fn History.convert_steps(self, route: [Conversion], size: Size) -> Tree fails BadFile {
  spec is_kept = survivors(@tree, route, size)

  claim succeeds == @can_upgrade(@tree.steps.size, route, size)
  claim if fails refusal { @first_objects(refusal, route, size) }
  claim if succeeds {
    result.parameter_size == size and is_converted(result, @tree, route)
  }

  pinned = Set.of(protection.pinned_ids(@current, @bookmarks))
  child_counts = @tree.child_counts()
  var steps = Tree.new(size)

  // For each step, this has where it or else its nearest ancestor is in `steps`.
  var nearest = List<Index?>()
  var was = List.filled(@tree.parameter_size, u8(0)), base = List.filled(size, u8(0))
  var base_index: Index? = none
  for index, step in @tree.steps {
    invariant steps.parameter_size == size == base.size and nearest.size == index
    invariant if base_index is some(at) { at < steps.steps.size and base == steps.sounds[at] }
    invariant @can_upgrade(index, route, size)
    invariant every kept in steps.steps {
      any i in 0..index { @tree.steps[i].id == kept.id and is_kept[i] }
    }

    invariant every i in 0..index {
      if nearest[i] is some(at) {
        at < steps.steps.size
          and @tree.nearest_kept(i, is_kept) is some(above)
          and @tree.steps[above].id == steps.steps[at].id
      } else {
        @tree.nearest_kept(i, is_kept) is none
      }
    }

    invariant every i in 0..index {
      if outcome(@tree.sounds[i], route, size) is :block(bytes) {
        steps.has(@tree.steps[i].id)
          and steps.bytes_of(@tree.steps[i].id) == bytes
          and steps.parent_of(@tree.steps[i].id)
            == @tree.nearest_kept(@tree.steps[i].parent, is_kept)
              .map(above => @tree.steps[above].id)
      }
    }

    parent: Index? = if step.parent is some(above) { nearest[above] } else { none }
    @tree.restore_after(Index.of(index - 1), index, edit was)
    block = convert(was, route, size, step.id) else {
      if pinned.has(step.id) { fail :declined(step.id) }
      nearest.push(parent)
      continue
    }

    if tree.base_of(steps.steps.size, parent) is some(at) {
      steps.restore_after(base_index, at, edit base)
      base_index = at
    }

    change = patch.between(base, block, Span { from: 0, to: size })

    // Many variations of a step whose replay is nearly full would each take a snapshot. The more it
    // has, the sooner it takes one for them to share.
    spare = max(child_counts[index] - 1, 0)
    nearest.push(steps.add(step.id, parent, change, block, spare))
  }

  steps
}

// Passes a step's bytes through each conversion in turn. Returns none if one declines them.
fn convert(was: [u8], route: [Conversion], size: Size, id: StepId) -> List<u8>? fails BadFile {
  claim match outcome(was, route, size) {
    :block(bytes) => succeeds and result == bytes and bytes.size == size
    :declined => succeeds and result is none
    :wrong_size => fails :wrong_size(step) and step == id
  }

  var block = copy was
  for at, conversion in route {
    invariant outcome(block, route[at..], size) == outcome(was, route, size)

    if block.size != conversion.size { fail :wrong_size(id) }
    block = try conversion.apply(block)
  }

  if block.size != size { fail :wrong_size(id) }
  block
}

// Every conversion is called from here, so none gets a block of the wrong size.
fn Conversion.apply(self, block: [u8]) -> List<u8>? {
  proved require block.size == @size

  @convert(block)
}
