// Plans a copy of some of a tree's steps, which gives its size much sooner than making it would.

import ./placing { Placed, Placement, number_size }
import ./tree { Index, StepId, Tree, base_of }

pub type Sizer {
  pub readonly tree: read Tree,
  pub readonly placed: List<Placed>,  // the steps of the latest plan
  patch_sizes: Map<(Index, Index), Size>,
  nearest: List<Index?>,  // for each step, where it or else its nearest ancestor is in `placed`
}
  claim every steps, size in @patch_sizes { @tree.patch_size(steps.0, steps.1) == size }

pub fn Sizer.new(tree: Tree) -> Sizer {
  claim identical(result.tree, tree)

  Sizer { tree, placed: [], patch_sizes: Map(), nearest: [] }
}

// Places the steps that `is_kept` marks, and returns the size of their records.
pub fn Sizer.place(edit self, is_kept: [Bool], placement: Placement) -> Int {
  require is_kept.size == @tree.steps.size
  claim identical(@tree, old @tree)
  claim @tree.is_listed_in(@placed, is_kept) and placing.is_sound(@placed, @tree.parameter_size)
  claim result == placing.size_of(@placed, @tree.parameter_size)
  claim if placement is :early { result <= placing.allowance(@placed, @tree.parameter_size) }

  size = @list(is_kept, placement)
  match placement {
    :late | :unmoved => size
    :early => placing.move_snapshots_up(edit @placed, @tree.parameter_size)
  }
}

// Places them in one pass, which leaves any new snapshots late.
fn Sizer.list(edit self, is_kept: [Bool], placement: Placement) -> Int {
  require is_kept.size == @tree.steps.size
  claim identical(@tree, old @tree) and @tree.is_listed_in(@placed, is_kept)
  claim placing.is_sound(@placed, @tree.parameter_size)
  claim result == placing.size_of(@placed, @tree.parameter_size)

  @placed.clear()
  @nearest.clear()
  var size = 0, last_id: StepId = 0
  for index, step in @tree.steps {
    invariant every steps, known in @patch_sizes { @tree.patch_size(steps.0, steps.1) == known }
    invariant @nearest.size == index
    invariant last_id == (@tree.steps.get(@placed.last()?.index else -1)?.id else 0)
    invariant every at in 0..@placed.size {
      @tree.is_placed(@placed, at, is_kept) and @placed[at].index < index
    }

    invariant every later, other in @placed {
      every earlier in 0..later { @placed[earlier].index < other.index }
    }

    invariant every i in 0..index {
      if @nearest[i] is some(at) {
        at < @placed.size and @tree.nearest_kept(i, is_kept) == @placed[at].index
      } else {
        @tree.nearest_kept(i, is_kept) is none
      }
    }

    parent: Index? = if step.parent is some(above) { @nearest[above] } else { none }
    if not is_kept[index] {
      @nearest.push(parent)
      continue
    }

    at = @placed.size
    var patch_size: Size = 0
    if base_of(at, parent) is some(base) {
      from = @placed[base].index
      patch_size = if @tree.is_patch_on(index, from) {
        step.body.to - step.body.from
      } else {
        @patch_sizes.get_or_insert_by((from, index), () => @tree.difference(from, index).size)
      }
    }

    head_size = number_size(Int(step.id - last_id)) + number_size(at - (parent else at))
    last_id = step.id
    @nearest.push(at)
    added = Placed { index, parent, head_size, patch_size, replay: step.replay }
    size += placing.add(edit @placed, added, placement, @tree.parameter_size)
  }

  size
}
