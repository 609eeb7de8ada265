// Works out how large `Tree.keeping` would make a copy, much sooner than that could make it.

import ./patch
import ./tree { Index, StepId, Tree, base_of }

// A step that stays. Its index is the one that it has in the whole tree.
data Placed { index: Index, replay: Size }

// It remembers what it has compared, so use it on one tree only.
pub type Sizer {
  patch_sizes: Map<(Index, Index), Size>,
  placed: List<Placed>,
  nearest: List<Index?>,  // for each step, where it or else its nearest ancestor is in `placed`
}

pub fn Sizer.new() -> Sizer { Sizer { patch_sizes: Map(), placed: [], nearest: [] } }

// Returns `tree.keeping(is_kept).records.size`.
pub fn Sizer.records_size(edit self, tree: Tree, is_kept: [Bool]) -> Int {
  require is_kept.size == tree.steps.size

  @placed.clear()
  @nearest.clear()
  var size = 0, last_id: StepId = 0
  for index, step in tree.steps {
    parent: Index? = if step.parent is some(above) { @nearest[above] } else { none }
    if not is_kept[index] {
      @nearest.push(parent)
      continue
    }

    position = @placed.size
    var body_size = tree.parameter_size, replay: Size = 0
    if base_of(position, parent) is some(base) {
      from = @placed[base]
      patch_size = if step.replay > 0 and step.parent == from.index {
        step.body.to - step.body.from
      } else {
        @patch_sizes.get_or_insert_by((from.index, index), () => compare(tree, from.index, index))
      }

      if from.replay + patch_size < tree.parameter_size {
        (body_size, replay) = (patch_size, from.replay + patch_size + 1)
      }
    }

    size += number_size(Int(step.id - last_id)) + number_size(position - (parent else position))
    size += number_size(body_size) + body_size
    last_id = step.id
    @nearest.push(position)
    @placed.push(Placed { index, replay })
  }

  size
}

// Returns the size of the patch from one step to another.
fn compare(tree: Tree, from: Index, to: Index) -> Size {
  size = tree.parameter_size
  var before = List.filled(size, u8(0)), after = List.filled(size, u8(0))
  tree.restore(from, edit before)
  tree.restore(to, edit after)
  patch.between(before, after, patch.Span { from: 0, to: size }).size
}

// How many bytes a number takes as LEB128.
fn number_size(number: Int) -> Int {
  if number < 128 { 1 } else { u64(number).bit_width().ceil_div(7) }
}
