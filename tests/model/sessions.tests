// The kinds of session that a history and the model go through. Most have a second test, to show
// that they reach the cases which they're meant to.

import random
import undohistory/simulated { Fault }
import ./sizes { promised_limit }
import ./world { Action, World }

test "a history agrees with the model" (actions: List<Action>, limit: u8, seed: u64) {
  var world = World.new(16, 40 + u16(limit), seed)
  for action in actions { world.act(action) }
  world.act(:save)
  world.act(:reopen(true))
  expect world.model.matches(world.history)
}

fn random_action(edit rng: random.Rng) -> Action {
  [a, b, c] = rng.bytes(3) else panic("three bytes")
  match rng.below(34) {
    0..=6 => :set(a, b % 5, c)
    7 => :set(a % 4, b, c)
    8..=12 => :drag(a, b % 3)
    13..=14 => :end_drag
    15..=18 => :undo
    19..=20 => :redo
    21 => :jump(a)
    22..=23 => :toggle_bookmark(a)
    24..=27 => :save
    28..=30 => :save_with_fault(Fault.all[b % 2], a, c < 128)
    31..=32 => :switch
    else => :reopen(c < 128)
  }
}

// Generated lists are too short to fill a file many times over.
test "a history agrees with the model through a long session" (seed: u64) {
  (size, limit) = each((1, 90), (24, 150), (40, 400), (200, 1500))
  var world = World.new(size, u16(limit), seed), rng = random.new(seed)
  for _ in 0..300 { world.act(random_action(edit rng)) }
  expect world.model.matches(world.history)
}

test "a long session does prune, and is sometimes refused" {
  var world = World.new(24, 150, 1), rng = random.new(1)
  for _ in 0..2000 { world.act(random_action(edit rng)) }
  expect world.pruned > 100 and world.refusals > 10
}

// A user who compares sounds jumps often, and seldom has more than a bookmark or two.
fn comparing_world(size: Size, limit: u16, count: Size, seed: u64) -> World {
  var world = World.new(size, limit, seed), rng = random.new(seed)
  for _ in 0..count {
    world.act(random_action(edit rng))
    if rng.chance(0.15) { world.act(:jump(u8(rng.below(256)))) }
    if world.model.bookmarks.size > 2 { world.act(:toggle_bookmark(0)) }
  }

  world
}

test "a history agrees with the model through a session of comparing sounds" (seed: u64) {
  (size, limit) = each((24, 90), (24, 130), (40, 300))
  world = comparing_world(size, u16(limit), 200, seed)
  expect world.model.matches(world.history)
}

test "a session of comparing sounds prunes around the other side, and sometimes loses it" {
  world = comparing_world(24, 110, 2000, 1)
  expect world.sides_kept > 20 and world.sides_lost > 10
}

// Updates come singly or several at once, and the session goes on whether or not they're saved.
fn updated_world(limit: u16, count: Size, seed: u64) -> World {
  var world = World.new(24, limit, seed), rng = random.new(seed)
  for _ in 0..count {
    world.act(random_action(edit rng))
    if rng.chance(0.95) { continue }
    for _ in 0..=rng.below(3) { world.act(:update(u8(rng.below(256)), u8(rng.below(256)))) }
  }

  world
}

test "a history agrees with the model through a session with many updates" (seed: u64) {
  world = updated_world(each(150, 600), 200, seed)
  expect world.model.matches(world.history)
}

test "a session's updates do leave steps out, and sometimes fail" {
  world = updated_world(600, 2000, 1)
  expect world.saved.layout > 20 and world.left_out > 20 and world.failed_updates > 10
  expect world.pruned > 20
}

// Where each new step hangs: from the last, from one of the first few, from either of the last two,
// from the last one that was a multiple of ten, or from any.
type Shape = line | fan | comb | line_of_fans | bush

// Most steps move a knob. The others move enough to come close to a snapshot, in one step or a few.
fn grown_world(shape: Shape, limit: u16, seed: u64) -> World {
  var world = World.new(200, limit, seed), rng = random.new(seed)
  bookmarked = rng.choice([1.0, 1.0, 0.9, 0.3]) else panic("there are four")
  large = rng.choice([196, 98, 64, 20]) else panic("there are four")
  for count in 1..rng.between(2, 60) {
    if rng.chance(bookmarked) { world.bookmark_current() }
    parent = match shape {
      :line => count - 1
      :fan => min(count - 1, 200 / (large + 3))
      :comb => count - 1 - Int(count > 1 and count % 2 == 1)
      :line_of_fans => if count % 10 == 2 { count - 1 } else { max(count - 2, 0) / 10 * 10 + 1 }
      :bush => rng.below(count)
    }

    world.act(:jump(u8(min(parent, count - 1))))
    is_large = count <= 200 / (large + 3) or (shape is not :fan and count % 10 == 1)
    (at, size) = if is_large { (0, large - rng.below(3)) } else { (rng.below(200), 1) }
    world.act(:set(u8(at), u8(size), u8(count)))
  }

  for _ in 0..rng.below(3) { world.act(:drag(u8(rng.below(200)), 255)) }
  world
}

test "a tree of any shape is saved if there's room for three times its patches" (seed: u64) {
  shape = each(Shape.all)
  limit = promised_limit(grown_world(shape, 0, seed).model)
  var world = grown_world(shape, u16(limit), seed)
  world.act(:save)
  expect world.refusals == 0
  world.act(:reopen(true))
}

// A user who collects presets loads each in a step or two, bookmarks variations of some, and saves
// all the time. So the file is crowded, and it matters where its snapshots are.
fn collecting_world(limit: u16, count: Size, seed: u64) -> World {
  var world = World.new(60, limit, seed), rng = random.new(seed)
  world.bookmark_current()
  for _ in 0..count {
    value = u8(rng.below(256))
    match rng.below(10) {
      0..=1 => {
        world.act(:jump(if rng.chance(0.7) { 0 } else { value }))
        first = rng.choice([0, 0, 20]) else panic("there are three")
        for size in [first, 57 - first / 2 - rng.below(3)] {
          world.act(:set(0, u8(size), value +% u8(size)))
          if rng.chance(0.6) { world.bookmark_current() }
        }

        for knob in 0..if first == 0 { rng.below(5) } else { 0 } {
          if knob > 0 { world.act(:undo) }
          world.act(:set(u8(4 * knob), 1, value))
          world.bookmark_current()
        }
      }
      2..=4 => world.act(:set(u8(rng.below(60)), 1, value))
      5..=8 => world.act(if rng.chance(0.5) { :undo } else { :redo })
      else => world.act(:jump(value))
    }

    refusals = world.refusals
    world.act(:save)
    while world.refusals > refusals and world.model.bookmarks.size > rng.between(1, 7) {
      world.act(:toggle_bookmark(u8(rng.between(1, min(world.model.bookmarks.size - 1, 7)))))
    }
  }

  world
}

test "a history agrees with the model through a session of collecting presets" (seed: u64) {
  world = collecting_world(each(240, 330), 60, seed)
  expect world.model.matches(world.history)
}

test "a session of collecting presets often needs its forks, or its snapshots left unmoved" {
  world = collecting_world(330, 4000, 1)
  expect world.left_unmoved > 20 and world.refusals > 10
  expect world.forks_kept_for_side > 20 and world.forks_kept > world.forks_kept_for_side + 10
}
