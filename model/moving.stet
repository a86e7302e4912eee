// Moving a block out of its stretch keeps a sound heap sound, and keeps the block's bytes.

import ./calls { Move, move_for, moved, moved_away, stretch_around }
import ./cutting { is_edited_within, is_ready }
import ./effects { Carving, Stretch, carved, is_link, links_of, unlinked, unlisted }
import ./fields { head_of, says_follows_free, size_in, size_of }
import ./heaps { Model }
import ./liveness { moves_a_live_bit }
import ./memory { has_copy }
import ./outcomes
import ./promises { is_in_use, is_sound, usable_at }
import ./resizing { is_resize }
import ./searching { is_free_block }
import ./stretches { is_stretch, without_stretch }
import ./tiling
import ./unlisting

pub proof fn of_moving(region: [u8], address: Int, needed: Int) {
  spec stretch = stretch_around(region, address)

  require is_in_use(region, address), needed % 16 == 0, stretch.end - stretch.start < needed

  claim every to in 0..region.size {
    if is_sound(region) and is_free_block(region, to) { is_good_move(region, address, to, needed) }
  } by {
    prove every model: Model {
      if model.describes(region) and model.tiles.is_free(to) {
        is_good_move(region, address, to, needed)
      }
    } by {
      heaps.look_at_live_bit(model, region, address)
      stretches.a_block_can_merge(model, region, address)
      keeps_the_heap(model, region, stretch, address, to, needed)
    }

    unfold is_sound(region)
  }
}

// heap/plain.stet proves the condition, for any region.
spec fn is_good_move(region: [u8], address: Int, to: Int, needed: Int) -> Bool {
  after = moved_away(region, stretch_around(region, address), address, to, needed)
  if needed <= size_of(region, to) and moves_a_live_bit(region, after, address, to) {
    is_resize(region, after, address, to, needed)
  }
}

// Whether a block could move out of its stretch, to the free block at `to`.
spec fn can_move(
  model: Model,
  region: [u8],
  stretch: Stretch,
  address: Int,
  to: Int,
  needed: Int,
) -> Bool {
  model.describes(region)
    and is_stretch(model, region, stretch, address)
    and not says_follows_free(model.tiles.header(stretch.start))
    and model.tiles.is_free(to)
    and needed % 16 == 0
    and stretch.end - stretch.start < needed <= model.tiles.header(to)
}

// A block in use lies between the two, so neither cut writes a header that the other has read.
proof fn the_target_is_apart(
  model: Model,
  region: [u8],
  stretch: Stretch,
  address: Int,
  to: Int,
  needed: Int,
) {
  require can_move(model, region, stretch, address, to, needed)
  claim model.tiles.end(to) < stretch.start or stretch.end < to

  tiling.look_at(model.tiles, to)
}

proof fn unlisting_the_target(
  model: Model,
  region: [u8],
  stretch: Stretch,
  address: Int,
  to: Int,
  needed: Int,
) {
  require can_move(model, region, stretch, address, to, needed)

  spec source = move_for(region, stretch, to, needed).source
  spec next = without_stretch(model, stretch).without(to)
  spec after = unlinked(unlisted(region, stretch), source)
  claim next.is_in(after)
  claim every other in 0..region.size + 1 {
    next.is_listed(other)
      == (model.tiles.is_free(other) and other != to and not stretch.start <= other < stretch.end)
  }

  claim every class in 0..128 {
    head_of(after, class)
      == source.bypass(stretch.after.bypass(stretch.before.bypass(head_of(region, class))))
  }

  claim every other in 0..region.size { model.tiles.keep(region, after, other) }

  (loose, between) = (without_stretch(model, stretch), unlisted(region, stretch))
  prove loose.has_links(between, source) by {
    links = links_of(region, to)
    stretches.both_can_leave(model, region, stretch, address)
    unlisting.bypasses_links(model, region, stretch.before, links)
    unlisting.bypasses_links(
      model.without(stretch.before.address),
      unlinked(region, stretch.before),
      stretch.after,
      links.without(stretch.before),
    )
  }

  stretches.unlisting_keeps_the_heap(model, region, stretch, address)
  unlisting.keeps_the_heap(loose, between, source)
  prove every other in 0..region.size + 1 {
    next.is_listed(other) == (loose.is_listed(other) and other != to)
  } by {
    unlisting.leaves_others_listed(loose, between, to, other)
  }

  prove every class in 0..128 {
    head_of(after, class) == source.bypass(head_of(between, class))
  } by {
    unlisting.bypasses_a_head(loose, between, source, class)
  }

  prove every other in 0..region.size { model.tiles.keep(between, after, other) } by {
    unlisting.keeps_the_guests_bytes(loose, between, source, other)
  }
}

// Whether two cuts, with a block between them, take up just the free blocks that aren't listed.
spec fn are_ready(model: Model, region: [u8], first: Carving, second: Carving) -> Bool {
  model.is_in(region)
    and model.tiles.allow(first)
    and model.tiles.allow(second)
    and (first.end < second.start or second.end < first.start)
    and (first.rest() == first.end or first.next == head_of(region, first.class()))
    and second.header == 0
    and second.next
      == (if first.rest() < first.end and first.class() == second.class() {
        first.rest()
      } else {
        head_of(region, second.class())
      })
    and every other in 0..region.size + 1 {
      model.is_listed(other)
        == (model.tiles.is_free(other)
          and not (first.start <= other < first.end or second.start <= other < second.end))
    }
}

proof fn two_cuts_keep_the_heap(
  model: Model,
  region: [u8],
  edited: [u8],
  first: Carving,
  second: Carving,
) {
  require are_ready(model, region, first, second),
    is_edited_within(region, edited, first.start, first.end - 8)

  spec halfway = model.after(first)
  spec between = carved(edited, first)
  spec next = halfway.after(second)
  spec after = carved(between, second)
  claim next.is_in(after), next.lists_all()
  claim every other in 0..region.size {
    halfway.tiles.keep(edited, between, other) and next.tiles.keep(between, after, other)
  }

  cutting.keeps_the_heap(model, region, edited, first)
  prove is_ready(halfway, between, between, second) by {
    cutting.sets_a_head(model, region, edited, first, second.class())
    prove every other in second.start..second.end { not halfway.is_listed(other) } by {
      cutting.lists_the_rest(model, region, edited, first, other)
    }
  }

  // So the second cut starts from a heap, as the first did.
  cutting.keeps_the_heap(halfway, between, between, second)
  prove every other in 0..region.size + 1 {
    if next.tiles.is_free(other) { next.is_listed(other) }
  } by {
    tiling.carving_frees_only_the_rest(halfway.tiles, second, other)
  }

  prove every other in 0..region.size {
    halfway.tiles.keep(edited, between, other) and next.tiles.keep(between, after, other)
  } by {
    cutting.keeps_the_guests_bytes(model, region, edited, first, other)
    cutting.keeps_the_guests_bytes(halfway, between, between, second, other)
  }
}

proof fn both_cuts_are_ready(
  model: Model,
  region: [u8],
  stretch: Stretch,
  address: Int,
  to: Int,
  needed: Int,
) {
  require can_move(model, region, stretch, address, to, needed)

  spec plan = move_for(region, stretch, to, needed)
  spec loose = without_stretch(model, stretch).without(to)
  spec between = unlinked(unlisted(region, stretch), plan.source)
  claim are_ready(loose, between, plan.allocation, plan.release)
  claim plan.allocation.start == to, plan.allocation.end == model.tiles.end(to)
  claim needed <= size_in(plan.allocation.header) <= needed + 16
  claim plan.release.start == stretch.start, plan.release.end == stretch.end

  the_target_is_apart(model, region, stretch, address, to, needed)
  unlisting_the_target(model, region, stretch, address, to, needed)
  heaps.look_at_block(model, region, to)
  prove every class in 0..128 { is_link(region.size, head_of(between, class)) } by {
    heaps.look_at_item(loose, between, class, 0)
  }

  prove model.tiles.allow(plan.allocation)
  prove model.tiles.allow(plan.release)
  prove every other in to + 1..model.tiles.end(to) { model.tiles.header(other) == 0 }
}

proof fn both_cuts_leave_other_blocks(
  model: Model,
  region: [u8],
  stretch: Stretch,
  address: Int,
  allocation: Carving,
  release: Carving,
) {
  spec tiles = model.tiles
  spec to = allocation.start
  spec halfway = tiles.after(allocation)
  spec next = halfway.after(release)

  require tiles.are_valid(),
    is_stretch(model, region, stretch, address),
    tiles.allow(allocation),
    tiles.allow(release)
  require tiles.is_free(to), allocation.end == tiles.end(to), allocation.header != 0
  require release.start == stretch.start, release.end == stretch.end, release.header == 0
  require allocation.end < release.start or release.end < to

  claim tiles.become(halfway, -1, to), tiles.become(next, address, to)
  claim halfway.header(to) == allocation.header,
    next.header(to) == allocation.header,
    next.is_used(to)

  tiling.taking_leaves_other_blocks(tiles, allocation)
  prove every other in 0..tiles.region_size + 1 { tiles.become_at(next, address, to, other) } by {
    prove tiles.become_at(halfway, -1, to, other)
    if release.start <= other < release.end {
      prove other == address or not tiles.is_used(other) by {
        stretches.has_no_others(model, region, stretch, address, other)
      }
    }
  }
}

proof fn keeps_the_heap(
  model: Model,
  region: [u8],
  stretch: Stretch,
  address: Int,
  to: Int,
  needed: Int,
) {
  spec after = moved_away(region, stretch, address, to, needed)

  require can_move(model, region, stretch, address, to, needed),
    moves_a_live_bit(region, after, address, to)

  claim is_resize(region, after, address, to, needed)

  Move { source, allocation, release } = move_for(region, stretch, to, needed)
  count = usable_at(region, address)
  loose = without_stretch(model, stretch).without(to)
  halfway = model.tiles.after(allocation)
  next = loose.after(allocation).after(release)
  between = unlinked(unlisted(region, stretch), source)
  edited = moved(between, address, to, count)
  heaps.look_at(model, region, address)
  both_cuts_are_ready(model, region, stretch, address, to, needed)
  prove every other in 0..region.size { model.tiles.keep(region, between, other) } by {
    unlisting_the_target(model, region, stretch, address, to, needed)
  }

  resizing.a_move_stays_in_its_target(between, address, to, count, allocation.end - 8)
  two_cuts_keep_the_heap(loose, between, edited, allocation, release)
  both_cuts_leave_other_blocks(model, region, stretch, address, allocation, release)
  unfold model.tiles.become(halfway, -1, to)
  unfold model.tiles.become(next.tiles, address, to)
  prove every other in 0..region.size {
    other == address or model.tiles.keep(region, after, other)
  } by {
    tiling.look_at(model.tiles, other)
    tiling.compare(model.tiles, other, to)
    prove model.tiles.keep(between, edited, other)
    prove model.tiles.keep(edited, after, other)
  }

  outcomes.conclude(model, region, next, after, address, to)
  prove has_copy(region, after, address, to, count)
}
