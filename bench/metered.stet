// The calls whose work test/work.sh measures. A heap's bytes, blocks and longest list all grow with
// its `scale`, so an uncharged loop over any of them shows.

import guestheap { Allowance, Error, Kind }

pub type Load =
  | allocate_small
  | allocate_exact
  | allocate_large
  | allocate_whole
  | allocate_from_large
  | allocate_after_search
  | allocate_too_much
  | allocate_from_damage
  | array_small
  | array_large
  | array_from_large
  | array_after_search
  | array_too_much
  | array_from_damage
  | free_small
  | free_large
  | free_alone
  | free_before_large
  | free_after_large
  | free_between_large
  | free_stray
  | free_beside_damage
  | free_overrun
  | shrink_large
  | grow_in_place
  | slide_large
  | move_large
  | move_after_search
  | grow_too_much
  | measure_large
  | measure_stray
  | list_near
  | list_far
  | list_damage
  | skip_damage
  | check
  | check_damage
  | check_overrun

// `small` lies between two free blocks, and `large` follows one. Next come `divider`, which is
// small, and `spare`, which is larger than `large`.
data Scene {
  region: List<u8>,
  small: Size,
  large: Size,
  large_size: Int,
  divider: Size,
  spare: Size,
}

// Only the last of the list's blocks has room for `wanted` bytes.
const listed = 504
const wanted = 600

fn scene(scale: Size, kind: Kind) -> Scene fails Error {
  var region = List.filled(8192 + 2048 * scale, u8(0)), allowance = Allowance(1 << 40)
  large_size = 1024 + 512 * scale
  var sizes: List<Int> = [wanted, 24]
  for _ in 0..scale { sizes.extend([listed, 24]) }
  sizes.extend([listed, large_size, 24, large_size + 1024])

  guestheap.format(edit region, kind)
  addresses = sizes.map(size => guestheap.allocate(edit region, size, edit allowance))
  rest = guestheap.check(region, edit allowance).largest_free
  _ = guestheap.allocate(edit region, rest, edit allowance)
  for index in 0..scale + 2 {
    guestheap.free(edit region, addresses[2 * index], edit allowance)
  }

  (large, spare) = (addresses[addresses.size - 3], addresses[addresses.size - 1])
  Scene {
    region,
    small: addresses[1],
    large,
    large_size,
    divider: addresses[addresses.size - 2],
    spare,
  }
}

// Returns the steps that the call was charged. Without `makes_call`, it does only the setup.
pub fn run(load: Load, kind: Kind, scale: Size, makes_call: Bool) -> Int fails Error {
  var heap = scene(scale, kind), setup = Allowance(2)
  if load is :free_after_large | :free_between_large {
    guestheap.free(edit heap.region, heap.large, edit setup)
  }

  if load is :allocate_exact | :grow_in_place {
    guestheap.free(edit heap.region, heap.divider, edit setup)
  }

  if load is :allocate_large | :allocate_whole | :allocate_from_large | :free_before_large
      | :free_between_large | :move_large | :array_large | :array_from_large {
    guestheap.free(edit heap.region, heap.spare, edit setup)
  }

  if load is :allocate_from_damage | :array_from_damage | :free_beside_damage {
    heap.region[heap.large - 16] ^= 1
  }

  if load is :list_damage | :skip_damage | :check_damage { heap.region[heap.divider - 8] ^= 1 }
  if load is :free_overrun | :check_overrun { heap.region[heap.large..heap.divider].fill(0) }
  if not makes_call { return 0 }

  var allowance = Allowance.for_any_call(heap.region.size)
  given = allowance.steps_left
  is_refused = {
    perform(edit heap, load, edit allowance)
    false
  } catch _ {
    true
  }

  should_be_refused = load is :allocate_too_much | :allocate_from_damage | :free_stray
    | :free_beside_damage | :free_overrun | :grow_too_much | :measure_stray | :list_damage
    | :check_damage | :check_overrun | :array_too_much | :array_from_damage
  if is_refused != should_be_refused { panic("{load} didn't end as it should") }
  given - allowance.steps_left
}

fn perform(edit heap: Scene, load: Load, edit allowance: Allowance) fails Error {
  (small, large, size) = (heap.small, heap.large, heap.large_size)
  edit region = heap.region
  match load {
    :allocate_small | :allocate_exact | :allocate_from_damage =>
      _ = guestheap.allocate(edit region, 24, edit allowance)
    :allocate_large | :allocate_too_much =>
      _ = guestheap.allocate(edit region, size, edit allowance)
    :allocate_whole => _ = guestheap.allocate(edit region, size + 1024, edit allowance)
    :allocate_from_large => _ = guestheap.allocate(edit region, 700, edit allowance)
    :allocate_after_search => _ = guestheap.allocate(edit region, wanted, edit allowance)
    :array_small | :array_from_damage =>
      _ = guestheap.allocate_array(edit region, 3, 8, edit allowance)
    :array_large | :array_too_much =>
      _ = guestheap.allocate_array(edit region, size, 1, edit allowance)
    :array_from_large => _ = guestheap.allocate_array(edit region, 70, 10, edit allowance)
    :array_after_search => _ = guestheap.allocate_array(edit region, 1, wanted, edit allowance)
    :free_small => guestheap.free(edit region, small, edit allowance)
    :free_large | :free_beside_damage | :free_overrun =>
      guestheap.free(edit region, large, edit allowance)
    :free_alone => guestheap.free(edit region, heap.spare, edit allowance)
    :free_before_large | :free_after_large | :free_between_large =>
      guestheap.free(edit region, heap.divider, edit allowance)
    :free_stray => guestheap.free(edit region, large + size - 16, edit allowance)
    :shrink_large => _ = guestheap.resize(edit region, large, size / 2, edit allowance)
    :grow_in_place => _ = guestheap.resize(edit region, large, size + 16, edit allowance)
    :slide_large => _ = guestheap.resize(edit region, large, size + 100, edit allowance)
    :move_large | :grow_too_much =>
      _ = guestheap.resize(edit region, large, size + 1000, edit allowance)
    :move_after_search => _ = guestheap.resize(edit region, heap.divider, wanted, edit allowance)
    :measure_large => _ = guestheap.usable_size(region, large, edit allowance)
    :measure_stray => _ = guestheap.usable_size(region, large + size - 16, edit allowance)
    :list_near => _ = guestheap.next_block(region, large - 1, edit allowance)
    :list_far | :list_damage => _ = guestheap.next_block(region, large, edit allowance)
    :skip_damage => _ = guestheap.skip_block(region, large, edit allowance)
    :check | :check_damage | :check_overrun => _ = guestheap.check(region, edit allowance)
  }
}
