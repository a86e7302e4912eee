// The calls whose work test/work.sh measures. A heap's bytes, blocks and longest list all grow with
// its `scale`, so an uncharged loop over any of them shows.

import guestheap { Allowance, Error }

pub type Load =
  | allocate_small
  | allocate_large
  | allocate_after_search
  | allocate_too_much
  | allocate_from_damage
  | free_small
  | free_large
  | free_stray
  | free_beside_damage
  | shrink_large
  | slide_large
  | move_large
  | move_after_search
  | grow_too_much
  | measure_large
  | measure_stray
  | check

// `small` lies between two free blocks, and `large` follows one. `spare` is larger still.
data Scene { region: List<u8>, small: Size, large: Size, large_size: Int, spare: Size }

// Only the last of the list's blocks has room for `wanted` bytes.
const listed = 504
const wanted = 600

fn scene(scale: Size) -> Scene fails Error {
  var region = List.filled(8192 + 2048 * scale, u8(0)), allowance = Allowance(1 << 40)
  large_size = 1024 + 512 * scale
  var sizes: List<Int> = [wanted, 24]
  for _ in 0..scale { sizes.extend([listed, 24]) }
  sizes.extend([listed, large_size, 24, large_size + 1024])

  guestheap.format(edit region)
  addresses = sizes.map(size => guestheap.allocate(edit region, size, edit allowance))
  rest = guestheap.check(region, edit allowance).largest_free
  _ = guestheap.allocate(edit region, rest, edit allowance)
  for index in 0..scale + 2 {
    guestheap.free(edit region, addresses[2 * index], edit allowance)
  }

  (large, spare) = (addresses[addresses.size - 3], addresses[addresses.size - 1])
  Scene { region, small: addresses[1], large, large_size, spare }
}

// Returns the steps that the call was charged. Without `makes_call`, it does only the setup.
pub fn run(load: Load, scale: Size, makes_call: Bool) -> Int fails Error {
  var heap = scene(scale), setup = Allowance(1)
  if load is :allocate_large | :move_large {
    guestheap.free(edit heap.region, heap.spare, edit setup)
  }

  if load is :allocate_from_damage | :free_beside_damage { heap.region[heap.large - 16] ^= 1 }
  if not makes_call { return 0 }

  var allowance = Allowance.for_any_call(heap.region.size)
  given = allowance.steps_left
  is_refused = {
    perform(edit heap, load, edit allowance)
    false
  } catch _ {
    true
  }

  should_be_refused = load is :allocate_too_much | :allocate_from_damage | :free_stray
    | :free_beside_damage | :grow_too_much | :measure_stray
  if is_refused != should_be_refused { panic("{load} didn't end as it should") }
  given - allowance.steps_left
}

fn perform(edit heap: Scene, load: Load, edit allowance: Allowance) fails Error {
  (small, large, size) = (heap.small, heap.large, heap.large_size)
  edit region = heap.region
  match load {
    :allocate_small | :allocate_from_damage =>
      _ = guestheap.allocate(edit region, 24, edit allowance)
    :allocate_large | :allocate_too_much =>
      _ = guestheap.allocate(edit region, size, edit allowance)
    :allocate_after_search => _ = guestheap.allocate(edit region, wanted, edit allowance)
    :free_small => guestheap.free(edit region, small, edit allowance)
    :free_large | :free_beside_damage => guestheap.free(edit region, large, edit allowance)
    :free_stray => guestheap.free(edit region, large + size - 16, edit allowance)
    :shrink_large => _ = guestheap.resize(edit region, large, size / 2, edit allowance)
    :slide_large => _ = guestheap.resize(edit region, large, size + 100, edit allowance)
    :move_large | :grow_too_much =>
      _ = guestheap.resize(edit region, large, size + 1000, edit allowance)
    :move_after_search =>
      _ = guestheap.resize(edit region, large + size + 16, wanted, edit allowance)
    :measure_large => _ = guestheap.usable_size(region, large, edit allowance)
    :measure_stray => _ = guestheap.usable_size(region, large + size - 16, edit allowance)
    :check => _ = guestheap.check(region, edit allowance)
  }
}
