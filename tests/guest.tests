// A well-behaved guest, with a plain model of its heap: just a list of the blocks that it holds.
// The model knows what README.md says, and uses only the package's public calls.

import guestheap { Allocation, Allowance, Error, Kind, Usage }
import random { Rng }
import ./helpers { Call, checked, contents, formatted, listing, make, perform, usable }

const header_size = 8

// The guest fills all of a block with a pattern that starts at `tag`. `room` is how far it is to
// the next header, which in a strict heap is more than `size`.
pub data Held { address: Int, size: Int, room: Int, tag: u8 }

// Where a strict block keeps the size that was asked for, which is in the last word of its room.
pub fn Held.asked_size_at(self) -> Int { @address + @room - 8 }

// A stretch that holds no block, and the address and the room of the largest that would fit there.
pub data Gap { address: Int, size: Int }

// `held` is in the order of addresses.
pub data Guest { kind: Kind, region: List<u8>, whole: Gap, held: List<Held> = [], next_tag: u8 = 0 }

// The room that a block needs beyond its size.
table overhead(kind: Kind) -> Int {
  :ordinary => 0
  :strict   => 16
}

pub fn Guest.new(region_size: Size, kind: Kind = :ordinary) -> Guest {
  var region = formatted(kind, region_size, fill: 0xee)
  size = checked(region).largest_free
  address = make(edit region, :allocate(size))
  _ = make(edit region, :free(address))
  Guest { kind, region, whole: Gap { address, size: size + overhead(kind) } }
}

pub fn gaps_around(whole: Gap, held: [Held]) -> List<Gap> {
  var gaps = List<Gap>(), address = whole.address
  for block in held {
    if block.address > address {
      gaps.push(Gap { address, size: block.address - header_size - address })
    }

    address = block.address + block.room + header_size
  }

  end = whole.address + whole.size
  if address < end { gaps.push(Gap { address, size: end - address }) }
  gaps
}

// Makes a call, and expects it to do just what the model allows.
pub fn Guest.call(edit self, call: Call) {
  address: Int? = if call is :free(given) | :resize(given, _) { given } else { none }
  size = call.size()
  own = @held.find_where(block => block.address == address).map(index => @held[index])
  others = @held.filter(block => block.address != address)
  gaps = gaps_around(@whole, others)
  refusal: Error? = if address is some(given) and own is none {
    :not_allocated(given)
  } else if size is some(wanted) and not gaps.any(gap => gap.size >= wanted + overhead(@kind)) {
    :no_room(wanted)
  } else {
    none
  }

  before = copy @region
  var allowance = Allowance.for_any_call(@region.size)
  made = perform(edit @region, call, edit allowance) catch error {
    expect refusal == error
    expect @region == before
    return
  }

  expect refusal is none
  is_one_step = match call {
    :allocate(wanted) =>
      wanted <= 456 or gaps.any(gap => gap.size >= 2 * (wanted + overhead(@kind)))
    :allocate_array(_, _) => false
    :resize(given, _) => made == given
    :free(_) => true
  }

  if is_one_step {
    expect Allowance.for_any_call(@region.size).steps_left - allowance.steps_left == 1
  }

  if call is :allocate_array(_, _) { expect contents(@region, made).all(byte => byte == 0) }

  @held = others
  if size is some(wanted) { @adopt(made, wanted, own, gaps) }
}

fn Guest.adopt(edit self, address: Int, wanted: Int, former: Held?, gaps: [Gap]) {
  size = usable(@region, address)
  needed = wanted + overhead(@kind)
  room = if @kind is :strict { room_taken(address, needed, gaps) } else { size }
  expect address % 16 == 0 and needed <= room <= needed + 40
  expect @kind is :ordinary or size == wanted
  expect gaps.any(gap => gap.address <= address and address + room <= gap.address + gap.size)

  if former is some(block) {
    expect @has_pattern(Held { ..block, address, size: min(block.size, wanted) })
    if gaps.any(
      gap => gap.address <= block.address and block.address + needed <= gap.address + gap.size
    ) {
      expect address == block.address
    }
  }

  @next_tag = @next_tag +% 37
  for index in 0..size { @region[address + index] = @next_tag +% u8.wrap(index) }
  place = @held.partition_point(block => block.address < address)
  @held.insert(place, Held { address, size, room, tag: @next_tag })
}

// No call gives a strict block's room. It's rounded up, and takes in a rest too small for a block.
fn room_taken(address: Int, needed: Int, gaps: [Gap]) -> Int {
  room = max((needed + header_size).round_up(16) - header_size, 24)
  if gaps.any(gap => gap.address + gap.size == address + room + 16) { room + 16 } else { room }
}

fn Guest.has_pattern(self, block: Held) -> Bool {
  for index in 0..block.size {
    if @region[block.address + index] != block.tag +% u8.wrap(index) { return false }
  }

  true
}

// Expects the heap to pass its check, to agree with the model, and to have kept the guest's data.
pub fn Guest.expect_sound(self) {
  gaps = gaps_around(@whole, @held)
  expect @held.all(block => @has_pattern(block))
  expect listing(@region)
    == @held.map(block => Allocation { address: block.address, size: block.size })
  expect checked(@region) == Usage {
    used_blocks: @held.size,
    used_bytes: @held.sum(block => block.size),
    free_blocks: gaps.size,
    free_bytes: gaps.sum(gap => gap.size - overhead(@kind)),
    largest_free: gaps.map(gap => gap.size - overhead(@kind)).max() else 0,
  }
}

// Sizes are mostly far below `largest`, and now and then an address is wrong.
pub fn Guest.random_call(self, edit rng: Rng, largest: Int) -> Call {
  size = rng.below((largest >> rng.below(4)) + 1)
  block = rng.choice(@held) else return :allocate(size)
  address = if rng.below(20) == 0 { rng.below(@region.size / 8 + 2) * 8 } else { block.address }
  match rng.below(11) {
    0..=3 => :allocate(size)
    4..=6 => :free(address)
    7..=9 => :resize(address, size)
    else => random_array(edit rng, size)
  }
}

// An array of about this many bytes.
pub fn random_array(edit rng: Rng, bytes: Int) -> Call {
  size = rng.below(13)
  :allocate_array(bytes / max(size, 1), size)
}
