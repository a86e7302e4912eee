// A sandbox's host serves eight student programs, each in a fresh region. Six of them have bugs.

import guestheap { Allowance, Error, Kind }

const region_size = 64 * 1024

// The students' writes stand in for a sandboxed program's, which can reach any byte of its region.
table Student | heap: Kind | does: Str {
  ada         | :ordinary  | "grows a greeting, and frees it"
  ben         | :ordinary  | "copies a long name into a short block"
  cleo        | :ordinary  | "writes to a block after freeing it"
  dev         | :ordinary  | "frees a block twice"
  eli         | :strict    | "leaves no room for the 0 that ends a string"
  fay         | :strict    | "frees only one of three blocks"
  gus         | :ordinary  | "counts letters in an array that starts at zero"
  hal         | :strict    | "writes far past a block, and leaks others"
}

fn run(student: Student, edit region: [u8], edit allowance: Allowance) fails Error {
  text = guestheap.allocate(edit region, 16, edit allowance)
  other = guestheap.allocate(edit region, 16, edit allowance)
  match student {
    :ada => {
      write(edit region, text, "Hello")
      longer = guestheap.resize(edit region, text, 100, edit allowance)
      write(edit region, longer + 5, ", world")
      guestheap.free(edit region, longer, edit allowance)
    }
    :ben => write(edit region, text, "Benedict Featherstonehaugh")
    :cleo => {
      guestheap.free(edit region, text, edit allowance)
      write(edit region, text, "oops")
    }
    :dev => guestheap.free(edit region, other, edit allowance)
    :eli => {
      name = guestheap.allocate(edit region, 3, edit allowance)
      write(edit region, name, "Eli")
      region[name + 3] = 0
      guestheap.free(edit region, name, edit allowance)
    }
    :fay => _ = guestheap.allocate(edit region, 100, edit allowance)
    :gus => {
      write(edit region, text, "asparagus")
      counters = guestheap.allocate_array(edit region, 256, 1, edit allowance)
      for at in text..text + 9 { region[counters + region[at]] += 1 }
      for block in [counters, text] { guestheap.free(edit region, block, edit allowance) }
    }
    :hal => {
      blocks = List.filled_by(4, _ => guestheap.allocate(edit region, 10, edit allowance))
      region[blocks[1]..blocks[1] + 44].fill('A')
    }
  }

  guestheap.free(edit region, other, edit allowance)
}

fn write(edit region: [u8], address: Size, text: Str) {
  region[address..address + text.size].copy_from(text)
}

fn report(student: Student) -> Text fails Error {
  var region = List.filled(region_size, u8(0))
  guestheap.format(edit region, student.heap)

  // All of the student's calls share this.
  var turn = Allowance(1000)
  run(student, edit region, edit turn) catch error { return "stopped: {error}" }

  // A call only checks what it uses, so look at the whole heap once the program has ended.
  var allowance = Allowance.for_any_call(region.size)
  usage = guestheap.check(region, edit allowance) catch error {
    return "finished, but {error}{leaks(region)}"
  }

  "finished, with {usage.used_blocks.with_noun("block", "blocks")} still in use{leaks(region)}"
}

// A line for each block that's in use, or for its damage.
fn leaks(region: [u8]) -> Text fails Error {
  var lines = "", above = 0, allowance = Allowance.for_any_call(region.size)
  loop {
    next = guestheap.next_block(region, above, edit allowance) catch :damaged(damage) {
      lines.add("\n    {damage}")
      skipped = guestheap.skip_block(region, above, edit allowance) catch :damaged(_) {
        return "{lines}\n    the listing can't go on"
      }

      above = skipped else return lines
      continue
    }

    block = next else return lines
    lines.add("\n    {block.size.with_noun("byte", "bytes")} at {block.address}")
    above = block.address
  }
}

fn main() {
  for student in Student.all {
    Console.print("{student.name} {student.does}\n  {report(student)}")
  }
}
