// A student brightens two pixels past a row, in a heap of 512 MiB. That's large enough for a size
// with a changed top byte to fit, so only the header's seal can show that it's wrong.

import guestheap { Allowance, Error }

fn confirm(holds: Bool, what: Str) {
  if not holds { panic("expected that {what}") }
}

fn refusal<T>(call: fn(edit Allowance) -> T fails Error) -> Error? {
  var allowance = Allowance(1 << 40)
  _ = call(edit allowance) catch error { return error }
  none
}

fn confirm_blamed(header: Size, error: Error?, call: Str) {
  confirm(
    error is some(:damaged(:overwritten(at, :header, _))) and at == header,
    "{call} blames the header at {header}",
  )
}

fn get_rows(edit region: [u8], count: Size, pixels: Size) -> List<Size> {
  guestheap.format(edit region)
  var allowance = Allowance(1 << 40)
  List.filled_by(count, _ => guestheap.allocate_array(edit region, pixels, 4, edit allowance))
}

fn brighten(edit region: [u8], start: Size, pixels: Size) {
  for at in start + 3..start + 4 * pixels by 4 { region[at] = region[at] +% 16 }
}

fn free(edit region: [u8], address: Size) -> Error? {
  refusal(allowance => guestheap.free(edit region, address, edit allowance))
}

fn check(region: [u8]) -> Error? {
  refusal(allowance => guestheap.check(region, edit allowance))
}

fn no_row_is_lost(edit region: [u8]) {
  rows = get_rows(edit region, 70_000, 1022)
  for row in rows { region[row..row + 4088].fill(7) }
  brighten(edit region, rows[0], 1024)

  confirm(rows[1] == 8_393_776, "the second row is at 8,393,776")
  confirm_blamed(8_393_768, free(edit region, rows[1]), "freeing the second row")
  confirm_blamed(8_393_768, check(region), "the check")

  large = refusal(allowance => guestheap.allocate_array(edit region, 250, 1 << 20, edit allowance))
  confirm(large is some(:no_room(_)), "there's no room for a large array")
  confirm(
    rows[1..].all(row => region[row..row + 4088].all(byte => byte == 7)),
    "the later rows keep their pixels",
  )
}

fn every_call_blames_the_header(edit region: [u8]) {
  confirm(get_rows(edit region, 2, 6) == [8_389_680, 8_389_712], "the rows start the heap")
  brighten(edit region, 8_389_680, 8)

  measuring = refusal(allowance => guestheap.usable_size(region, 8_389_712, edit allowance))
  listing = refusal(allowance => guestheap.next_block(region, 8_389_680, edit allowance))
  confirm_blamed(8_389_704, measuring, "asking for the usable size")
  confirm_blamed(8_389_704, listing, "the listing")
  confirm_blamed(8_389_704, free(edit region, 8_389_712), "freeing the second row")
  confirm_blamed(8_389_704, check(region), "the check")
}

fn main() {
  var region = List.filled(512 << 20, u8(0))
  no_row_is_lost(edit region)
  every_call_blames_the_header(edit region)
}
