// The terms in which the claims bound a call's work, and the reason for each number. These aren't
// worked out from the code's constants, so a change to the code can't loosen a promise.

import ../heap/allowance { Allowance }
import ../heap/guards
import ../heap/words { read_word }
import ../quick/sealed
import ./guarding { is_strict }

// The steps that have been charged to an allowance.
pub inline spec fn spent(before: Allowance, after: Allowance) -> Int {
  before.steps_left - after.steps_left
}

pub spec fn is_enough(allowance: Allowance, region_size: Size) -> Bool {
  allowance.steps_left >= Allowance.for_any_call(region_size).steps_left
}

// Each size of block up to 496 bytes has its own list, so it takes no search. Its header takes 8.
pub const largest_one_step_request = 488

// A strict block is allowed up to 32 more bytes of the region, so this is promised for 32 fewer.
pub const largest_strict_one_step_request = 456

pub inline spec fn needs_no_search(region: [u8], size: Int) -> Bool {
  size <= if is_strict(region) { largest_strict_one_step_request } else { largest_one_step_request }
}

// How many times a call has checked a word. If a quick call gives up, the plain one checks the same
// words again, and both count. So does a guard.
pub spec fn words_checked() -> Int {
  read_word.calls.size + sealed.checked.calls.size + guards.first_change.calls.size
}

// The promise is that allocating, freeing or resizing checks no more words than its steps have paid
// for, and some spare ones. It's rule 2 in NOTES.md, and hosts choose their allowances by it.
//
// A step of a search checks a link, the header that it leads to, and the link back.
const words_per_step = 3

// These cover all but the search: the tables, the blocks' neighbors, and those in their lists. They
// are limits that were agreed with the owner, and not exact counts.
const spare_words = 60
const strict_spare_words = 75

pub inline spec fn words_paid_for(before: Allowance, after: Allowance) -> Int {
  words_per_step * spent(before, after)
}

pub inline spec fn words_promised(region: [u8], before: Allowance, after: Allowance) -> Int {
  words_paid_for(before, after) + if is_strict(region) { strict_spare_words } else { spare_words }
}

// The next budgets divide that promise among the functions behind a call.
//
// `allocate` and `free` try a quick call, and then perhaps the plain one. So each of the two is
// held to half of the spare words, which lets either be changed without looking at the other.
pub const spare_word_share = spare_words / 2

// Before the work on blocks starts, a call has been charged a step, and has checked the first word.
const first_step_credit = words_per_step - 1

pub const words_to_reserve = spare_word_share + first_step_credit

// Freeing keeps to its share even with the first word, and without what its step pays for.
pub const words_to_release = spare_word_share - 1

// Resizing has no quick call to share with.
pub const words_to_refit = spare_words + first_step_credit

// Moving away reserves a block, and finds the old one a place in a list. That takes 4 of these 8.
pub const words_to_move_away = words_to_reserve + 8

// Finding a list's front block takes 8 of these: up to 4 words of class bits, the list's head and
// its bit, and the block's header and backward link.
pub const words_to_find_a_front = 10

// A strict call first finds its block's guard, by the live bit, the header and the asked size.
// These come out of its further spare words.
pub const words_to_find_a_guard = 3

// `check` has a promise of its own. Its costliest step is for a block in a list, where it checks
// the header, the footer and both links, and the next block's header and live bit.
pub inline spec fn audit_words_paid_for(before: Allowance, after: Allowance) -> Int {
  6 * spent(before, after)
}

// No step pays for the first header, or for the head and the bit of each of the 128 lists. That's
// 257 words, which is rounded up for the audit, and again for the promise that `check` makes.
pub const words_to_audit = 260
pub const check_spare_words = 300
