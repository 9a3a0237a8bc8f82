// The scripts that several files of tests use, and the way that they all write short ones.

// In a short listing, " / " stands for a line break.
pub fn in_lines(listing: Str) -> Text { listing.replace(" / ", "\n") }

pub const payment = "function pay 2 / r2 = wait / r2 = act charge r0 r1 / return r2"

// What `payment` waits in, if it's started with [730155, 1999].
pub const payment_record: List<u8> = [0xb6, 0x48, 0x56, 0x83, 0xe7, 0x80, 0x68, 0xe2, 0x98]

pub const inner_wait =
  "function f 0 / r0 = call g / return r0 / function g 0 / r0 = wait / return r0"

pub const two_questions = """
  function pay 1
    r1 = act balance r0
    r2 = call ask r1
    r3 = call ask r2
    r3 = act charge r0 r2 r3
    return r3
  function ask 1
    r1 = act say r0
    r1 = wait
    return r1
  """

// It prompts again after any interrupt.
pub const asking = """
  function ask 2
  again:
    r2 = act prompt
    r0 = wait catch r2 silent
    return r0
  silent:
    r3 = act sorry r0 r2
    jump again
  """

pub const helpline: Str = embed "../demo/helpline.script"

const hash = 11

// On the helpline, these give the account 730155, and then ask to pay 1999 cents from it.
pub const keys_to_menu: List<Int> = [7, 3, 0, 1, 5, 5, hash]
pub const keys_to_confirmation: List<Int> = keys_to_menu + [2, 1, 9, 9, 9, hash]
