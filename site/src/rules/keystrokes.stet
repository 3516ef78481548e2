// What one slip of the thumb can do to a number as it's typed.

// One character is left out or typed twice, or two neighbors that differ are swapped.
pub spec fn is_mistyping(typed: [u8], meant: [u8]) -> Bool {
  any at in 0..meant.size {
    (before, key, after) = (meant[..at], meant[at], meant[at + 1..])
    typed == before + after
      or typed == before + [key, key] + after
      or (after.size > 0 and after[0] != key and typed == before + [after[0], key] + after[1..])
  }
}

pub fn is_one_keystroke_from(typed: [u8], meant: [u8]) -> Bool {
  claim result == is_mistyping(typed, meant)

  for at in 0..meant.size {
    var left_out: List<u8> = copy meant, doubled: List<u8> = copy meant
    _ = left_out.remove(at)
    doubled.insert(at, meant[at])
    if typed == left_out or typed == doubled { return true }

    if at + 1 < meant.size and meant[at] != meant[at + 1] {
      var swapped: List<u8> = copy meant
      swapped.swap(at, at + 1)
      if typed == swapped { return true }
    }
  }

  false
}
