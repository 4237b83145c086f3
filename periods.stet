// Finds how far back the last words of a list keep repeating, for every period at once. It's the
// Z algorithm, run from the end of the list.

import ./pool { Word }

// Sets starts[period] to the first position from which each word is said again `period` words
// later, for as long as the list lasts. For "so no no no" they're 0, 1, 1 and 1.
pub fn find_period_starts(words: [Word], edit starts: [u32]) {
  proved require starts.size == words.size < 0xffff_ffff
  claim every period, start in starts { is_period_start(words, period, start) }

  starts.fill(0)

  // Of the periods done so far, `known` goes back the furthest, which is to `reach`.
  var known = 0, reach = words.size
  for period in 1..words.size {
    invariant every done in 0..period {
      done >= words.size or is_period_start(words, done, starts[done])
    }

    invariant if known == 0 { reach == words.size } else { repeats_from(words, known, reach) }

    // The words from `reach` on are the same as those `known` later, which have been compared.
    start = Int(starts[period - known]) - known
    if known > 0 and start > reach {
      starts[period] = u32(start)
      continue
    }

    reach = min(reach, words.size - period)
    while reach > 0 and words[reach - 1] == words[reach - 1 + period] {
      invariant repeats_from(words, period, reach)

      reach -= 1
    }

    starts[period] = u32(reach)
    known = period
  }
}

pub spec fn repeats_from(words: [Word], period: Int, start: Int) -> Bool {
  period >= 0
    and start >= 0
    and every at in start..words.size - period { words[at] == words[at + period] }
}

spec fn is_period_start(words: [Word], period: Int, start: Int) -> Bool {
  repeats_from(words, period, start)
    and start + period <= words.size
    and (start == 0 or words[start - 1] != words[start - 1 + period])
}
