fn period_starts(words: [Word]) -> List<u32> {
  var starts = List.filled(words.size, u32(0xffff_ffff))
  find_period_starts(words, edit starts)
  starts
}

expect period_starts([]).is_empty()
expect period_starts([9, 7, 7, 7]) == [0, 1, 1, 1]
expect period_starts([9, 1, 2, 1, 2, 1]) == [0, 5, 1, 3, 1, 1]
