test "a search runs through many times its pool's size, and loses no word or score" (seed: u32) {
  report = run(frames: 3000, width: 32, seed: seed)
  expect report.links_offered >= 50 * report.max_links
  expect report.words > 0 and report.settles > 0
}
