// Times the lattice on a long made-up speech. Its arguments are the minutes and the candidates.

import ./search

fn main() -> u8 {
  numbers = Env.args().map(arg => arg.to_int() else 0)
  if numbers.size != 2 or not 1 <= numbers[0] <= 1_000_000 or not 2 <= numbers[1] <= 1_000_000 {
    Log.line("usage: bench MINUTES CANDIDATES")
    return 2
  }

  report = search.run(numbers[0] * 60 * search.frames_per_second, numbers[1], seed: 1)
  links = report.links_offered
  Console.print(
    "{links.with_commas()} links, {report.words.with_commas()} words, {report.settles.with_commas()} settles"
  )
  Console.print(
    "at most {report.peak_links.with_commas()} of {report.max_links.with_commas()} links in use"
  )
  Console.print("growing: {ns_each(report.growing, links)} ns a link")
  Console.print(
    "sweeping: {ns_each(report.sweeping, links)} ns a link, and {report.longest_sweep} at the longest"
  )
  0
}

fn ns_each(total: Duration, count: Int) -> Text {
  (total.float_seconds() * 1e9 / F64(count)).to_fixed(1)
}
