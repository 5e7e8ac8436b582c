// Two uses of the package: a whole sequence at once, and one that arrives in pieces.
import streaks { Finder, Limits, Streak }

// A loss outweighs a gain, so a region has to be over 60% G and C to have a positive total.
fn gc_score(base: u8) -> Int {
  if base is 'G' | 'C' { 2 } else { -3 }
}

fn print_gc_rich_regions(dna: Str) {
  // Even a lone G is a streak, so keep just the strong ones.
  for streak in streaks.find_limited(dna.bytes, gc_score, Limits(least_total: 10)) {
    Console.print("{describe("bases", streak)}: {dna[streak.start..streak.end]}")
  }
}

// Prose has long lines, and menus have short ones.
fn prose_score(line: Str) -> Int { line.words().count() - 4 }

fn print_article_lines(page: Str) {
  var finder = Finder.new()
  for line in page.lines() {
    finder.push(prose_score(line))
    for streak in finder.take_settled() { Console.print(describe("lines", streak)) }
  }

  for streak in finder.finish() { Console.print(describe("lines", streak)) }
}

fn describe(unit: Str, streak: Streak) -> Text {
  "{unit} {streak.start}..{streak.end} total {streak.total}"
}

const sample_page = """
  Home
  News | Sport
  The herons came back to the marsh in the first week of March.
  Photo: a heron
  By April there were forty nests in the alders along the dike.
  Share this
  Contact us
  """

fn main() {
  print_gc_rich_regions("ATTAGATGCGCCGAGCGGCTATTATACATTAACCGGCGCTAAT")
  print_article_lines(sample_page)
}
