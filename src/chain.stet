// The contract's months, and the anchor that each is derived from.
import csv
import time { YearMonth }
import ./input { Problem, problem_at }

// A month with no anchor is a front month, which settles from its own trades.
pub data Link { month: YearMonth, anchor: YearMonth? }
pub Link is csv.Csv

// Each month is there once, and comes after its anchor.
pub type Chain { pub readonly links: List<Link> }

pub fn read(text: Str) -> Chain {
  var links = List<Link>(), lines = Map<YearMonth, Int>()
  input.each_row<Link>(text, (link, line) => {
    if lines.has(link.month) { fail problem_at(line, "{link.month} is listed twice") }
    lines[link.month] = line
    links.push(link)
  })

  if links.is_empty() { fail Problem { message: "there are no months" } }
  for link in links {
    if link.anchor is some(anchor) and not lines.has(anchor) {
      fail problem_at(lines[link.month], "the anchor {anchor} isn't in the chain")
    }
  }

  ordered = anchors_first(links)
  reached = Set.of(ordered.map(link => link.month))
  if links.first_where(link => not reached.has(link.month)) is some(link) {
    fail problem_at(lines[link.month], "the anchors of {link.month} go round in a circle")
  }

  Chain { links: ordered }
}

// Lists the front months, then those derived from them, and so on. It leaves out any month whose
// anchors never lead to a front month.
fn anchors_first(links: [Link]) -> List<Link> {
  by_anchor = links.group_by(link => link.anchor)
  var ordered = links.filter(link => link.anchor is none), next = 0
  while next < ordered.size {
    if by_anchor.get(ordered[next].month) is some(derived) { ordered.extend(derived) }
    next += 1
  }

  ordered
}
