// The contract's months, and the anchor and backup that each may be derived from.
import csv
import time { YearMonth }
import ./input { Problem, problem_at }

// A month with no anchor is a front month, which settles from its own trades. A backup is a second
// anchor, for when the first can't serve.
pub data Link { month: YearMonth, anchor: YearMonth?, backup: YearMonth? = none }
pub Link is csv.Csv

// The workers start months in this order, and would wait for ever if an anchor or a backup came
// later.
pub type Chain { pub readonly links: List<Link> }
  claim has_each_month_once(@links)
  claim has_anchors_and_backups_first(@links)
  claim has_sound_backups(@links)

pub spec fn has_each_month_once(links: [Link]) -> Bool {
  every i, link in links {
    every j in 0..i { links[j].month != link.month }
  }
}

pub spec fn has_anchors_and_backups_first(links: [Link]) -> Bool {
  every i, link in links {
    (link.anchor is none or any j in 0..i { link.anchor == links[j].month })
      and (link.backup is none or any j in 0..i { link.backup == links[j].month })
  }
}

pub spec fn has_sound_backups(links: [Link]) -> Bool {
  every link in links {
    link.backup is none or (link.anchor is not none and link.backup != link.anchor)
  }
}

spec fn has_same_links(a: [Link], b: [Link]) -> Bool {
  (every link in a { b.has(link) }) and (every link in b { a.has(link) })
}

pub fn read(text: Str) -> Chain {
  // The chain is made from just the rows that were parsed.
  claim before check_and_order(rows, _) {
    csv.Reader.decode<Link>.calls.map(call => call.result) == rows.map(link => some(link))
  }

  claim if succeeds { check_and_order returned result }

  var links = List<Link>(), lines = List<Int>()
  input.with_rows(text, ["month", "anchor"], (edit rows) => {
    if not input.has_column(rows, "backup") { refuse_misspelled_backup(rows.names) }
    while rows.next() {
      links.push(input.decode<Link>(rows, allow_missing: ["backup"]))
      lines.push(rows.line)
    }
  })

  check_and_order(links, lines)
}

// Such a column would be ignored as an extra one, and its months would settle from later sources.
fn refuse_misspelled_backup(names: [Text]) fails Problem {
  if names.first_where(name => name.lower_ascii().contains("back")) is some(name) {
    fail Problem { message: "the header has \"{name}\" but no backup column" }
  }
}

// `lines` has the line of each link in the file.
fn check_and_order(links: [Link], lines: [Int]) -> Chain fails Problem {
  require lines.size == links.size

  // No month is lost, added or given another anchor or backup.
  claim if succeeds { has_same_links(result.links, links) }

  // A chain is refused only if it's empty, repeats a month, has a backup that's no second anchor,
  // or can't be settled in any order.
  claim if links.is_empty() or not has_each_month_once(links) or not has_sound_backups(links) {
    fails
  }

  claim every order: List<Link> {
    if not links.is_empty()
        and has_each_month_once(links)
        and has_sound_backups(links)
        and has_same_links(order, links)
        and has_anchors_and_backups_first(order) {
      succeeds
    }
  }

  if links.is_empty() { fail Problem { message: "there are no months" } }

  months = distinct_months(links, lines)
  for i, link in links { check_anchor_and_backup(link, lines[i], months) }

  ordered = put_in_order(links)
  prove every order: List<Link> {
    if has_same_links(order, links) and has_anchors_and_backups_first(order) {
      every link in links { ordered.has(link) }
    }
  } by {
    reaches_all(order, links, ordered, order.size)
  }

  refuse_circle(links, lines, ordered)
  Chain { links: ordered }
}

// Returns the chain's months, and refuses one that's listed twice.
fn distinct_months(links: [Link], lines: [Int]) -> Set<YearMonth> fails Problem {
  var months = Set<YearMonth>()
  for i, link in links {
    invariant every month: YearMonth {
      months.has(month) == any j in 0..i { links[j].month == month }
    }

    invariant has_each_month_once(links[..i])

    if months.has(link.month) { fail problem_at(lines[i], "{link.month} is listed twice") }
    months.add(link.month)
  }

  months
}

fn check_anchor_and_backup(link: Link, line: Int, months: Set<YearMonth>) fails Problem {
  if link.anchor is some(anchor) and not months.has(anchor) {
    fail problem_at(line, "the anchor {anchor} isn't in the chain")
  }

  backup = link.backup else return
  if link.anchor is none { fail problem_at(line, "a front month can't have a backup") }
  if link.anchor == backup {
    fail problem_at(line, "the backup {backup} is also the anchor")
  }

  if not months.has(backup) {
    fail problem_at(line, "the backup {backup} isn't in the chain")
  }
}

// Refuses the first month that `put_in_order` had to leave out.
fn refuse_circle(links: [Link], lines: [Int], ordered: [Link]) fails Problem {
  reached = Set.of(ordered.map(link => link.month))
  i = links.find_where(link => not reached.has(link.month)) else return
  has_backups = links.any(link => link.backup is not none and not reached.has(link.month))
  culprits = if has_backups { "anchors and backups" } else { "anchors" }
  fail problem_at(lines[i], "the {culprits} of {links[i].month} go round in a circle")
}

// Lists the front months, then each other month once its anchor and backup are listed. It leaves
// out any month whose anchors and backups lead to a circle.
fn put_in_order(links: [Link]) -> List<Link> {
  proved require has_each_month_once(links) and has_sound_backups(links)
  claim has_each_month_once(result) and has_anchors_and_backups_first(result)
  claim every link in links { result.has(link) == is_ready(link, result) }
  claim every link in result { links.has(link) }

  dependents = dependents_of(links)
  var ordered = links.filter(link => link.anchor is none), done = Set<YearMonth>(), next = 0
  while next < ordered.size {
    invariant every link in ordered { links.has(link) }
    invariant every link in links { ordered.has(link) == is_ready(link, ordered[..next]) }
    invariant every month: YearMonth {
      done.has(month) == any j in 0..next { ordered[j].month == month }
    }

    invariant has_each_month_once(ordered) and has_anchors_and_backups_first(ordered)

    month = ordered[next].month
    done.add(month)
    if dependents.get(month) is some(waiting) {
      freed = waiting.filter(link => is_done(link.anchor, done) and is_done(link.backup, done))
      prove has_each_month_once(freed)
      prove every link in freed { links.has(link) and is_ready(link, ordered[..next + 1]) }
      prove every link in freed { not is_ready(link, ordered[..next]) }
      prove every link in links {
        if is_ready(link, ordered[..next + 1]) and not is_ready(link, ordered[..next]) {
          freed.has(link)
        }
      }

      ordered.extend(freed)
    }

    next += 1
  }

  ordered
}

fn is_done(month: YearMonth?, done: Set<YearMonth>) -> Bool { done.has(month else return true) }

// Returns the links that have each month as their anchor or backup, in the file's order.
fn dependents_of(links: [Link]) -> Map<YearMonth, List<Link>> {
  proved require has_each_month_once(links) and has_sound_backups(links)
  claim are_dependents(result, links)

  var dependents = Map<YearMonth, List<Link>>()
  for i, link in links {
    invariant are_dependents(dependents, links[..i])

    if link.anchor is some(anchor) { dependents.get_or_insert(anchor, []).push(link) }
    if link.backup is some(backup) { dependents.get_or_insert(backup, []).push(link) }
  }

  dependents
}

spec fn are_dependents(dependents: Map<YearMonth, List<Link>>, links: [Link]) -> Bool {
  every month: YearMonth {
    waiting = links.filter(link => link.anchor == month or link.backup == month)
    if dependents.get(month) is some(found) { found == waiting } else { waiting.is_empty() }
  }
}

// Whether `link` could be settled once all of `settled` are.
spec fn is_ready(link: Link, settled: [Link]) -> Bool {
  (link.anchor is none or any other in settled { link.anchor == other.month })
    and (link.backup is none or any other in settled { link.backup == other.month })
}

// If there's any order with anchors and backups first, then `ordered` has its first `count` links.
proof fn reaches_all(order: [Link], links: [Link], ordered: [Link], count: Int) {
  require 0 <= count <= order.size
  require every link in links { ordered.has(link) == is_ready(link, ordered) }
  claim if has_same_links(order, links) and has_anchors_and_backups_first(order) {
    every i in 0..count { ordered.has(order[i]) }
  }

  if count > 0 { reaches_all(order, links, ordered, count - 1) }
}
