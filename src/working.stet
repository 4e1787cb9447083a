// The full working, as plain text to print and post.
import unicode
import extra/prompt/tables
import extra/tui
import ./allocation { allocate }
import ./count { Count }
import ./election { Election }
import ./explain { Explanation }
import ./explain_term
import ./progress { Progress, legend, quotient_at, term_legend }
import ./recount { Comparison }
import ./roster { Roster }
import ./term { Term, term_after }

const page_width = 78
const column_gap = 2
const max_lists_per_table = 4
const divisor_heading = "Divisor"

pub fn text(election: Election) -> Text {
  count = allocate(election)
  reached = Progress.after(count.steps)
  var sections: List<Text> = [
    heading(election.title, "="),
    heading("Rules", "-") + rules(election),
    heading("Lists and votes", "-") + lists(election),
    heading("Quotients", "-") + quotients(election, reached),
    heading("Steps", "-") + steps(count.steps.map(step => explain.step(election, step))),
    outcome(election, count, reached),
  ]

  if term_after(election, count) is some(term) {
    sections += term_sections(election, term, reached)
  }

  sections.join("\n")
}

// These follow the election's result, so that no departure changes a line of its working.
fn term_sections(election: Election, term: Term, elected: Progress) -> List<Text> {
  rule = election.vacancy_rule else panic("a term has a rule")
  var sections: List<Text> = [
    heading("Filling a vacated seat", "-") + paragraph("{rule}: {explain.vacancy_method}"),
  ]

  taken = term.steps()
  var reached = copy elected
  reached.follow(taken)
  if reached.fates != elected.fates {
    sections.push(
      heading("Quotients after the departures", "-") + quotients(election, reached, term_legend)
    )
  }

  if not taken.is_empty() {
    told = taken.map(step => explain_term.step(election, step))
    sections.push(heading("Departures", "-") + steps(told))
  }

  if term.has_outcome() {
    today = summary(explain_term.today(election, term))
    sections.push(today + "\n" + member_table(election, reached, "Came in under"))
  }

  if term.paused_at() is none {
    sections.push(heading("Substitutes", "-") + substitutes(election, term.roster))
  }

  sections
}

fn substitutes(election: Election, roster: Roster) -> Text {
  if roster.filled_positions().is_empty() { return paragraph(explain_term.nobody_sits) }

  var rows: List<List<Text>> = [["Seat", "Member", "Substitute"]]
  for index in roster.filled_positions() {
    vacancy = roster.vacancy(election, index)
    member = election.candidate(vacancy.before.holder).name
    rows.push(["{index + 1}", member, explain_term.substitute(election, vacancy)])
  }

  paragraph(explain_term.about_substitutes) + "\n" + fitted_table(rows, [:right])
}

// The warning is at both ends, so that neither the first page nor the last can pass for the result.
pub fn trial_text(trial: Election, comparison: Comparison) -> Text {
  warning = heading("TRIAL RECOUNT, NOT THE OFFICIAL RESULT", "*")
    + paragraph("Figures tried: {comparison.figures}. {comparison.effect}")
  "{warning}\n{text(trial)}\n{warning}"
}

fn heading(title: Str, line: Str) -> Text {
  "{paragraph(title)}{line.repeat(min(unicode.display_width(title), page_width))}\n"
}

// Wraps the words to the page, with `marker` hanging before the first line.
fn paragraph(words: Str, marker: Str = "") -> Text {
  run = tui.Run { text: explain.with_divisions_unbroken(words) }
  rows = tui.wrap([run], page_width - marker.size)
  lines = rows.map(row => "{row.map(piece => piece.text).join("").trim_end()}")
  "{marker}{lines.join("\n" + " ".repeat(marker.size))}\n".replace(explain.no_break, " ")
}

// If the table is too wide for the page, its widest columns are narrowed and their cells wrapped.
fn fitted_table(rows: [List<Text>], align: [unicode.Align] = []) -> Text {
  options = tables.Options { border: :borderless, align, width: page_width, has_header: false }
  tables.render(rows, options)
}

fn rules(election: Election) -> Text {
  opening = explain.opening(election)
  var section = paragraph("{opening.headline}. {opening.detail}")
  minimum = election.minimum
  if minimum.seats == 0 { return section }

  section += paragraph("At least {minimum.seats} must go to {minimum.group.plural}.")
  for index, rule in minimum.rules() {
    order = if index == 0 { "Replacements follow" } else { "Failing that, they follow" }
    section += paragraph("{order} {rule.name}: {explain.method(rule.method)}", "- ")
  }

  section
}

fn lists(election: Election) -> Text {
  var section = "Votes in all: {election.lists.sum(list => i128(list.votes))}\n"
  for list in election.lists {
    section += "\n" + paragraph("{list.name}: {explain.counted(list.votes, "vote", "votes")}")
    for rank, candidate in list.candidates {
      section += paragraph("{candidate.name} ({candidate.gender.name})", numbered(rank))
    }
  }

  section
}

fn numbered(index: Size) -> Text { "{index + 1}. ".pad_start(5) }

fn quotients(election: Election, reached: Progress, marks: Str = legend) -> Text {
  var section = "{marks}\n"
  all_lists = List.filled_by(election.lists.size, list => list)
  for lists_shown in all_lists.chunks(lists_per_table(election, reached)) {
    var rows: List<List<Text>> = [
      [divisor_heading] + lists_shown.map(list => election.lists[list].name),
    ]
    for row in 0..reached.divisor_count() {
      cells = lists_shown.map(list => reached.cell(quotient_at(election, list, row)))
      rows.push(["÷ {row + 1}"] + cells)
    }

    section += "\n" + fitted_table(rows)
  }

  section
}

// As many as fit side by side without wrapping a number. Their names may wrap.
fn lists_per_table(election: Election, reached: Progress) -> Int {
  var widest = divisor_heading.size
  for row in 0..reached.divisor_count() {
    for list in 0..election.lists.size {
      widest = max(widest, reached.cell(quotient_at(election, list, row)).size)
    }
  }

  min((page_width - divisor_heading.size) / (widest + column_gap), max_lists_per_table)
}

fn steps(explained: [Explanation]) -> Text {
  var section = ""
  for index, told in explained {
    marker = numbered(index)
    section += paragraph(told.headline, marker) + paragraph(told.detail, " ".repeat(marker.size))
  }

  section
}

fn outcome(election: Election, count: Count, reached: Progress) -> Text {
  ending = summary(explain.ending(election, count))

  // A council that's unfinished could be taken for the result.
  if count.paused_at is not none { return ending }
  ending + "\n" + member_table(election, reached, "Replacement under")
}

fn summary(told: Explanation) -> Text { heading(told.headline, "-") + paragraph(told.detail) }

fn member_table(election: Election, reached: Progress, rule_heading: Str) -> Text {
  var rows: List<List<Text>> = [["Seat", "Member", "Gender", "List", rule_heading]]
  for index, member in reached.members {
    if member.has_departed {
      rows.push(["{index + 1}", "(vacant)", "", "", ""])
      continue
    }

    holder = member.seat.holder
    rows.push([
      "{index + 1}",
      election.candidate(holder).name,
      election.candidate(holder).gender.name,
      election.lists[holder.list].name,
      member.rule else "",
    ])
  }

  fitted_table(rows, [:right])
}
