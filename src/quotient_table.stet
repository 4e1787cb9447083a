// The table of quotients on the screen. It shows the part that the current step is about, or that
// the committee has moved it to.
import unicode
import extra/tui { Frame, Style }
import ./counted { CountedElection }
import ./election { Election }
import ./progress { Progress, quotient_at }
import ./quotient { Quotient }

const gap = 2
const cut_name_width = 14

data Column { list: Size, heading: Text, width: Int }

// `next_list` is where the following page starts, if the lists need more than one. If there are
// more rows, `up` and `down` are the divisors to ask for, to scroll by one.
pub type Page {
  rows: List<Size>,
  margin: Int,
  columns: List<Column>,
  pub readonly next_list: Size?,
  pub readonly up: Int?,
  pub readonly down: Int?,
}

// At every step, the table has a row for each seat, and all the rows of the printed ones.
pub fn count_rows(counted: CountedElection) -> Int {
  var reached = Progress.after(counted.count.steps)
  reached.follow(counted.term_steps)
  max(counted.election.seats, reached.divisor_count())
}

// Lays out the part of the table that has this list and divisor.
pub fn page(
  election: Election,
  reached: Progress,
  row_count: Int,
  list: Size,
  divisor: Int,
  size: (Size, Size),
) -> Page {
  (width, height) = size
  room = max(height - 1, 0)
  first_row = max(divisor - room, 0)
  end_row = min(first_row + room, row_count)
  var rows = List<Size>()
  for row in first_row..end_row { rows.push(row) }

  margin = unicode.display_width("÷{end_row}") + gap
  cell_widths =
    List.filled_by(election.lists.size, index => cell_width(election, reached, index, rows))
  all = headed_columns(election, cell_widths, width - margin)
  columns = visible(all, list, width - margin)
  next_list: Size? = if columns.size < all.size {
    (columns[0].list + columns.size) % all.size
  } else {
    none
  }

  up: Int? = if first_row > 0 { end_row - 1 } else { none }
  down: Int? = if end_row < row_count { end_row + 1 } else { none }
  Page { rows, margin, columns, next_list, up, down }
}

pub fn Page.draw(
  self,
  edit frame: Frame,
  election: Election,
  reached: Progress,
  highlighted: [Quotient],
) {
  if @up is not none { frame.put(0, 0, "↑", Style {}) }
  if @down is not none { frame.put(1, 0, "↓", Style {}) }
  for line, row in @rows { frame.put(0, line + 1, "÷{row + 1}", Style { dim: true }) }

  var left = @margin
  for column in @columns {
    // A number that doesn't fit ends in an ellipsis, so that it isn't read as a smaller one.
    width = min(column.width, frame.columns - left)
    frame.put(left, 0, unicode.truncate(column.heading, width), Style { bold: true })

    for line, row in @rows {
      shown = quotient_at(election, column.list, row)
      style = Style { ..style_of(reached, shown), reverse: highlighted.has(shown) }
      frame.put(left, line + 1, unicode.truncate(reached.cell(shown), width), style)
    }

    left += column.width + gap
  }
}

fn cell_width(election: Election, reached: Progress, list: Size, rows: [Size]) -> Int {
  rows.map(row => reached.cell(quotient_at(election, list, row)).size).max() else 0
}

// Names are whole if all the columns then fit, even if that leaves no room for the lists' numbers.
fn headed_columns(election: Election, cell_widths: [Int], width: Int) -> List<Column> {
  numbered = measure(cell_widths, list => election.numbered_name(list))
  if total_width(numbered) <= width { return numbered }

  unnumbered = measure(cell_widths, list => election.lists[list].name)
  if total_width(unnumbered) <= width { return unnumbered }

  measure(cell_widths, list => {
    unicode.truncate(election.numbered_name(list), "{list + 1} ".size + cut_name_width)
  })
}

fn measure(cell_widths: [Int], heading_of: fn(Size) -> Text) -> List<Column> {
  List.filled_by(cell_widths.size, list => {
    heading = heading_of(list)
    Column { list, heading, width: max(unicode.display_width(heading), cell_widths[list]) }
  })
}

fn total_width(columns: [Column]) -> Int { columns.sum(column => column.width + gap) - gap }

// Splits the columns into pages of this width, and returns the page that has the list.
fn visible(columns: [Column], list: Size, width: Int) -> List<Column> {
  var page = List<Column>(), used = 0
  for column in columns {
    if used + column.width > width {
      if column.list > list { break }
      page.clear()
      used = 0
    }

    page.push(column)
    used += column.width + gap
  }

  page
}

fn style_of(reached: Progress, shown: Quotient) -> Style {
  match reached.fates.get(shown) {
    some(:holds(_)) => Style { color: :green, bold: true }
    some(:lost(_) | :vacated(_) | :no_candidate) => Style { color: :red }
    none => Style {}
  }
}
