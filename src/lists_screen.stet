// The screen on which the committee enters the lists, their votes and their candidates.
import extra/term_ui as ui
import ./app { App }
import ./election { Gender, Person }

const list_columns = [
  ui.TableColumn { title: "List" },
  ui.TableColumn { title: "Votes", width: :fit, align: :right },
]

const candidate_columns = [
  ui.TableColumn { title: "No.", width: :fit, align: :right },
  ui.TableColumn { title: "Name" },
  ui.TableColumn { title: "Gender", width: :fixed(7) },
]

table key_to_add(gender: Gender) -> Char {
  :woman   => 'w'
  :man     => 'm'
  :diverse => 'd'
}

pub fn show(edit app: App) {
  if ui.is_pressed(:char('a'), help: "add list") { app.ask(:new_list) }
  if app.desk.official.election.lists.is_empty() {
    ui.panel(
      "Lists",
      height: :fill,
      padding: (1, 0),
      () => ui.text("Press a to add the first list."),
    )
    return
  }

  ui.row(() => {
    ui.panel("Lists", width: :percent(40), padding: (1, 0), () => lists(edit app))
    ui.panel("Candidates, in ballot order", padding: (1, 0), () => candidates(edit app))
  })

  if ui.is_pressed(:char('v'), help: "votes") { app.ask(:votes(app.selected_list)) }
  for gender in Gender.all {
    if ui.is_pressed(:char(key_to_add(gender)), help: "add {gender.name}") {
      app.ask(:new_candidate(app.selected_list, gender))
    }
  }
}

fn lists(edit app: App) {
  all = app.desk.official.election.lists
  selected = ui.table_list("lists", list_columns, all.size, app.selected_list, (row, column) => {
    if column == 0 {
      ui.label(app.desk.official.election.numbered_name(row))
    } else {
      ui.label("{all[row].votes}", align: :right)
    }
  })

  app.selected_list = selected

  if ui.is_pressed(:right, help: "candidates") { ui.focus("candidates") }
  if ui.is_pressed(:enter, help: "rename") { app.ask(:list_name(selected)) }
  if ui.is_pressed(:char('x'), help: "remove") { app.dialog = :removal(:list(selected)) }
}

fn candidates(edit app: App) {
  all = app.desk.official.election.lists[app.selected_list].candidates
  count = all.size
  rank = ui.table_list("candidates", candidate_columns, count, app.selected_rank, (row, column) => {
    match column {
      0 => ui.label("{row + 1}", align: :right)
      1 => ui.label(all[row].name)
      else => ui.label(all[row].gender.name)
    }
  })

  app.selected_rank = rank

  if ui.is_pressed(:left, help: "lists") { ui.focus("lists") }
  if count == 0 { return }

  person = Person { list: app.selected_list, rank }
  if ui.is_pressed(:enter, help: "rename") { app.ask(:candidate_name(person)) }
  if ui.is_pressed(:char('g'), help: "gender") { app.ask_gender(person) }
  if rank > 0 and ui.is_pressed(:char('+'), help: "move up") { app.move(person, rank - 1) }
  if rank + 1 < count and ui.is_pressed(:char('-'), help: "move down") {
    app.move(person, rank + 1)
  }

  if ui.is_pressed(:char('x'), help: "remove") { app.dialog = :removal(:candidate(person)) }
}
