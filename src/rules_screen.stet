// The screen on which the committee enters its rules.
import extra/term_ui as ui
import ./app { App }
import ./election { Election }
import ./explain

table Setting        | label: Str {
  title              | "Election"
  seats              | "Seats on the council"
  group              | "Smaller gender group"
  minimum            | "Minimum seats for that group"
  same_list_rule     | "Replace from the same list"
  next_quotient_rule | "Replace by the next quotient"
  vacancy_rule       | "Fill a vacated seat"
}

fn Setting.value(self, election: Election) -> Text {
  minimum = election.minimum
  match self {
    :title => election.title
    :seats => "{election.seats}"
    :group => minimum.group.plural
    :minimum => if minimum.seats == 0 { "no minimum" } else { "{minimum.seats}" }
    :same_list_rule => minimum.same_list_rule else "no such rule"
    :next_quotient_rule => minimum.next_quotient_rule else "no such rule"
    :vacancy_rule => election.vacancy_rule else "not named"
  }
}

fn Setting.help(self) -> Text {
  giving_way =
    "While the minimum isn't met, the member outside the group with the lowest quotient gives way."
  match self {
    :title => "This heads the printed working."
    :seats => "Each list's votes are divided by 1, 2, 3 and so on, and the seats go to the highest "
      + "quotients. A list that runs out of candidates is passed over."
    :group => "The gender that is in the minority in the workforce."
    :minimum => "If the group wins fewer seats than this, members are replaced under your rules."
    :same_list_rule => "{giving_way} {explain.method(:same_list)} This rule is tried first. "
      + "It applies once you name it."
    :next_quotient_rule =>
      "{giving_way} {explain.method(:next_quotient)} It applies once you name it."
    :vacancy_rule => "{explain.vacancy_method} Departures can be recorded once you name it."
  }
}

fn Setting.change(self, edit app: App) {
  match self {
    :title => app.ask(:title)
    :seats => app.ask(:seats)
    :group => app.change_group()
    :minimum => app.ask(:minimum)
    :same_list_rule => app.ask(:rule(:same_list))
    :next_quotient_rule => app.ask(:rule(:next_quotient))
    :vacancy_rule => app.ask(:vacancy_rule)
  }
}

pub fn show(edit app: App) {
  ui.panel("The committee's rules", gap: 1, padding: (1, 0), () => {
    app.selected_setting = ui.list("settings", Setting.all.size, app.selected_setting, index => {
      setting = Setting.all[index]
      ui.label(setting.label.pad_end(32) + setting.value(app.desk.official.election))
    })

    selected = Setting.all[app.selected_setting]
    ui.text(selected.help())
    if ui.is_pressed(:enter, help: "change") { selected.change(edit app) }
  })
}
