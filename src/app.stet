// The state of the interface, and what the committee can do to it.
import ./desk { Desk }
import ./election { Election, Gender }
import ./fields { Field }

pub data Prompt { field: Field, text: Text, problem: Text = "" }

pub type Dialog = closed | prompt(Prompt)

pub data App { desk: Desk, selected_setting: Size = 0, dialog: Dialog = :closed }

pub fn App.new(take election: Election) -> App { App { desk: Desk.new(election) } }

pub fn App.ask(edit self, field: Field) {
  @dialog = :prompt(Prompt { field, text: field.initial_text(@desk.official) })
}

// An answer that's refused stays in its prompt, with the reason.
pub fn App.answer(edit self, prompt: Prompt) {
  @desk.change((edit election) => prompt.field.enter(edit election, prompt.text)) catch refusal {
    @dialog = :prompt(Prompt { ..prompt, problem: refusal.message })
    return
  }

  @dialog = :closed
}

// For a change that enters no name or number, and so can't be refused.
fn App.adjust(edit self, apply: fn(edit Election)) {
  @desk.change((edit election) => apply(edit election)) catch _ {
    panic("an adjustment keeps the election valid")
  }
}

fn next_gender(gender: Gender) -> Gender { Gender.all[(Int(gender) + 1) % Gender.all.size] }

pub fn App.change_group(edit self) {
  @adjust((edit election) => election.minimum.group = next_gender(election.minimum.group))
}
