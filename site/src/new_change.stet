// Asks for a change that isn't on the list. It's a dialog so that a review can't be posted with a
// change half typed, and so left out.
import calls
import text_search
import widgets/combobox
import widgets/dialog
import ../../share/changes { Change, Wording, replacing }
import ../../share/recipe { Food }
import ../../share/spelling

pub type Question = substitute_for(Food) | anything_else

pub view NewChangeDialog(edit question: Question?, earlier: List<Change>, on.add: Change) {
  if @question is some(asked) {
    <dialog.Dialog aria-label="Add a change" on.close={@question = none}>
      <NewChangeForm
        question={asked}
        earlier={earlier}
        on.add={
          on.add(value)
          @question = none
        }
        on.cancel={@question = none}
      />
    </dialog.Dialog>
  }
}

view NewChangeForm(question: Question, earlier: List<Change>, on.add: Change, on.cancel) {
  var typed = ""
  live answers = earlier_answers(question, earlier)
  live suggestions = @answers.filter(answer => text_search.contains(answer, @typed))

  fn add() {
    answer =
      Wording.of(spelling.tidy(@typed)) else fail calls.invalid(spelling.blank_message<Wording>)
    change = change_from(question, answer)

    // An earlier cook's box is ticked, so that the form doesn't offer one change twice. But if that
    // looks different, the server has to be sent this cook's words, to show on their review.
    same = earlier.first_where(it => it.is_same_as(change) and it.can_stand_for(change))
    on.add(same else change)
  }

  (prompt, hint) = words_for(question)

  <form on.submit={add()}>
    <h2>{prompt}</h2>
    <combobox.Combobox
      aria-label={prompt}
      text={@typed}
      options={@suggestions}
      on.input={@typed = value}
      on.pick={@typed = value}
      autofocus
    >
      view row(answer) { <bdi>{answer}</bdi> }
    </combobox.Combobox>
    <p class="muted">{hint}</p>
    <footer>
      <button type="button" on.click={on.cancel()}>"Back"</button>
      <button class="primary">"Add change"</button>
    </footer>
  </form>
}

fn words_for(question: Question) -> (Text, Text) {
  match question {
    :substitute_for(name) => (
      "What replaced the {name.label()}?",
      "Just name it, as in “olive oil”, so that the next cook can tick it too.",
    )
    :anything_else => (
      "What else did you change?",
      "Add one thing at a time, as in “Added chili” or “Halved the salt”.",
    )
  }
}

fn change_from(question: Question, answer: Wording) -> Change {
  match question {
    :substitute_for(name) => replacing(name, answer)
    :anything_else => :other(answer)
  }
}

fn earlier_answers(question: Question, earlier: [Change]) -> List<Text> {
  earlier.filter_map(change => match (question, change) {
    (:substitute_for(name), :replaced(swap)) if swap.ingredient == name =>
      some(swap.substitute.label())
    (:anything_else, :other(_)) => some(change.label())
    else => none
  })
}
