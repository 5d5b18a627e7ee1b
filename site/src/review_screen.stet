// Where a cook writes their review of a recipe, edits it or withdraws it.
import calls
import drafts
import editing { Draft }
import router
import widgets/dialog
import widgets/toasts
import ../../share/review { Entry, NewReview }
import ../../src/reviewing { Sheet }
import ./change_picker { tick }
import ./layout { CancelButton, NarrowPage }
import ./new_change { NewChangeDialog, Question }
import ./recipe_text { StepList }
import ./review_fields { ReviewFields }

view NewReviewScreen(id: Text) at "/recipes/{id}/review" in NarrowPage {
  live sheet = await Server.reviewing.sheet(id)

  <Heading title={@sheet.title}/>
  <AddForm sheet={@sheet}/>
}

// A draft belongs to its address, so each review has its own.
view EditReviewScreen(
  id: Text,
  review_id: Text,
) at "/recipes/{id}/review/{review_id}" in NarrowPage {
  live sheet = await Server.reviewing.sheet(id, review_id: review_id)

  <Heading title={@sheet.title}/>
  if @sheet.mine is some(mine) {
    <EditForm sheet={@sheet} review_id={review_id} mine={mine}/>
  }
}

view Heading(title: Text) {
  <title>"Review {title}"</title>
  <div><p class="eyebrow">"Your review"</p><h1>{title}</h1></div>
}

fn finish(recipe_id: Str, message: Str) {
  toasts.show(message, kind: :success)
  router.push("/recipes/{recipe_id}")
}

view AddForm(sheet: Sheet) {
  var draft = Draft<NewReview>.blank()
  var question: Question? = none
  var first_shown = sheet
  var method_warnings = 0

  // This isn't a preset, which would hold back a draft whose recipe has since changed.
  fn begin_from(shown: Sheet) {
    @draft.ingredients.set(shown.ingredients)
    @draft.method.set(shown.method)
  }

  <form
    edits={edit @draft}
    key={sheet.recipe_id}
    on.input={if @draft.ingredients.is_empty() { begin_from(@first_shown) }}
    on.submit={
      await Server.reviewing.add(sheet.recipe_id, form) catch error {
        if error.code != "changed_elsewhere" { fail error }

        // The cook's next press will count for the latest recipe. That may have changed again since
        // the server refused this one, so what they're told is worked out afresh.
        latest = await Server.reviewing.sheet(sheet.recipe_id)
        has_new_method = @draft.method.text() != latest.method
        warning = review.warning(@draft.ingredients.value() != latest.ingredients, has_new_method)
        begin_from(latest)
        if has_new_method { @method_warnings += 1 }
        fail calls.CallError { ..error, message: warning else error.message }
      }

      finish(sheet.recipe_id, "Thank you. Your review is in.")
    }
  >
    <drafts.Autosave name="review"/>
    <ReviewFields entry={edit @draft.entry} sheet={sheet} on.ask={@question = value}/>
    // The key opens this again at each warning, even if the cook has closed it.
    <details key={@method_warnings} open={@method_warnings > 0}>
      <summary>"The current method"</summary>
      <StepList method={sheet.method}/>
    </details>
    <footer>
      <CancelButton recipe_id={sheet.recipe_id}/>
      <button class="primary">"Post review"</button>
    </footer>
  </form>
  <NewChangeDialog
    question={edit @question}
    earlier={sheet.earlier}
    on.add={tick(edit @draft.entry, value)}
  />
}

view EditForm(sheet: Sheet, review_id: Text, mine: Entry) {
  var draft = Draft.of(mine)
  var question: Question? = none
  live decision = calls.deciding_on(mine)

  <form
    edits={edit @draft}
    key={review_id}
    on.submit={
      await Server.reviewing.update(sheet.recipe_id, review_id, form)
      finish(sheet.recipe_id, "Your review has been saved.")
    }
  >
    <drafts.Autosave name="edited review"/>
    <ReviewFields entry={edit @draft} sheet={sheet} on.ask={@question = value}/>
    <footer>
      <button
        type="button"
        class="ghost"
        on.click={
          if await dialog.confirm(
            "Withdraw your review?",
            accept: "Withdraw",
            is_destructive: true,
          ) {
            await Server.reviewing.withdraw(sheet.recipe_id, review_id, @decision.seen)
            form.reset()
            finish(sheet.recipe_id, "Your review has been withdrawn.")
          }
        }
      >
        "Withdraw review"
      </button>
      <CancelButton recipe_id={sheet.recipe_id}/>
      <button class="primary">"Save review"</button>
    </footer>
  </form>
  <NewChangeDialog
    question={edit @question}
    earlier={sheet.earlier}
    on.add={tick(edit @draft, value)}
  />
}
