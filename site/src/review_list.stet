// A recipe's reviews, with a tab for each way that they're counted.
import avatar { Avatar }
import calls
import icons { Icon }
import extra/data_table/pagination { Pagination }
import widgets/dialog
import widgets/relative_time { RelativeTime }
import widgets/tabs
import ../../share/ratings { Group, Rating }
import ../../src/moderation
import ../../src/paging { Paged }
import ../../src/recipes { RecipePage }
import ../../src/reviews { ListedReview, ReviewList, ShownReview }
import ./change_link { ChangeLink }
import ./stars { StarRow }
import ./wording

pub view Reviews(dish: RecipePage, list: ReviewList, edit group: Group, edit page: Int) {
  <section id="reviews">
    <h2>"Reviews"</h2>
    <Removals dish={dish}/>
    <tabs.Tabs
      id="groups"
      aria-label="Kinds of review"
      items={Group.all}
      selected={@group}
      on.select={
        @group = value
        @page = 1
      }
    >
      view label(tab) { "{title_of(tab)} ({list.counts[Int(tab)]})" }
    </tabs.Tabs>
    <tabs.Panel id="groups">
      <p class="muted">{how_counted(@group)}</p>
      if list.page.items.is_empty() { <p class="empty">"There are no such reviews yet."</p> }
      <ReviewPage dish={dish} listed={list.page} page={edit @page}/>
    </tabs.Panel>
  </section>
}

pub view Removals(dish: RecipePage) {
  if dish.removed_reviews > 0 {
    <p class="muted">
      "An admin has removed {dish.removed_reviews.with_noun("review", "reviews")} of this recipe."
    </p>
  }
}

pub view ReviewPage(dish: RecipePage, listed: Paged<ListedReview>, edit page: Int) {
  <ul class="reviews">
    for item in listed.items key (item.shown.cook_id, item.shown.id) {
      <ReviewItem recipe_id={dish.id} item={item}>
        if dish.may_moderate { <RemoveButton recipe_id={dish.id} shown={item.shown}/> }
      </ReviewItem>
    }
  </ul>
  if listed.last > 1 {
    <Pagination page={listed.number} page_count={listed.last} on.change={@page = value}/>
  }
}

table title_of(group: Group) -> Str {
  :as_written      => "As written"
  :one_change      => "One change"
  :several_changes => "Several"
}

table how_counted(group: Group) -> Str {
  :as_written      => "These cooks changed nothing. They alone make up the headline rating."
  :one_change      => "Each of these is evidence for the one change that its cook made."
  :several_changes => "These cooks changed several things, so these stars count toward no rating."
}

view ReviewItem(recipe_id: Text, item: ListedReview, children: view()) {
  shown = item.shown

  <li>
    <Avatar name={shown.cook}/>
    <div class="stack">
      <div class="row">
        <strong>{shown.cook}</strong>
        <small class="muted"><RelativeTime at={shown.written_at} is_past={true}/></small>
        children()
      </div>
      <RatingLine rating={shown.rating} recipe_id={recipe_id}/>
      if item.as_written_stars is some(stars) {
        <small class="muted as-written">"Gave it {wording.stars(stars)} as written"</small>
      }
      if not shown.comment.is_blank() { <p class="comment">{shown.comment.trim()}</p> }
    </div>
  </li>
}

view RemoveButton(recipe_id: Text, shown: ShownReview) {
  live decision = calls.deciding_on(shown)

  action remove() {
    skip if running

    is_sure = await dialog.confirm(
      "Remove the review by {shown.cook}?",
      detail: "This is for spam and abuse. Readers will be told that a review was removed.",
      accept: "Remove it",
      is_destructive: true,
    )
    if is_sure {
      await Server.moderation.remove_review(recipe_id, @decision.seen)
    }
  }

  <button
    class="ghost small end"
    aria-label="Remove the review by {shown.cook}: {wording.way(shown.rating.as_typed())}"
    on.click={remove()}
  >
    "Remove"
  </button>
}

// With a `recipe_id`, each change leads to its reviews.
pub view RatingLine(rating: Rating, recipe_id: Text? = none) {
  typed = rating.as_typed()

  <div class="row">
    <StarRow tenths={rating.stars * 10}/>
    if rating.changes.is_empty() {
      <span class="badge success"><Icon name={icons.check}/>"Made it as written"</span>
    }
    for at, change in rating.changes key change {
      <span class="badge">
        if recipe_id is some(id) {
          <ChangeLink recipe_id={id} change_id={change.id()}>{typed[at].label()}</ChangeLink>
        } else {
          <bdi>{typed[at].label()}</bdi>
        }
      </span>
    }
  </div>
}
