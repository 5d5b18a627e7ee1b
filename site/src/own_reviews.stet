// The reader's own reviews of a recipe.
import ../../src/recipes { RecipePage }
import ./review_list { RatingLine }
import ./wording

pub view OwnReviews(dish: RecipePage) {
  <section>
    <h2>"Your reviews"</h2>
    <ul class="own">
      for mine in dish.my_reviews key mine.id {
        <li>
          <div class="stack">
            <RatingLine rating={mine.rating} recipe_id={dish.id}/>
            if not mine.comment.is_blank() { <p class="excerpt">{mine.comment.trim()}</p> }
            <div class="row muted">
              <small>"You gave it {wording.stars(mine.rating.stars)}."</small>
              <small>{wording.day(mine.written_at)}</small>
            </div>
          </div>
          <a
            class="button small"
            aria-label="Edit your review: {wording.way(mine.rating.as_typed())}"
            href="/recipes/{dish.id}/review/{mine.id}"
          >
            "Edit"
          </a>
        </li>
      }
    </ul>
  </section>
}
