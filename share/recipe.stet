// What an editor writes. A form shows the message that follows each `where`.
import ./spelling { is_filled_in }

pub type Title = Text where is_filled_in(it, 100), "Enter a title of up to 100 characters."
pub type Summary = Text where it.char_count() <= 400, "Keep the introduction to 400 characters."
pub type Servings = Int where 1 <= it <= 500, "Enter a number from 1 to 500."
pub type Minutes = Int where 1 <= it <= 100_000, "Enter a number from 1 to 100,000."
pub type Amount = Text where it.char_count() <= 40, "Keep the amount to 40 characters."
pub type Food = Text where is_filled_in(it, 100), "Name an ingredient, in up to 100 characters."

// Each line is a step.
pub type Method = Text where is_filled_in(it, 10_000), "Enter a method of up to 10,000 characters."

pub table Course | label: Str {
  main           | "Mains"
  soup           | "Soups"
  side           | "Sides"
  breakfast      | "Breakfast"
  baking         | "Baking"
  dessert        | "Desserts"
}

// The id only tells a form's rows apart. Reviews refer to an ingredient by its name.
pub data Ingredient { key id: Int, amount: Amount, name: Food }

// A label is what a reader is shown, with nothing unseen that could reorder it.
pub fn Food.label(self) -> Text { spelling.tidy(self) }

pub fn Ingredient.label(self) -> Text { ingredient_label(@amount, @name) }

// This also suits a row of a form, which may be too long or too empty to be an Ingredient.
pub fn ingredient_label(amount: Str, name: Str) -> Text { spelling.tidy("{amount} {name}") }

pub type Ingredients = List<Ingredient> where 1 <= it.size <= 60, "List from 1 to 60 ingredients."

// Whether two lists have the same names and amounts in the same order, whatever their rows' ids.
pub fn are_same_ingredients(a: [Ingredient], b: [Ingredient]) -> Bool {
  claim result
    == (a.size == b.size
      and every at in 0..a.size { a[at].name == b[at].name and a[at].amount == b[at].amount })

  if a.size != b.size { return false }
  for at, ingredient in a {
    if ingredient.name != b[at].name or ingredient.amount != b[at].amount { return false }
  }

  true
}

pub data Content {
  title: Title,
  summary: Summary,
  course: Course,
  servings: Servings,
  minutes: Minutes,
  ingredients: Ingredients,
  method: Method,
}
