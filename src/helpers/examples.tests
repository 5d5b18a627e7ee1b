// The recipes, reviews and photo that the tests use.
import calls
import codec
import ../../share/changes { Change }
import ../../share/ratings { Stars }
import ../../share/recipe { Content, Ingredient }
import ../../share/review { Entry, NewReview }
import ../state { Recipe }

pub fn banana_bread() -> Content {
  Content {
    title: "Banana bread",
    summary: "A dark, damp loaf for the bananas that nobody got around to eating.",
    course: :baking,
    servings: 8,
    minutes: 75,
    ingredients: [
      Ingredient { id: 1, amount: "3", name: "ripe bananas" },
      Ingredient { id: 2, amount: "115 g", name: "butter" },
      Ingredient { id: 3, amount: "150 g", name: "sugar" },
      Ingredient { id: 4, amount: "250 g", name: "flour" },
      Ingredient { id: 5, amount: "1/2 tsp", name: "cinnamon" },
      Ingredient { id: 6, amount: "60 g", name: "walnuts" },
    ],
    method: "Mash the bananas with the butter and sugar.\n\nFold in the rest.\nBake for an hour.",
  }
}

pub fn with_more_butter() -> Content {
  var content = banana_bread()
  content.ingredients[1].amount = "200 g"
  content
}

pub fn lentil_soup() -> Content {
  Content {
    title: "Lentil soup",
    summary: "",
    course: :soup,
    servings: 4,
    minutes: 35,
    ingredients: [
      Ingredient { id: 1, amount: "200 g", name: "red lentils" },
      Ingredient { id: 2, amount: "1", name: "lemon" },
      Ingredient { id: 3, amount: "", name: "salt" },
    ],
    method: "Simmer the lentils until they collapse.\nSeason with the lemon and salt.",
  }
}

// The banana bread as the store has it, once Edie has posted it.
pub fn bread_row() -> Recipe {
  Recipe { content: banana_bread(), editor_id: "edie", posted_at: Moment.epoch() }
}

pub fn entry(stars: Stars, made: List<Change> = [], comment: Text = "") -> Entry {
  Entry { stars, cooking: if made.is_empty() { :as_written } else { :changed(made) }, comment }
}

pub fn bread_review(stars: Stars, made: List<Change> = []) -> NewReview {
  bread = banana_bread()
  NewReview { ingredients: bread.ingredients, method: bread.method, entry: entry(stars, made) }
}

pub fn one_pixel() -> calls.Upload<3_000_000> {
  png = "iVBORw0KGgoAAAANSUhEUgAAAAEAAAABCAYAAAAfFcSJAAAADUlEQVR42mP8z8DwHwAFBQIAX8jx0gAAAABJRU5ErkJggg=="
  bytes = codec.from_base64(png) else panic("that's Base64")
  calls.Upload { client_file_name: "loaf.png", client_content_type: "image/png", bytes }
}
