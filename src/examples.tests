// The recipes that the tests cook from.
import ../share/recipe { Content, Ingredient }

pub fn banana_bread() -> Content {
  Content {
    title: "Banana bread",
    summary: "A dark, damp loaf for the bananas that nobody got around to eating.",
    course: :baking,
    servings: 8,
    minutes: 75,
    ingredients: [
      Ingredient { id: 1, amount: "3", name: "ripe bananas" },
      Ingredient { id: 2, amount: "115 g", name: "butter" },
      Ingredient { id: 3, amount: "150 g", name: "sugar" },
      Ingredient { id: 4, amount: "250 g", name: "flour" },
      Ingredient { id: 5, amount: "1/2 tsp", name: "cinnamon" },
      Ingredient { id: 6, amount: "60 g", name: "walnuts" },
    ],
    method: "Mash the bananas with the butter and sugar.\n\nFold in the rest.\nBake for an hour.",
  }
}

pub fn lentil_soup() -> Content {
  Content {
    title: "Lentil soup",
    summary: "",
    course: :soup,
    servings: 4,
    minutes: 35,
    ingredients: [
      Ingredient { id: 1, amount: "200 g", name: "red lentils" },
      Ingredient { id: 2, amount: "1", name: "lemon" },
      Ingredient { id: 3, amount: "", name: "salt" },
    ],
    method: "Simmer the lentils until they collapse.\nSeason with the lemon and salt.",
  }
}
