# Notes

## Open questions
- **What about a change that isn't leaving out, doubling or replacing?** A cook who added chili didn't make it as written, and the brief gives them nothing to tick. So there's a fourth kind, "something else", which counts like any other change.
- **When does a change "seem to help"?** When at least 3 cooks made that change alone, at least 3 made the recipe as written, and the change's average is at least 0.3 stars higher. That's a rule of thumb, and not a test of significance.
- **Do the ingredients unlock if every review is withdrawn?** No. Someone has reviewed the recipe, and others may have cooked from it.
- **May the method change after a review?** The brief locks only the ingredients, so it may. The recipe then tells readers when it did.

## Rules that must always hold
### Who may do what
- A visitor can read the recipes, their ratings and their reviews, and can change nothing.
- A cook is anyone who has signed in. They can review a recipe, and edit or withdraw their own review.
- An editor can also post and edit recipes, and invite or disable cooks. Nobody else can change a recipe.
- An admin can do all that an editor can, gives out the roles, and can remove a review.
- Nobody else can see or change which recipes a cook has saved.
- Only editors and admins can see someone's email address.

### Ratings
- The headline rating is the average of all the cooks who changed nothing. A review with any change never enters it.
- A change's rating is the average of all the cooks who made that change and no other. A review with several changes is never evidence for any of them alone.
- A change is never said to help unless its cooks really rated the dish higher than those who changed nothing.
- Each change is shown with the number of cooks behind it.

### Reviews
- A cook counts once for each recipe.
- What a cook left out, doubled or replaced is saved as that, against that ingredient.
- Nobody can write or alter a review in someone else's name.
- Only an admin can remove someone else's review, and the recipe then says how many have been removed.
- Nobody rates a recipe that they posted.
- What a review left out, doubled or replaced is one of that recipe's ingredients, and no ingredient is changed twice in one review.

### Recipes
- Once someone has reviewed a recipe, nobody can alter its ingredients, their amounts or their order, and nobody can delete it.
- If a reviewed recipe's method changes, the recipe says when it last did.

## Other rules
- A cook has to say whether they made it as written or changed something. There's no default.
- Changes that differ only in capitals or spacing are the same change, and keep the first cook's spelling. A review can't list one twice.
- A "something else" that spells out a change to one of the ingredients, such as "Doubled the sugar" or "Replaced the butter with oil", is saved as that change.
- An ingredient can't be replaced with itself.
- A recipe can't list two ingredients with the same name.
- “Top rated” goes by the headline rating, but recipes that fewer than 3 cooks have made as written come after the rest. “Needs cooks” starts with those that the fewest have made as written.
- A search looks for each word in a recipe's title and its ingredients' names.
- To improve a locked recipe, an editor posts a new version. It starts with no reviews, and the two link to each other.
- An editor can retire a recipe, and bring it back. A retired one leaves the list and takes no new reviews, but its link works, and its cooks can still edit or withdraw theirs.
- An admin's own review is counted as removed if they use Remove, and not if they withdraw it.
- A disabled cook's reviews still count, until an admin removes them.
- The page shrinks a recipe's photo to 1,200 pixels before it's sent, which also drops any record of where it was taken.
