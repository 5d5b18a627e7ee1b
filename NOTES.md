# Notes

## Open questions
- **What about a change that isn't leaving out, doubling or replacing?** A cook who added chili didn't make it as written, and the brief gives them nothing to tick. So there's a fourth kind, "something else", which counts like any other change.
- **When does a change "seem to help"?** When at least 3 cooks made that change alone, at least 3 made the recipe as written, and the change's average is at least 0.3 stars higher. The averages are rounded first, as they're shown, so a real lead of just over 0.2 can be enough. That's a rule of thumb, and not a test of significance.
- **Do the ingredients unlock if every review is withdrawn?** No. Someone has reviewed the recipe, and others may have cooked from it.
- **May the method change after a review?** The brief locks only the ingredients, so it may. The recipe then tells readers when it did. Its title, introduction and servings may change too, and readers aren't told, though an introduction could say "use twice the salt". Those could be dated or locked as well.
- **What if a recipe is edited while its first cook is at the stove?** They're stopped only if the ingredients change after they've opened the review form. They aren't told of an earlier edit, or of one to the method, and nor are readers. Every edit could be dated instead.
- **May an editor rate a recipe that they've edited?** Yes, unless they posted it, even if they rewrote all of it. Everyone who has edited it could be barred.
- **May two cooks have the same name?** Yes, so a cook can sign their reviews "Admin", or as another cook does. Names could be made unique.
- **May a cook whose review was removed post it again?** Yes, until they're disabled. A removal could bar them from that recipe.
- **How much may strangers add?** There's no quota, and ann+2@example.com is an account apart from ann@example.com. So one person with three accounts can make a change seem to help, and each review can put 80 boxes on everyone's form until it's removed. Joining could be by invitation (share/joining.stet), or the form could offer only the commonest changes.
- **Should saved changes be merged when matching improves?** They aren't. A change that an earlier release saved in a spelling of its own, or as "something else", keeps its own row until its cook edits their review. An upgrade could merge them, but would be altering people's reviews.

## Rules that must always hold
### Who may do what
- A visitor can read the recipes, their ratings and their reviews, and can change nothing.
- A cook is anyone who has signed in. They can review a recipe, and edit or withdraw their own review.
- An editor can also post and edit recipes, and invite or disable cooks. Nobody else can change a recipe.
- An admin can do all that an editor can, gives out the roles, and can remove a review.
- Nobody else can see or change which recipes a cook has saved.
- Only editors and admins can see someone's email address.

### Ratings
- The headline rating is the average of all the cooks who changed nothing. A review with any change never enters it.
- A change's rating is the average of all the cooks who made that change and no other. A review with several changes is never evidence for any of them alone.
- A change is never said to help unless its cooks really rated the dish higher than those who changed nothing.
- Each change is shown with the number of cooks behind it.

### Reviews
- A cook counts once for each recipe.
- What a cook left out, doubled or replaced is saved as that, against that ingredient.
- Nobody can write or alter a review for someone else's account, or change the name on it.
- A review isn't counted for ingredients that have changed since its cook began it, unless they've been told.
- Only an admin can remove someone else's review, and the recipe then says how many have been removed.
- Nobody rates a recipe that they posted.
- What a review left out, doubled or replaced is one of that recipe's ingredients, and no ingredient is changed twice in one review.

### Recipes
- Once someone has reviewed a recipe, nobody can alter its ingredients, their amounts or their order, and nobody can delete it.
- If a reviewed recipe's method changes, the recipe says when it last did.

## Other rules
- A cook has to say whether they made it as written or changed something. There's no default.
- Changes that differ only in capitals, spacing, the shape of an apostrophe or characters that can't be seen are the same change, and keep the first cook's spelling. A review can't list one twice.
- A "something else" that spells out a change to one of the ingredients, such as "Doubled the sugar" or "Replaced the butter with oil", is saved as that change.
- A new change that has only such unseen characters is refused.
- An edited review keeps its first date.
- A review or a recipe that's being written or edited is kept on the device, until it's saved, canceled or discarded.
- An ingredient can't be replaced with itself.
- A recipe can't list two ingredients with the same name.
- “Top rated” goes by the headline rating, but recipes that fewer than 3 cooks have made as written come after the rest. “Needs cooks” starts with those that the fewest have made as written.
- A search looks for each word in a recipe's title and its ingredients' names.
- To improve a locked recipe, an editor posts a new version. It starts with no reviews, and the two link to each other.
- An editor can retire a recipe, and bring it back. A retired one leaves the list and takes no new reviews, but its link works, and its cooks can still edit or withdraw theirs.
- An admin's own review is counted as removed if they use Remove, and not if they withdraw it.
- A disabled cook's reviews still count, until an admin removes them.
- The page shrinks a recipe's photo to 1,200 pixels before it's sent, which also drops any record of where it was taken. Anything transparent becomes white.
