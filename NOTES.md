# Notes

## Open questions
None. The owner's answers to the earlier ones are under "Decided by the owner".

## Rules that must always hold
### Who may do what
- A visitor can read the recipes, their ratings and their reviews, and can change nothing.
- A cook is anyone who has signed in. They can review a recipe, and edit or withdraw their own reviews.
- An editor can also post and edit recipes, and invite or disable cooks. Nobody else can change a recipe.
- An admin can do all that an editor can, gives out the roles, and can remove a review.
- Nobody else can see or change which recipes a cook has saved.
- Only editors and admins can see someone's email address.

### Ratings
- The headline rating is the average of all the reviews that changed nothing. A review with any change never enters it.
- A change's rating is the average of all the reviews that have that change and no other. A review with several changes is never evidence for any of them alone.
- A change is never said to help unless its cooks really rated the dish higher than those who changed nothing.
- Each change is shown with the number of cooks behind it.
- A cook counts at most once in a recipe's headline rating, and at most once in each change's rating.
- A change's more, same and fewer count exactly the cooks who now hold both an as-written review and one with that change alone, each against their own stars. A review with several changes never enters them.
- A change is Confirmed exactly when, by the reviews that are saved now, it seems to help and its "more" is at least four plus twice its "fewer".
- The bars above a change's list add up to the number of cooks beside them, and give the average that's shown.

### Reviews
- A cook holds at most ten reviews of a recipe, and one for each way that they made it. A way is a set of changes, in any order and any spelling, and as written is one.
- Each review is edited, withdrawn or removed alone, and each removal counts as one.
- What a cook left out, doubled or replaced is saved as that, against that ingredient.
- Nobody can write or alter a review for someone else's account, or change the name on it.
- A review's changes read as its cook typed them, apart from capitals, spacing and apostrophes, whatever anyone else has typed.
- No unseen character reorders a change's words or the text beside them, wherever it's shown and whenever it was saved.
- Unseen characters never decide whether a change is blank, or which change it is.
- A new review isn't counted for ingredients or a method that changed since its cook began it, unless they've been told.
- Only an admin can remove someone else's review, and the recipe then says how many have been removed.
- Nobody rates a recipe that they posted, or whose ingredients they changed.
- What a review left out, doubled or replaced is one of that recipe's ingredients, and no ingredient is changed twice in one review.
- A change's list has only that recipe's saved reviews that have that change, and none of them twice.

### Recipes
- Once someone has reviewed a recipe, nobody can alter its ingredients, their amounts or their order, and nobody can delete it.
- What an editor has typed can be read until they save, cancel or discard it.
- If a reviewed recipe's title, introduction, servings or method changes, the recipe says when that part last did, and nothing else moves that date.

## Other rules
### Decided by the owner
- A change that isn't leaving out, doubling or replacing is "something else", and counts like any other.
- A change "seems to help" when at least 3 cooks made it alone, at least 3 made the recipe as written, and its average is at least 0.3 stars higher. Verdicts compare the rounded averages, so a real lead of just over 0.2 can be enough.
- Confirmed changes come before the others that seem to help, and a card shows the first. Either kind can be adopted.
- The tabs count reviews. "Not counted" counts the cooks who have reviewed the recipe but hold no as-written review.
- Under "One change", a review also shows its cook's as-written stars, if they have any.
- An eleventh review is refused, and so is posting or editing into a way that another of the cook's reviews has. The form says why, and keeps what was entered.
- Anyone can choose a change beneath the headline, in the table or on a review, even on a retired recipe. That lists the reviews that have it, newest first and ten to a page, each as it looks under its tab. An admin can remove one from there.
- A review with several changes is listed under each, and is never counted in the figures above the list. The page says how many weren't.
- Above that list are the change's name, its average, its number of cooks and its bars, which are the same on every page. It has an address of its own, and a way back to all the reviews.
- If no review has the change, the list says so under a fixed heading, and none of its address's words are on the page or in the tab's title. Otherwise the change is named as it's saved.
- A recipe's page shows a cook their own reviews, newest first, below the ingredients and the method, and My kitchen lists each one. Each has its own draft.
- A cook who has reviewed a recipe and may add a review gets at most one suggestion. It's to make it as written if they hold no such review, and otherwise the first unconfirmed change that seems to help and that they haven't made alone. The form still starts blank.
- The ingredients stay locked even if every review is withdrawn.
- A reviewed recipe's title, introduction, servings and method may be edited. Beside the headline rating, the page names each that was, with the date of its latest edit, even if that put the old words back. Course, minutes and photo are never dated.
- A new review is stopped if the ingredients or the method have changed since its cook began it, and the message says which. The form has the current method and keeps what was entered, and the next press posts it. Editing a review is never stopped for this.
- A new review isn't stopped for an edit that has been undone by the time it's posted, except that removing an ingredient's row and typing it again may still stop it once.
- A cook isn't told of edits made before they opened the form.
- Whoever has saved a change to the names, amounts or order of a recipe's ingredients can never review it, even after undoing that or ceasing to be an editor, and the page tells them why. Other edits bar nobody, and nor do those from before this rule was released. A new version inherits no bars.
- Each row of the review form shows the five earlier replacements, or other changes, that the most cooks reported, and any that's ticked. A cook counts once for a change, and the writer's own other reviews count too, as they do for spelling. "Show N more" reveals the rest of that row. Suggestions draw on every earlier change.
- Anyone may join, with no quota.
- Names needn't be unique.
- A cook whose review was removed may post again, since an admin can disable them.
- Saved changes aren't merged by an upgrade. One that an earlier release saved in a spelling of its own keeps its own row until its cook edits their review.
- Whatever else REVIEWS.md raised in its two reviews of 2027-01-08, and these notes don't rule out, stays as it is.

### The rest
- Correcting only the capitals or spacing of an ingredient bars that editor too. Removing a row and typing it again just as it was, in one save, doesn't.
- Edits to a title, an introduction or servings from before those were dated have no date, and aren't mentioned.
- A draft review from before methods were checked doesn't say which method its cook saw. So it's stopped once, as if the method had changed.
- A cook has to say whether they made it as written or changed something. There's no default.
- Changes that differ only in capitals, spacing, the shape of an apostrophe or characters that can't be seen are the same change, and keep the first cook's spelling. A review can't list one twice.
- If that spelling doesn't look like what a later cook typed, as when it joins two emoji that they didn't, their own review shows their own words. The row, and the heading of its list, have the first cook's.
- A "something else" that spells out a change to one of the ingredients, such as "Doubled the sugar" or "Replaced the butter with oil", is saved as that change.
- A change that has only spaces and unseen characters is refused, and so is a something else that stops at "Replaced the butter with". One that an earlier release saved is still listed, and has to be reworded before its review can be edited. A blank one isn't offered to other cooks.
- A title, a method or an ingredient's name that has only spaces and unseen characters is refused, as a blank one is. A recipe that was saved with one has to have it filled in at its next edit, unless it's an ingredient that's locked.
- An edited review keeps its first date.
- Ways are matched whatever spelling an earlier release saved. So a cook can't repeat such a change in today's spelling, and isn't told to try it.
- A cook can respell a change only if no other review has it, including their own.
- A cook with ten reviews is told so, in place of "I made it again". The form for a new review still opens, and refuses when it's posted.
- A change that's only been made along with others has a list, but no average.
- The table of changes is repeated under a change's list, to choose another from. The change in a cook's suggestion can be chosen too, but not one in My kitchen or a tip beside an ingredient.
- A change's address still works after the change is respelled. A spelling that has its own row has its own list.
- The list of a cook's own reviews shows one line of each comment.
- In the table, a helpful change that isn't confirmed still says "Seems to help", and one that nobody has tried both ways says "Nobody yet".
- An unsaved edit from before cooks had several reviews isn't put back in its form. Its comment is shown under the form for a new review, to copy.
- A review or a recipe that's being written or edited is kept on the device, until it's saved, canceled or discarded.
- If the first review arrives during an edit that changed the ingredients, the form says that those changes were set aside, and asks the editor to check the method. It shows their whole list, apart from empty rows, and the rest can still be saved.
- An ingredient can't be replaced with itself.
- A recipe can't list two ingredients with the same name.
- “Top rated” goes by the headline rating, but recipes that fewer than 3 cooks have made as written come after the rest. “Needs cooks” starts with those that the fewest have made as written.
- A search looks for each word in a recipe's title and its ingredients' names. A comma separates words, and other punctuation is ignored at either end of a word, but has to match inside one. Quotes don't make a phrase, and a search of only punctuation is like an empty one. Symbols, such as emoji, + and $, aren't punctuation.
- To improve a locked recipe, an editor posts a new version. It starts with no reviews, and the two link to each other.
- An editor can retire a recipe, and bring it back. A retired one leaves the list and takes no new reviews, but its link works, and its cooks can still edit or withdraw theirs.
- An admin's own review is counted as removed if they use Remove, and not if they withdraw it.
- A disabled cook's reviews still count, until an admin removes them.
- The page shrinks a recipe's photo to 1,200 pixels before it's sent, which also drops any record of where it was taken. Anything transparent becomes white.
