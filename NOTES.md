# Notes

## Open questions
There are none.

## Rules that must always hold
### Who may do what
- A visitor can read the recipes, their ratings and their reviews, and can change nothing.
- A cook is anyone who has signed in. They can review a recipe, and edit or withdraw their own reviews.
- An editor can also post and edit recipes, and invite or disable cooks. Nobody else can change a recipe.
- An admin can do all that an editor can, and gives out the roles. Only an admin can remove someone else's review, and the recipe then says how many have been removed.
- Nobody can write or alter a review for someone else's account, or change the name on it.
- Nobody rates a recipe that they posted, or whose ingredients they changed.
- Nobody else can see or change which recipes a cook has saved.
- Only editors and admins can see someone's email address.

### Ratings
- The headline rating is the average of all the reviews that changed nothing. A review with any change never enters it.
- A change's rating is the average of all the reviews that have that change and no other. A review with several changes is never evidence for any of them alone.
- A cook counts at most once in a recipe's headline rating, and at most once in each change's rating.
- Each change is shown with the number of cooks behind it, and is never said to help unless they really rated the dish higher than those who changed nothing.
- A change's more, same and fewer count exactly the cooks who now hold both an as-written review and one with that change alone, each against their own stars.
- A change is Confirmed exactly when, by the reviews that are saved now, it seems to help and its "more" is at least four plus twice its "fewer".
- A change's list has only that recipe's saved reviews that have that change, and none of them twice. The bars above it add up to the number of cooks beside them, and give the average that's shown.

### Reviews
- A cook holds at most ten reviews of a recipe, and one for each way that they made it. A way is a set of changes, in any order and any spelling, and as written is one.
- Each review is edited, withdrawn or removed alone, and each removal counts as one.
- What a cook left out, doubled or replaced is saved as that, against that ingredient, which is one of the recipe's. No ingredient is changed twice in one review.
- A new review isn't counted for ingredients or a method that changed since its cook began it, unless they've been told.

### Typed words
- A review's changes read as its cook typed them, apart from capitals, spacing and apostrophes, whatever anyone else has typed.
- No unseen character reorders a change's words or the text beside them, wherever it's shown and whenever it was saved.
- Unseen characters never decide whether a change is blank, or which change it is.

### Recipes
- Once someone has reviewed a recipe, nobody can alter its ingredients, their amounts or their order, and nobody can delete it, even if every review is withdrawn.
- If a reviewed recipe's title, introduction, servings or method changes, the recipe says when that part last did, and nothing else moves that date.
- What an editor has typed can be read until they save, cancel or discard it.

## Other rules
### Writing a review
- A cook has to say whether they made it as written or changed something. There's no default, and a new form starts blank.
- Each row of the form shows the five earlier replacements, or other changes, that the most cooks reported, and any that's ticked. A cook counts once for a change, and the writer's own other reviews count too. "Show N more" reveals the rest of that row, and what's suggested as they type draws on every earlier change.
- An ingredient can't be replaced with itself, and a review can't list a change twice in any spelling.
- When an eleventh review or a repeated way is refused, whether it's posted or edited into, the form says why and keeps what was entered. A cook with ten reviews is told so in place of "I made it again", though the form still opens.
- A new review is stopped if the ingredients or the method have changed since its cook opened the form, and the message says which. The form has the current method and keeps what was entered, and the next press posts it. An edit that has been undone doesn't stop it, except that removing an ingredient's row and typing it again may. A draft from before methods were checked is stopped once, as if the method had changed. Editing a review is never stopped for this.
- An edited review keeps its first date.

### Spelling
- Changes that differ only in capitals, spacing, the shape of an apostrophe or unseen characters are the same change. Its row and the heading of its list have the first cook's spelling, and so does each review, unless that doesn't look like what its cook typed, as when it joins two emoji that they didn't. A cook can respell a change only if no other review has it, including their own, and its address works afterwards.
- A "something else" that spells out a change to one of the ingredients, such as "Doubled the sugar" or "Replaced the butter with oil", is saved as that change. Any other counts like the ticked ones.
- A change that an earlier release saved in a spelling of its own has its own row and list until its cook edits their review. It's still the same way of making the recipe, so they can't repeat it in today's spelling, and aren't told to try it.
- A change, a title, a method or an ingredient's name that has only spaces and unseen characters is refused as blank, and so is a something else that stops at "Replaced the butter with". One that an earlier release saved is still shown, and has to be filled in at the next edit of its review or recipe, unless it's an ingredient that's locked. A blank change isn't offered to other cooks.

### Drafts
- A review or a recipe that's being written or edited is kept on the device, until it's saved, canceled or discarded. Each review has its own draft.
- An unsaved edit from before cooks had several reviews isn't put back in its form. Its comment is shown under the form for a new review, to copy.

### A recipe's page
- Verdicts compare the rounded averages, so a real lead of just over 0.2 can be enough.
- Confirmed changes come before the others that seem to help, and a card shows the first. In the table the others say "Seems to help", and a change that nobody has tried both ways says "Nobody yet".
- The tabs count reviews. "Not counted" counts the cooks who have reviewed the recipe but hold no as-written review.
- Under "One change", a review also shows its cook's as-written stars, if they have any.
- A cook sees their own reviews below the ingredients and the method, newest first, with one line of each comment. My kitchen lists each one too.
- A cook who has reviewed a recipe and may add a review gets at most one suggestion. It's to make it as written if they hold no such review, and otherwise the first unconfirmed change that seems to help and that they haven't made alone.

### A change's list
- Anyone can choose a change beneath the headline, in the table, on a review or in their suggestion, even on a retired recipe, but not in My kitchen or in a tip beside an ingredient. That lists the reviews that have it, newest first and ten to a page, each as it looks under its tab. An admin can remove one from there.
- The list has an address of its own, and a way back to all the reviews. Above it are the change's name as it's saved, its average, its number of cooks and its bars, which are the same on every page. The table of changes is repeated under it.
- A review with several changes is listed under each, and is never counted in those figures. The page says how many weren't. So a change that's only been made along with others has a list, but no average.
- If no review has the change, the list says so under a fixed heading, and none of its address's words are on the page or in the tab's title.

### Editing a recipe
- A recipe can't list two ingredients with the same name.
- Saving a change to the names, amounts or order of the ingredients, even to their capitals or spacing, bars that editor from reviewing the recipe. That outlasts undoing it or ceasing to be an editor, and the page tells them why. Other edits bar nobody, and nor does typing a row again just as it was, in one save, or an edit from before this rule was released.
- If the first review arrives during an edit that changed the ingredients, the form says that those changes were set aside, and asks the editor to check the method. It shows their whole list, apart from empty rows, and the rest can still be saved.
- Beside the headline rating, the page names each of the title, introduction, servings and method that was edited after the first review. Each has the date of its latest edit, even if that put the old words back. Course, minutes and photo are never dated, and nor are edits from before their part was.
- To improve a locked recipe, an editor posts a new version, which can adopt any change that seems to help, confirmed or not. It starts with no reviews and no bars on its editors, and the two link to each other.
- An editor can retire a recipe, and bring it back. A retired one leaves the list and takes no new reviews, but its link works, and its cooks can still edit or withdraw theirs.
- The page shrinks a recipe's photo to 1,200 pixels before it's sent, which also drops any record of where it was taken. Anything transparent becomes white.

### Finding a recipe
- "Top rated" goes by the headline rating, but recipes that fewer than 3 cooks have made as written come after the rest. "Needs cooks" starts with those that the fewest have made as written.
- A search looks for each word in a recipe's title and its ingredients' names. A comma separates words, and other punctuation is ignored at either end of a word, but has to match inside one. Quotes don't make a phrase, and a search of only punctuation is like an empty one. Symbols, such as emoji, + and $, aren't punctuation.

### Removing reviews
- A cook whose review was removed may post again, since an admin can disable them. A disabled cook's reviews still count, until an admin removes them.
- An admin's own review is counted as removed if they use Remove, and not if they withdraw it.
