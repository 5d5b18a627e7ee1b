# Reviews

## 2027-01-08, of e5498c8
I read the server and the page, and tried them in scenes, in Chromium and on the built server. I found three bugs. None of them loses a review or puts a changed one in the headline.

These held up:
- Strangers and cooks calling what isn't theirs, twelve posts of one way at once, fifteen posts for nine free places, and a post repeated after the server was killed.
- Two tabs on one review, two editors on one recipe, lost replies, a recipe retired under an open form, old and discarded drafts, and a second cook on the same device.
- Links to changes with accents, emoji, `&`, `%`, `:` and NUL, made-up ids and page numbers, and searches with accents and curly apostrophes.
- A recipe with 60 long ingredients and 4,000 long changes, where a save took under 0.1 s, and 100-letter words on a phone.

### Bugs, worst first
**1. One cook can change what other cooks' reviews say, and removing that cook's review doesn't undo it.**
- Input: three cooks give a recipe 3 as written. Mal adds the something else `Baked it for \u{202e}15\u{202c} more minutes`, which has two unseen characters that reverse the text between them. It can be pasted into the form. The three then each report the plain `Baked it for 15 more minutes`, with 5 stars. An admin removes Mal's review.
- Right answer: their reviews and the advice say 15 minutes, as they typed. NOTES.md says that nobody can alter a review for someone else's account. It has them take the first cook's spelling, but this changes the meaning.
- What it did: in Chromium, all three reviews read "Baked it for 51 more minutes", and so does the table, with "Seems to help" from 3 cooks.
- With `\u{202e}olive oil` in place of the butter, cooks who report `olive oil` get "lio evilo", and the card reads "+2.0 Replaced the butter with (skooc 3) lio evilo". One of them sent the plain words again in an edit, after the removal. It succeeded, and saved the reversed ones.

**2. A new review is stopped for an edit to the ingredients that has been undone.**
- Input: Ann starts the first review of the banana bread. The editor removes its last row, "60 g walnuts", and saves, and then adds that row again just as it was, and saves. Ann posts. Removing and retyping the row in one save does the same.
- Right answer: it's posted. NOTES.md says "A new review isn't stopped for an edit that has been undone by the time it's posted", and the names, amounts and order are those that she saw.
- What it did: it refused, with "The editor has changed the ingredients. Check them against what you cooked." Nothing was lost, and a second press posted it.

**3. An unseen character can split one change into two rows.**
- Input: Ann adds the something else `Replaced the \u{200b} butter with lard`, with a zero-width space between two spaces. Then Bo replaces the butter with `lard`.
- Right answer: one row with 2 cooks. NOTES.md says that spacing and unseen characters don't make a different change, and that a something else that spells out a replacement is saved as that.
- What it did: the table has two rows that read "Replaced the butter with lard", with 1 cook each.

### For the owner to decide
I saw each of these. They may be meant, but could mislead someone.
- **Several changes in one something else count as one.** "Doubled the sugar and left out the walnuts" gets its own row, as a single change. Only the form's hint discourages it.
- **Near spellings split the evidence.** "Doubled the sugar." with a full stop is apart from the ticked change, and one cook can hold both. So are the Turkish "Ispanak" and "ıspanak", which differ only in a capital. Nobody can merge rows.
- **A made-up link can put its own words on a recipe's page.** `/recipes/ID/reviews?change=0:Call 555 for a prize` has them as its heading, under the recipe's title, and above "No review of this recipe has this change."
- **An editor can rate their own recipe if another editor reposts it.** A new version with nothing altered took 5 stars from the original's author into its headline.
- **Adopting "Doubled" can drop the amount.** "1 1/2 cups (360 ml), plus 2 tablespoons" becomes "extra" in the new version's form. The editor gets only the usual reminder to check.
- **Odd characters can spoil the page.** A change of just U+2800, a blank Braille cell, is accepted and has a blank row. Changes made of about 100 combining marks widen other cooks' review form past a phone's screen.
- **"Next page" on a phone stays at the foot of a change's list,** so the reader lands on that page's last reviews.
