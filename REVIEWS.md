# Reviews

## 2027-01-08, of e5498c8
I read the server and the page, and tried them in scenes, in Chromium and on the built server. I found three bugs. None of them loses a review or puts a changed one in the headline.

These held up:
- Strangers and cooks calling what isn't theirs, twelve posts of one way at once, fifteen posts for nine free places, and a post repeated after the server was killed.
- Two tabs on one review, two editors on one recipe, lost replies, a recipe retired under an open form, old and discarded drafts, and a second cook on the same device.
- Links to changes with accents, emoji, `&`, `%`, `:` and NUL, made-up ids and page numbers, and searches with accents and curly apostrophes.
- A recipe with 60 long ingredients and 4,000 long changes, where a save took under 0.1 s, and 100-letter words on a phone.

### Bugs, worst first
**1. One cook can change what other cooks' reviews say, and removing that cook's review doesn't undo it.**
- Input: three cooks give a recipe 3 as written. Mal adds the something else `Baked it for \u{202e}15\u{202c} more minutes`, which has two unseen characters that reverse the text between them. It can be pasted into the form. The three then each report the plain `Baked it for 15 more minutes`, with 5 stars. An admin removes Mal's review.
- Right answer: their reviews and the advice say 15 minutes, as they typed. NOTES.md says that nobody can alter a review for someone else's account. It has them take the first cook's spelling, but this changes the meaning.
- What it did: in Chromium, all three reviews read "Baked it for 51 more minutes", and so does the table, with "Seems to help" from 3 cooks.
- With `\u{202e}olive oil` in place of the butter, cooks who report `olive oil` get "lio evilo", and the card reads "+2.0 Replaced the butter with (skooc 3) lio evilo". One of them sent the plain words again in an edit, after the removal. It succeeded, and saved the reversed ones.

**2. A new review is stopped for an edit to the ingredients that has been undone.**
- Input: Ann starts the first review of the banana bread. The editor removes its last row, "60 g walnuts", and saves, and then adds that row again just as it was, and saves. Ann posts. Removing and retyping the row in one save does the same.
- Right answer: it's posted. NOTES.md says "A new review isn't stopped for an edit that has been undone by the time it's posted", and the names, amounts and order are those that she saw.
- What it did: it refused, with "The editor has changed the ingredients. Check them against what you cooked." Nothing was lost, and a second press posted it.

**3. An unseen character can split one change into two rows.**
- Input: Ann adds the something else `Replaced the \u{200b} butter with lard`, with a zero-width space between two spaces. Then Bo replaces the butter with `lard`.
- Right answer: one row with 2 cooks. NOTES.md says that spacing and unseen characters don't make a different change, and that a something else that spells out a replacement is saved as that.
- What it did: the table has two rows that read "Replaced the butter with lard", with 1 cook each.

### For the owner to decide
I saw each of these. They may be meant, but could mislead someone.
- **Several changes in one something else count as one.** "Doubled the sugar and left out the walnuts" gets its own row, as a single change. Only the form's hint discourages it.
- **Near spellings split the evidence.** "Doubled the sugar." with a full stop is apart from the ticked change, and one cook can hold both. So are the Turkish "Ispanak" and "ıspanak", which differ only in a capital. Nobody can merge rows.
- **A made-up link can put its own words on a recipe's page.** `/recipes/ID/reviews?change=0:Call 555 for a prize` has them as its heading, under the recipe's title, and above "No review of this recipe has this change."
- **An editor can rate their own recipe if another editor reposts it.** A new version with nothing altered took 5 stars from the original's author into its headline.
- **Adopting "Doubled" can drop the amount.** "1 1/2 cups (360 ml), plus 2 tablespoons" becomes "extra" in the new version's form. The editor gets only the usual reminder to check.
- **Odd characters can spoil the page.** A change of just U+2800, a blank Braille cell, is accepted and has a blank row. Changes made of about 100 combining marks widen other cooks' review form past a phone's screen.
- **"Next page" on a phone stays at the foot of a change's list,** so the reader lands on that page's last reviews.

## 2027-01-08, a second review, of 5afb650
The code is the same as above, so I looked where that review didn't, in Chromium and on the built server. I found one more bug, which loses an editor's typing. Nothing that I tried lost a saved review or gave a wrong rating.

These held up:
- Photos that are rotated, 12,000 pixels wide, 3 pixels wide, empty or cut short, and leaving the page while one is being shrunk.
- Upgrades from the builds of 0b38e8e and 617b7a0, with a photo, a saved recipe, open tabs and drafts. A data file that was cut short also opened, with a warning.
- Two admins demoting or disabling each other at once, an editor tampering with an admin's invitation, joining with an invited address, restarts with another ADMIN_EMAIL, and a session that ends under a review.
- About 70 random runs of ticking changes or rearranging ingredients, with reloads and edits from elsewhere. Whatever was saved was what the form showed.
- Double clicks and double taps on the warning about a new method, typing before the script has loaded, markup in every part of a recipe or review that's text, and links to and adoption of changes to ingredients with odd names.
- The review form with 4,000 earlier changes, and People with 3,000 accounts.

I couldn't try out/backup or the Dockerfile, since this toolchain can't run `stet deploy docker`.

### Bugs
The number follows on from those above.

**4. The first review erases the ingredients that an editor has typed and not yet saved.**
- Input: on the unreviewed banana bread's edit form, an editor changes "butter" to "coconut oil", adds a row for "dark rum", and changes the method to "Mash with the coconut oil and rum." Before they save, Ann posts the first review. It's the same if they leave the draft, and come back to it after her review.
- Right answer: the ingredients are locked, but what was typed can still be read or copied, and the editor is told that it was set aside. NOTES.md says that a recipe that's being edited "is kept on the device, until it's saved, canceled or discarded", and they did none of those. The page does quote an edit whose recipe has been deleted.
- What it did: the typed rows went from the form and from the device. The page showed the old list under its usual notice, which says to post a new version and doesn't mention the edit. The new version's form had butter and no rum. "Save recipe" worked at the first press, and published a method that calls for coconut oil and rum beside a locked list that has neither.
- src/editor.tests expects the old list to come back and the rest to be saved, so that much is meant. It doesn't check what becomes of the typed rows.

### For the owner to decide
I saw each of these.
- **An admin can't always tell whom to disable.** NOTES.md lets a removed cook post again because an admin can disable them. But a review shows only a name, which anyone can copy. When a spammer took the name "ann", People had two of those, and nothing on the page said which had written the spam.
- **A comma spoils a search.** "bananas, walnuts" finds nothing, though the banana bread has both. Nor does "banana bread" if it's typed in quotes.
- **Suggestions can cover "Add change".** On a phone, with six earlier oils in place of the butter, typing "oil" hides both of the dialog's buttons. A press where "Add change" was puts "corn oil" in the field.
- **A retired recipe can look current.** Its original still says "There's a newer version", and its card in My kitchen isn't marked.
- **One comment can fill a page of reviews.** One with 1,000 short lines is shown whole, at over 21,000 pixels.
- **A replacement can be blank.** The something else `Replaced the jalapeño with \u{200b}` is saved as a replacement of that ingredient with just the unseen character.
- **An older recipe can have two ingredients that now count as one.** This is the gap that README.md names for another release's data. 0b38e8e accepted both "baker's sugar" and "baker’s sugar" in one recipe. After the upgrade, doubling the second is saved against the first, and even an edit to the minutes is refused as "listed twice".
