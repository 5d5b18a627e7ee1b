# Made It as Written

Recipe reviews that keep the cooks who followed the recipe apart from those who changed it. Editors post recipes. Cooks rate them, once for each way that they made one, and tick what they left out, doubled or replaced. The headline rating comes from those who changed nothing, and each single change is compared with it. Cooks who tried it both ways can confirm a change, and an editor can adopt one that helps in a new version of the recipe. Anyone can read it without signing in, and choose a change to read the reviews behind it.

A change "seems to help" once at least 3 cooks have made it alone, at least 3 have made the recipe as written, and its average is at least 0.3 stars higher. NOTES.md has the other rules.

## Starting it
    ADMIN_EMAIL=you@example.com ADMIN_PASSWORD=a-long-password stet run

Open http://127.0.0.1:8080, sign in as that admin, and post a recipe. Make other editors at /people, where any admin can also demote or disable any other. Cooks join with a code that's mailed to them, which is printed if there are no mail settings. You'll need a second account to write a review, since nobody rates their own recipe.

    stet test     # needs Node 22.15 or later, and Chromium
    stet prove

## Unseen characters
These count as unseen: the control codes that aren't spaces (U+0000 to U+001F and U+007F to U+009F), and Unicode's default-ignorable characters. Those include the zero-width space, the joiners, the soft hyphen, the marks and overrides of direction, the byte order mark, the variation selectors, the tags and the Hangul fillers. Others may look blank too, such as the empty Braille cell U+2800, and are treated as ordinary characters.

Unseen characters are ignored when changes are compared, or when a change, a title, a method or an ingredient's name is tested for being blank. They're left out wherever a change is shown, apart from the joiners, variation selectors and tags that belong to an emoji or to a letter outside ASCII.

## What's proved
Of the ratings and reviews that the server sends (src/findings.stet, counted_once.stet, spread.stet, recipes.stet, catalog.stet and reviews.stet):
- A recipe's headline rating, on its page and on its card, counts exactly its saved reviews that have no changes. The bars beneath it and the number on the "As written" tab agree with it. "Not counted" is the number of different cooks who have a review, but none as written.
- The table has one row for each change that someone made alone, and no others. A row counts exactly that recipe's reviews that have that change and no other. A review with several changes moves neither the headline nor any row.
- A cook counts at most once in the headline, and at most once in each change's rating.
- Averages are rounded to the nearest tenth. A change "seems to help" exactly when at least 3 cooks made it alone, at least 3 made the recipe as written, and its rounded average is at least 0.3 stars higher. Before rounding, a lead of 0.3 is always enough, and one of 0.2 never is.
- "Both ways" counts exactly the cooks who reviewed the recipe both as written and with that change alone, by whether they gave the change more stars, the same or fewer. A change is Confirmed exactly when it seems to help and "more" is at least four plus twice "fewer".
- The confirmed changes come first and then the others that seem to help, each from the best rated down. A card has the best confirmed one, or else the best of the others, and has none only if none helps.
- Each review under a tab is a saved one that belongs under that tab, with its cook's name. One with a single change comes with its cook's as-written stars, if they have any. A cook is sent all of their own reviews of the recipe.
- A recipe comes with its saved count of removals, and the dates when its title, introduction, servings and method were revised.
- A change's list has exactly that recipe's saved reviews that have the change, once each, newest first and ten to a page. Two different changes never share an address.
- A list only ever comes with a change that one of the recipe's reviews has, whatever its address says. There's no list only if no review has the change, in any spelling.
- The figures above that list cover all of its pages, and count exactly the reviews with that change alone. "Not counted" there is the number that have other changes too. The bars add up to the number of cooks, and give the average.

Of writing a review (src/reviewing.stet and reported_changes.stet):
- A review that's added or edited is saved with its cook's stars, their comment and just the changes that they reported, and no other review is touched. Each change keeps its kind, its ingredient and its words, though it may take an earlier cook's spelling. A "something else" that spells out another change may be saved as that. No substitute or something else is saved that has only spaces and unseen characters.
- A new review is only saved if the ingredients and method that it's sent with are still the recipe's.
- A cook who made a recipe as written can always add their review, unless they already have an as-written one or ten in all, they posted the recipe or changed its ingredients, it's retired, or its ingredients or method have changed since they began. A row that was removed and typed again counts as changed here, even if it reads the same.
- Withdrawing or removing a review takes away that one alone.

Of every save, including any kind that's added later (src/state.stet):
- A review locks its recipe, and nothing else does. A lock is never lifted, and a locked recipe keeps its ingredients and isn't deleted.
- An edit to a locked recipe's title, introduction, servings or method sets that part's own date, and nothing else moves that date.
- Only an editor or an admin changes a recipe, or someone else's name. A recipe stays in the name of whoever posted it, and they never review it.
- Whoever changes the names, amounts or order of a recipe's ingredients is barred from reviewing it, and no review of theirs is saved for it after that. A bar is never lifted, no other edit makes one, and a new recipe or version starts with none.
- Only its cook writes or alters a review, or changes their saved recipes.
- A cook never gets an eleventh review of a recipe, or two that are saved with the same changes in any order.
- Only an admin removes another's review. The recipe's count of removals rises by one for each, and otherwise only if an admin removes their own.
- What a review leaves out, doubles or replaces is an ingredient of its recipe, and none is changed twice. No recipe lists an ingredient twice, and a retired one takes no new reviews.
- No recipe is given a title, a method or an ingredient's name that has only spaces and unseen characters.

Of saved recipes (src/privacy.stet):
- Whichever recipes a cook has saved, each query gives everyone else the same answer. For the list of people, the photos and the replies to saves, that's only tested. A new query needs its own proof there.

### Where the proofs stop
- They trust Stet's libraries, such as its store and its sign-in, and say nothing of a call that panics, or of how long one takes.
- The rules of saving don't cover data from another release or a backup. When the server starts, it only checks that each reviewed recipe is locked, that each review's changes fit its recipe, and that no cook has two reviews of a recipe with the same changes.
- That nobody else changes the name on a cook's reviews isn't proved, but is checked on every save.
- The proofs count two changes as one only if they're saved with the very same spelling. They trust the code that matches spellings and says which characters are unseen (share/spelling.stet), and the code that words a change's label. So it isn't proved that cooks who made the same change share a row, or that a review reads as its cook typed it.

## What's only tested
- That the page shows what the server sends, keeps drafts, and sends what a cook ticks with the ingredients and method that they began from. Nothing about the page is proved.
- That a cook who is stopped is told which of those changed and can read the method, and that a barred one is told why.
- Which earlier changes the review form shows, and which it keeps behind "Show N more".
- Which spellings are the same, that a cook's change joins an earlier one, that a link finds a change that's been respelled, and that a cook can't repeat a way by spelling it differently.
- That no unseen character reorders a change on any screen, or decides which change it is, that joined emoji and letters stay joined, and that a review shows its cook's own words where the shared spelling looks different. share/changes.tests tries every unseen character, and src/unseen.tests opens data that was saved with some.
- That "Replaced the butter with" and nothing more is refused.
- That an editor can read the ingredients that a first review has set aside, and can save the rest.
- That none of a made-up address's words reach the page or its title.
- Which change a cook is told to try next, and that one who can't add a review is told nothing. src/suggestions.stet proves only that a suggestion suits the reviews that it's given.
- Which recipes are in a list and which reviews are under a tab, on each page and in what order, and the list of reviews in My kitchen.
- That a review's date is when it was first posted, which "newest first" goes by.
- That every other valid request is accepted. src/model.tests plays generated steps on the server and on a plain model.
- That no request panics. src/access.tests sends random ones, and src/random_edits.tests sends the edits of reviews, which that search can't get saved.
- What happens with an outdated screen, several people at once, a lost reply or a restart, and that data from when a cook had just one review still opens (src/upgrade.tests).
- That a review form has nothing of another cook's but the changes that they reported, that email addresses stay hidden, and that no mutation gives away a cook's saved recipes.
- That a long search, or a recipe with thousands of different changes, doesn't tie up the server (src/workload.tests).
- Searching, new versions, photos, accounts and who may give a role.

## Limits
- Anyone may join, with no quota, and nothing can check that a cook tells the truth or has only one account. Names needn't be unique, so an admin can't always tell whom to disable for a review.
- An editor can rate their own recipe if another editor reposts it as a new version.
- Several changes that are typed as one "something else" count as one. Near spellings, such as "Doubled the sugar." with a full stop, get rows of their own, and nobody can merge rows.
- Adopting "Doubled" turns a very long amount into "extra", for the editor to correct.
- A retired recipe can look current, since it isn't marked in My kitchen or where its original links to it.
- A comment of many short lines can fill a page of reviews, a change of just U+2800 has a blank row, and one with many combining marks can widen the review form past a phone's screen.
- On a phone, "Next page" stays at the foot of a change's list, and the suggestions for a new change can cover "Add change".
- An older recipe can have two ingredients whose names now count as one, such as "baker's sugar" with each shape of apostrophe. A change to the second is saved against the first, and an edit to the recipe is refused as "listed twice".
- An older, locked recipe with a row that looks wholly blank tells an editor who has typed nothing that their changes were set aside.

## The code
- share/ has the types that both sides use: recipes, changes and ratings.
- src/ is the server. Start at state.stet, access.stet and findings.stet. The .tests files beside them also drive the page.
- site/ is the page, which starts in site/src/app.stet.

Ratings are worked out from the reviews at each request. With 500 recipes and 55,000 reviews, the list of recipes took about 30 ms. A review is checked against all of its recipe's earlier changes and its cook's other reviews while other saves wait, which took about 75 ms with 4,000 long changes and ten of the longest reviews. With 21,000 long changes on one recipe, a change's list took about 30 ms, or 200 to 300 ms if no review had that spelling and all of the others had to be compared.

The page uses Stet's look, data table, pagination, sortable list, uploads, icons, dialog, toasts, tabs, menus and combobox. It leaves out MultiSelect, since a cook should see the earlier changes beside each ingredient without typing. Recipes and reviews are cards and prose, so they aren't data tables, and People is the starter's list.

## Putting it online
Stet's pages are experimental, and `stet doc KNOWN.pages` lists their known bugs.

For a hosting service, run `stet release --verify --target x86_64-linux-gnu` and then `stet deploy docker`, which adds a Dockerfile and out/backup. Ship everything in out/, and give it these settings. `stet doc DEPLOY BACKUPS` has the rest.
- HOST=0.0.0.0 serves other machines, and PORT is 8080 by default. HOSTS lists the names that people call it by, separated by commas, such as notes.example.com or a router's nas.lan or nas.fritz.box. The server refuses any other, apart from an address or a local name such as localhost.
- STET_BEHIND_PROXY=https says that a proxy in front of it handles TLS. With no proxy, as on a local network, set it to `none`. Passwords and cookies then travel unencrypted.
- DATA is the folder that it saves in, which has to be on a disk that lasts. After the first start, set DATA_THERE=1, so that it won't start empty if that disk is missing. Back it up with `out/backup --from FOLDER --to NEW_FOLDER`, and never with cp.
- ADMIN_EMAIL and ADMIN_PASSWORD add an admin. Use an address that's yours, since its mail can reset the password. If no admin can sign in, a new address adds another.
- SMTP is the mail relay's HOST:PORT, and SMTP_LOGIN is user:password@HOST if it needs a login. MAIL_FROM is the sender's address, and SITE_URL is where a mail's links lead.
