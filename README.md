# Made It as Written

This is a web app for recipe reviews, which keeps the cooks who followed a recipe apart from those who changed it, and so finds out which changes are improvements.

Editors post recipes. Cooks rate them, once for each way that they made one, and tick what they left out, doubled or replaced, or describe something else. The headline rating comes from those who changed nothing, and each single change is compared with it. A change "seems to help" once at least 3 cooks have made it alone, at least 3 have made the recipe as written, and its average is at least 0.3 stars higher. Cooks who tried it both ways can confirm it, and an editor can adopt it in a new version of the recipe. Anyone can read all of this without signing in. NOTES.md has the other rules.

## Trying it
Start the server from this folder. That also adds its first admin.

    ADMIN_EMAIL=you@example.com ADMIN_PASSWORD=a-long-password stet run

1. Open http://127.0.0.1:8080, press "Sign in or join", and sign in with that address and password.
2. Press "Post a recipe". Call it Toast, say that it serves 1 and takes 5 minutes, and name its ingredient bread. Press "Add an ingredient", and name that one butter. Write any method, and press "Post recipe".
3. Nobody rates their own recipe, so sign out from the menu under your name. Press "Sign in or join" and then "Create an account". Enter ann@example.com, the name Ann and the password a-long-password, and press "Join". There are no mail settings yet, so the server prints the mail with her code. Enter the code, and press "Join" again.
4. Open Toast and press "I made this". Choose 3 stars and "I made it as written", and press "Post review".
5. Press "I made it again". Choose 5 stars and "I changed something", tick "Doubled" beside the butter, and press "Post review".
6. Repeat steps 3 to 5 as bo@example.com, and again as cy@example.com.

Toast now has a headline rating of 3.0, from 3 cooks who changed nothing. Under "Changes that seem to help" is "Doubled the butter", with a lead of +2.0.

An admin makes other editors at /people, where any admin can also demote or disable any other.

## Unseen characters
These count as unseen: the control codes that aren't spaces (U+0000 to U+001F and U+007F to U+009F), and Unicode's default-ignorable characters. Those include the zero-width space, the joiners, the soft hyphen, the marks and overrides of direction, the byte order mark, the variation selectors, the tags and the Hangul fillers. Others may look blank too, such as the empty Braille cell U+2800, and are treated as ordinary characters.

Unseen characters are ignored when changes are compared, or when a change, a title, a method or an ingredient's name is tested for being blank. They're left out wherever a change is shown, apart from the joiners, variation selectors and tags that belong to an emoji or to a letter outside ASCII.

## What's proved
`stet prove` shows that these are true of the server, whatever it's sent.
- **Ratings are kept apart.** The headline counts exactly the reviews with no changes, and a change's rating counts exactly those with that change alone. A cook counts at most once in each. The averages, the bars and the counts of cooks agree with those reviews.
- **Advice follows the ratings.** A change seems to help exactly when it meets the test above. It's confirmed exactly when, besides that, the cooks who preferred it number at least four plus twice those who preferred the recipe as written. A recipe's card names the best such change.
- **A change's list is complete.** It has every review with that change, once each and newest first, and no others.
- **A review is saved as it was given,** with its stars, its comment and its changes, though a change may take an earlier cook's spelling, and a "something else" may be saved as the change that it spells out. A new review is only saved if the ingredients and method that it's sent with are still the recipe's.
- **A reviewed recipe keeps its ingredients,** and can't be deleted. A later edit to its title, introduction, servings or method is dated.
- **People keep to their roles.** Only its cook writes or alters a review, and only an admin removes another's, which is always counted. Only editors and admins change recipes, and nobody rates one that they posted or whose ingredients they changed.
- **Saved recipes are private.** Only their cook can change them, and they make no difference to what anyone else is sent of recipes, reviews or their own account.

The claims have the details, and a few smaller rules. Start with those in src/findings.stet, src/reviewing.stet and src/rules.stet.

The proofs trust Stet's libraries, such as its store and its sign-in, and say nothing of a call that panics or of how long one takes. They count two changes as one only if they're saved with the very same spelling. The rules of saving don't cover data from another release or a backup. Of that, the server only checks as it starts that each reviewed recipe is locked, that each review's changes fit its recipe, and that no cook has two reviews with the same changes.

## What's only tested
`stet test` runs the tests, and needs Node 22.15 or later and Chromium. They cover these things, which aren't proved.
- **The page** shows what the server sends, sends what a cook ticks, keeps drafts, warns a cook whose recipe has changed, and lets an editor read the ingredients that were set aside.
- **Spelling** is matched so that cooks who made the same change share a row, a cook can't repeat a way by spelling it differently, and each review reads as its cook typed it. No unseen character reorders a change or decides which change it is.
- **The other lists** have the right recipes and reviews in the right order, and so does a search. A cook is told the right thing to try next.
- **Valid requests are accepted, and none panics.** src/model.tests plays generated steps on the server and on a plain model, and other tests send random requests.
- **Nothing saved is lost** to an outdated screen, several people at once, a lost reply, a restart or an upgrade.
- **Email addresses stay hidden,** and no other reply gives away a cook's saved recipes. That nobody else changes the name on a cook's reviews is also checked on every save.
- **The server stays quick** with a long search, or with thousands of different changes to one recipe.
- **New versions, photos, accounts and roles** work as they should.

## Limits
- Anyone may join, with no quota, and nothing can check that a cook tells the truth or has only one account. Names needn't be unique, so an admin can't always tell whom to disable for a review.
- An editor can rate their own recipe if another editor reposts it as a new version.
- Several changes that are typed as one "something else" count as one. Near spellings, such as "Doubled the sugar." with a full stop, get rows of their own, and nobody can merge rows.
- Adopting "Doubled" turns a very long amount into "extra", for the editor to correct.
- A retired recipe can look current, since it isn't marked in My kitchen or where its original links to it.
- A comment of many short lines can fill a page of reviews, a change of just U+2800 has a blank row, and one with many combining marks can widen the review form past a phone's screen.
- On a phone, "Next page" stays at the foot of a change's list, and the suggestions for a new change can cover "Add change".
- An older recipe can have two ingredients whose names now count as one, such as "baker's sugar" with each shape of apostrophe. A change to the second is saved against the first, and an edit to the recipe is refused as "listed twice".
- An older, locked recipe with a row that looks wholly blank tells an editor who has typed nothing that their changes were set aside.

## The code
The server is in src/, the page is in site/, and the types and rules that both use are in share/. AGENTS.md says where to start.

Ratings are worked out from the reviews at each request. With 500 recipes and 55,000 reviews, the list of recipes took about 30 ms. A review is checked against all of its recipe's earlier changes and its cook's other reviews while other saves wait, which took about 75 ms with 4,000 long changes and ten of the longest reviews. With 21,000 long changes on one recipe, a change's list took about 30 ms, or 200 to 300 ms if no review had that spelling and all of the others had to be compared.

The page uses Stet's look, data table, pagination, sortable list, uploads, icons, dialog, toasts, tabs, menus and combobox. It leaves out MultiSelect, since a cook should see the earlier changes beside each ingredient without typing. Recipes and reviews are cards and prose, so they aren't data tables, and People is the starter's list.

## Putting it online
Stet's pages are experimental, and `stet doc KNOWN.pages` lists their known bugs.

For a hosting service, run `stet release --verify --target x86_64-linux-gnu` and then `stet deploy docker`, which adds a Dockerfile and out/backup. Ship everything in out/, and give it these settings. `stet doc DEPLOY BACKUPS` has the rest.
- HOST=0.0.0.0 serves other machines, and PORT is 8080 by default. HOSTS lists the names that people call it by, separated by commas, such as notes.example.com or a router's nas.lan or nas.fritz.box. The server refuses any other, apart from an address or a local name such as localhost.
- STET_BEHIND_PROXY=https says that a proxy in front of it handles TLS. With no proxy, as on a local network, set it to `none`. Passwords and cookies then travel unencrypted.
- DATA is the folder that it saves in, which has to be on a disk that lasts. After the first start, set DATA_THERE=1, so that it won't start empty if that disk is missing. Back it up with `out/backup --from FOLDER --to NEW_FOLDER`, and never with cp.
- ADMIN_EMAIL and ADMIN_PASSWORD add an admin. Use an address that's yours, since its mail can reset the password. If no admin can sign in, a new address adds another.
- SMTP is the mail relay's HOST:PORT, and SMTP_LOGIN is user:password@HOST if it needs a login. MAIL_FROM is the sender's address, and SITE_URL is where a mail's links lead.
