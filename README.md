# Made It as Written

Recipe reviews that keep the cooks who followed the recipe apart from those who changed it. Editors post recipes. Cooks rate them, and tick what they left out, doubled or replaced. The headline rating comes from those who changed nothing, each single change is compared with it, and an editor can adopt one that helps in a new version of the recipe. Anyone can read it without signing in.

NOTES.md has the rules, and the questions that SPEC.md leaves open.

## Starting it
    ADMIN_EMAIL=you@example.com ADMIN_PASSWORD=a-long-password stet run

Open http://127.0.0.1:8080, sign in as that admin, and post a recipe. Make other editors at /people. Cooks join with a code that's mailed to them, which is printed if there are no mail settings. You'll need a second account to write a review, since nobody rates their own recipe.

    stet test     # needs Node 22.15 or later, and Chromium
    stet prove

## What's proved
Of the sums, in src/findings.stet and share/ratings.stet:
- The headline rating counts exactly the reviews that have no changes.
- Every change that someone made alone is compared, and counts exactly the reviews that have that change and no other. A review with several changes moves neither the headline nor any change's rating.
- Averages are rounded to the nearest tenth. A change "seems to help" exactly when there are 3 cooks or more on each side and it leads by at least 0.3 stars, and its unrounded average is then higher too.
- A review that's accepted gets the stars that its cook gave, and as many changes as they reported.

Of every mutation, in src/state.stet:
- A review locks its recipe, a lock is never lifted, and a locked recipe keeps its ingredients and isn't deleted.
- Only an editor or an admin changes a recipe, and nobody reviews one that's in their own name.
- Only its cook writes or alters a review, or changes their saved recipes. Only an admin removes another's review, and that raises the recipe's count of removals.

## What's only tested
- That the sums are given the right recipe's reviews, and that the page shows their results, in the right order. Nothing about the page is proved.
- Which spellings count as the same change, and whether a review's changes fit its recipe. That fit is checked on every save.
- That people can do what they're allowed to, and what happens with an outdated screen, two people at once, a lost reply or a restart.
- That saved recipes and email addresses stay hidden.
- Searching, retiring, new versions, photos and accounts.

Nothing can check that a cook tells the truth, or has only one account.

## The code
- share/ has the types that both sides use: recipes, changes and ratings.
- src/ is the server. Start at state.stet, access.stet and findings.stet. The .tests files beside them also drive the page.
- site/ is the page, which starts in site/src/app.stet.

Ratings are worked out from the reviews at each request. With 500 recipes and 55,000 reviews, the list of recipes took about 30 ms.

The page uses Stet's look, data table, pagination, sortable list, uploads, icons, dialog, toasts, tabs, menus and combobox. It leaves out MultiSelect, since a cook should see the earlier changes beside each ingredient without typing. Recipes and reviews are cards and prose, so they aren't data tables, and People is the starter's list.

## Putting it online
Stet's pages are experimental, and `stet doc KNOWN.pages` lists their known bugs.

For a hosting service, run `stet release --verify --target x86_64-linux-gnu` and then `stet deploy docker`, which adds a Dockerfile and out/backup. Ship everything in out/, and give it these settings. `stet doc DEPLOY BACKUPS` has the rest.
- HOST=0.0.0.0 serves other machines, and PORT is 8080 by default. HOSTS lists the names that people call it by, separated by commas, such as notes.example.com or a router's nas.lan or nas.fritz.box. The server refuses any other, apart from an address or a local name such as localhost.
- STET_BEHIND_PROXY=https says that a proxy in front of it handles TLS. With no proxy, as on a local network, set it to `none`. Passwords and cookies then travel unencrypted.
- DATA is the folder that it saves in, which has to be on a disk that lasts. After the first start, set DATA_THERE=1, so that it won't start empty if that disk is missing. Back it up with `out/backup --from FOLDER --to NEW_FOLDER`, and never with cp.
- ADMIN_EMAIL and ADMIN_PASSWORD add an admin. Use an address that's yours, since its mail can reset the password. If no admin can sign in, a new address adds another.
- SMTP is the mail relay's HOST:PORT, and SMTP_LOGIN is user:password@HOST if it needs a login. MAIL_FROM is the sender's address, and SITE_URL is where a mail's links lead.
