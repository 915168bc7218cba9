# Swatchbook

Swatchbook is a web app in which a client's hair color recipe travels with her to a new colorist, while a salon's house blends keep their secrets.

A colorist records each visit as up to eight bowls, written in parts of products and of her own blends. A blend can hold other blends, and she marks each one open or closed. The client can then share that visit with another colorist until a date. That reader enters a weight, and gets the grams to measure out. An open blend is taken apart for her, but a closed one is listed as a premix, which she requests from its maker.

The reader can also carry the recipe on in her own book, and everyone can find her visits by a product or a blend that they used. [NOTES.md](NOTES.md) has the rules.

## An example
You need Stet, and Node 22.15 or later. Start the server from this folder. It needs no settings, and saves its data in data/.

    stet run

Open http://127.0.0.1:8080 in three separate browser profiles, since windows of one profile share a sign-in. Ana and Bea will be colorists, and Cleo their client.

1. **Each of them joins.** Press "Create an account". Enter her address (ana@example.com, bea@example.com or cleo@example.com), her name and the password `a-long-password`, and press "Join". The terminal prints the code that would have been mailed. Enter it, and press "Join" again.
2. **Ana and Bea become colorists.** Each follows "Open your formula book", enters any name in "Your salon", and presses "Open my formula book".
3. **Cleo chooses Ana.** She presses "Find a colorist", and then "Choose" beside Ana.
4. **Ana writes a closed blend.** Under "Shelf", she presses "Start with a dozen basics". Under "Blends", she presses "New blend", and names it Ember. To add a line, she types its name in "Add an ingredient", presses Enter and sets its parts. She adds 4 parts of 6R Red and 1 of 7G Golden Blonde, leaves "Keep it closed" on, and presses "Save blend".
5. **Ana records a visit.** Under "Book", she opens Cleo, presses "Record a visit", and enters Gloss as the service. She adds 1 part of Ember, 2 of 8N Light Blonde and 3 of Developer 20 vol, and presses "Save visit".
6. **Cleo shares it.** Under "My color", she opens Gloss and presses "Share with a colorist". She types Bea in "Colorist", picks her from the list, and presses "Share".
7. **Bea reads it.** Under "Book", she opens "Cleo: Gloss", and enters 100 in "Weight to mix".

Bea gets this recipe. She's never sent what's in Ember, and can press "Request" to ask Ana for some.

| Step | Amount | The scale reads |
|-|-|-|
| Ember, a premix | 16.7 g | 16.7 |
| 8N Light Blonde | 33.3 g | 50.0 |
| Developer 20 vol | 50.0 g | 100.0 |

## What you can rely on
These are proved of the server, for every input:
- A recipe's amounts add up to exactly the weight that was asked for, in tenths of a gram.
- What's in another colorist's closed blend makes no difference to a reader's recipe, list of what she'll need, copy or search, even when that blend is inside an open one.
- Only the client can share her visit. It's given only to her, the colorist who recorded it, and a reader whose share hasn't ended.

The proofs take Stet's store and sign-in on trust, and stop at the server's reply. So the forms, and all that the page shows, are only tested. It's also only tested that most allowed changes are accepted, and that a secret leaks by no other route. [The last section](#whats-proved-and-whats-only-tested) has the whole list.

## Limits
- "Add an ingredient" offers 60 matches at most, without saying so, and an exact name isn't put first.
- A new blend's draft that comes back a second time can have "Keep it closed" still off.
- A premix request that has just arrived takes the top place, where a maker may be about to answer another.
- An address with a look-alike letter can pass for a colorist's. Typing her whole address finds only her.
- A share that's sent offline can't be canceled. It goes through later, and can be stopped then.
- If a blend is opened while an unsaved copy holds it unsupplied, its line reads "A blend that you can't use".
- Nobody can find a visit by what's inside a supplied premix, unless its maker can read that visit.
- "Find by ingredient" ignores capitals, the kind of apostrophe, and the kind and number of spaces. But accents matter, and ı isn't i: "L'Oreal" doesn't find L'Oréal, nor "ışık" IŞIK.
- Nothing stops a colorist from writing a secret in a visit's notes, or a reader from copying a recipe down while it's shared.

Two more matter before you let the public in.
- **One account can crowd a list or fill the server.** Anyone can join, there are no quotas, and nobody can decline a share or block someone. A stranger's shares push a colorist's real ones to later pages, and every visit is held in memory, at up to about 20 KB for each bowl. A recipe of thousands of nested blends also holds up everyone's saves whenever one of its premixes is requested, for about a second if eight bowls each have 4,000, or nearly four if those blends have 40 lines each. Such a visit takes about eight seconds to copy, and its recipes need more memory than a request may have. With 2,000 in each bowl, they still fit. A search by ingredient reads all of her visits each time that she types, which takes about three seconds if she has 4,000 of the very largest.
- **Setting the server's clock back brings back what had run out.** A share that had ended works again, and a visit whose seven days were over can be corrected or deleted again, until the clock gets back to their end. Those that are still running last that much longer. A share that was stopped stays stopped, and blends and recipes aren't affected.

## Putting it online
Stet's pages are experimental.

For a hosting service, run `stet release --verify --target x86_64-linux-gnu` and then `stet deploy docker`, which adds a Dockerfile and out/backup. Ship everything in out/, and give it these settings. `stet doc DEPLOY BACKUPS` has the rest.
- HOST=0.0.0.0 serves other machines, and PORT is 8080 by default. HOSTS lists the names that people call it by, separated by commas, such as notes.example.com or a router's nas.lan or nas.fritz.box. The server refuses any other, apart from an address or a local name such as localhost.
- STET_BEHIND_PROXY=https says that a proxy in front of it handles TLS. With no proxy, as on a local network, set it to `none`. Passwords and cookies then travel unencrypted.
- DATA is the folder that it saves in, which has to be on a disk that lasts. After the first start, set DATA_THERE=1, so that it won't start empty if that disk is missing. Back it up with `out/backup --from FOLDER --to NEW_FOLDER`, and never with cp.
- SMTP is the mail relay's HOST:PORT, and SMTP_LOGIN is user:password@HOST if it needs a login. MAIL_FROM is the sender's address, and SITE_URL is where a mail's links lead. Nobody can join until mail can be sent. To try the built server without a relay, set SMTP=log, which prints each mail.

The release that brought bowls converts the saved visits as it starts, and an earlier one can't read them after that. Nor can a release from before clients' addresses start once a client has given hers. So take a backup first.

## Finding your way
The tests need Chromium.

    stet run --watch    # serves it at http://127.0.0.1:8081, and rebuilds it as you edit
    stet test           # checks the code and runs its tests
    stet prove          # proves its claims

The server is in src/, the page is in site/src/, and share/ has what both need.
- src/state.stet has the saved data, src/rules.stet has what every change has to follow, and src/access.stet says who may see what.
- src/mixing.stet scales a formula, and src/recipes.stet decides which blends it takes apart for each reader. src/rounding.stet makes the amounts whole tenths, and src/needs.stet adds up a visit's bowls.
- src/visits.stet reads and records a visit, src/repeats.stet copies one, src/listings.stet puts them in pages, and src/search.stet finds them by an ingredient. src/routes.stet lists every file that the screens call.
- The files that end in _specs, and src/true_shares.stet, define the words that the claims use. Those that end in _proofs have the lemmas. src/privacy.stet proves that a reply hides a secret, and proofs/ has what the prover found.
- The tests are beside the code, and src/testing/ has the helpers that they share. src/readme.tests plays the example above.
- The page starts in site/src/app.stet. The four forms for a formula are in blend_forms.stet and visit_forms.stet, and all add their lines through adding_lines.stet.
- recipe.stet says when a recipe's amounts are hidden, and whole_switch.stet has "Keep my closed blends whole". weight_fields.stet keeps a weight as it's typed, and visit_weight.stet divides one among bowls.

The page uses Stet's look, data_table, tree_view, sortable, combobox, dialog, toasts, avatar and icons. A recipe's steps are a checklist and not a data_table, since sorting or filtering them would make the running scale readings wrong. "What you'll need" isn't one either, since it has a set order and is drawn like those steps. The bowls aren't in tabs, since they're all wanted in order, on paper too. "Find by ingredient" is a plain field and not a combobox, since it suggests no names, and its results are a page of visits.

## What's proved, and what's only tested
The numbers are those of the rules in NOTES.md. Four things apply throughout.
- The proofs take Stet's store and sign-in on trust. They start from what's saved and end at what the server replies, apart from the one about dividing a weight. So saving a formula as it was typed, and showing a reply on the page, are only tested.
- They don't rule out a call that crashes, or runs out of time or memory.
- A rule marked † needs each blend's id to sort after those of the blends in it, which is checked as the server runs. Its "tenth of a gram" is proved for recipes that take apart up to 3,000 blends.
- Names match whatever their capitals and outer spaces, but that's only tested. So is that a search by ingredient takes ‘ and ’ for ', and any run of white space, no-break spaces included, for one space. On a shelf and in a recipe, apostrophes and spaces inside a name have to be the same.

### Proved

#### The recipe for a bowl or a blend, at any weight
- The amounts are never negative, and add up to exactly the weight (1). Any formula can be scaled to any weight, and taking blends apart always ends (6).
- Another colorist's closed blend is never taken apart. Nor is the reader's own, if she asks to see the recipe as others do (3).
- Every other blend that the recipe comes to is taken apart.†
- The recipe says whether it has taken a closed blend apart. That the page then hides it when she asks is only tested (21).
- Each ingredient is listed once, and its amount is less than a tenth of a gram from its true share (2).† Products that differ in brand, name or kind are never weighed as one.

#### A whole visit
- Every bowl is there, in order, with its name, minutes and grams mixed, at the weight that was entered for it (17).
- "What you'll need" has each of the bowls' ingredients once, and nothing else. Each amount is exactly the sum of the bowls' amounts, and together they're the sum of the bowls' weights (18). Its order is only tested.
- When a weight for the whole visit is divided, the bowls' weights add up to exactly that, and each is less than a tenth of a gram from its true share (18). It isn't refused if every true share is from 0.1 to 5,000 g. Which bowls get the spare tenths, and which one a refusal names, are only tested.

#### Each bowl that "Use for a new visit" copies
- The bowl keeps its place, name, minutes and grams mixed.
- Its formula is either as it was written, or the recipe's grams at some weight, each less than a tenth of a gram from its true share.† Unless that weight is 5,000 g, every part is at least 2.0 and nothing is left out.
- Each of the recipe's ingredients is in the copy, or is listed as left out (16). What's left out is less than a tenth of a gram in 5,000 g.†
- Neither the copy, that list nor a refusal depends on what's in any closed blend, not even the copier's own (3).
- Which formulas are copied as written, which weight is chosen, when a copy is refused and which bowl that names, are only tested.

#### "Find by ingredient"
- A search covers someone's book or her own color, as she asked, and only the visits that she may read at that moment (10).
- It counts exactly those that have the product or blend in a bowl, each once (19). It looks to any depth, but stops at another colorist's closed blend.
- A page has only those visits, with none twice, and exactly the bowls that match are marked.
- What's in another colorist's closed blend makes no difference to the result (3).
- The order of the visits, that the pages leave none out, and that a search ends, are only tested.

#### Who sees what
- A blend's saved ingredients can be read only if it's open or is the reader's own. What's in another colorist's closed blend makes no difference to a visit, a recipe, "What you'll need" or what happens to a premix request, even in a refusal (3).
- A visit and its recipe are given to exactly its client, the colorist who recorded it, and a reader whose share hasn't ended (10). It's listed for nobody else. A list has at most 30 to a page. Its counts, and that it leaves none out, are only tested.
- Only a visit's client gets the list of its readers, and a share with someone else makes no difference to the visit or its recipe (13). That the list names every reader is only tested.
- The client is told until when a visit can be corrected, exactly while it still can be. Nobody else is told (9).
- A client's row in a colorist's book, and her page there, have just the address that's saved with her present choice of that colorist. It can be read only for that colorist, and leaving removes it. Choosing saves one exactly if her page says that she was told, and choosing again without leaving changes nothing (22). That it's her own address, that the book lists every client, and that no other call saves the address or takes it from her account, are only tested.
- A saved premix request has only who sent it and when, the blend and its maker, and the weight and message that she sent. The lists of requests don't depend on any visit, share or choice of colorist. That only its sender and the maker see a request is only tested (15).
- A share ends at the midnight after its last day, in the time zone that the page sent, and stopping it removes it (12). "Change date" works only if the share is still there, with the date that she saw. For a last day from the year 9998 on, the midnight is only tested.
- A new blend is saved closed if its maker says so, and she can always close one. Revising or retiring a blend never opens it. That nothing else but "Open" does, and that an "Open" which arrives late can't undo a newer "Close", are only tested.

#### Every change that anyone can make
- People change only their own name, salon and shelf (23).
- Only the client adds, changes or stops a share. It can only be with a colorist, and can't be saved with an end that has passed. A share also goes when its visit is deleted (11).
- Only the client chooses or leaves her colorists, and only one whom she has chosen records her visits (8). Only that colorist corrects or deletes them, while she's still chosen, and for less than seven days (9).
- If a visit has several bowls, each has a name, and no two match (17). That it has 1 to 8 is checked on every call.
- Only its maker changes, opens or closes a blend, and a saved version of one never changes (4, 5).
- A blend holds only versions that were already saved. The formula of a blend or a bowl has no blends but its writer's own, and premixes that she's been supplied (6, 7).
- Only a colorist requests a premix. It has to be one that she's been supplied before, or that stays whole in a recipe that she can read at that moment (14).†
- Only a blend's maker answers a request for it, and only once (15).

### Checked as it runs, but not proved
These are checked on every change, and of all the saved rows at a start if another build may have saved them.
- A blend's id sorts after those of the blends in it. The store promises that, and scenes try it with the clock set back by up to 400 days, with and without a restart. If it were ever false, the blend wouldn't be saved.
- However a share is saved, it ends from 14 hours before the end of its last day in UTC to 12 hours after.

### Only tested
- A call that's allowed is accepted. Apart from reading a visit, its recipe or its readers, searching by an ingredient, stopping a share, leaving a colorist and closing a blend, the proofs would pass a server that refused everything. So generated runs of adding, revising, closing, recording, sharing, requesting and waiting are compared with a plain model, by the recipes, copies and searches that follow. The built server is checked with eight bowls of blends nested 200 deep, and with one person's lists holding 4,000 visits of the largest bowl and 60 of eight such bowls. It searches both.
- A secret doesn't leak by another route, as through a list, a count or a refusal, or by being copied when it's saved. Scenes are played twice with different secrets, and outsiders' replies are compared. How long a reply takes isn't. The secrets are what's in a closed blend (also one that's revised, was once open or holds another's premix or another bowl's ingredients), a visit's other readers, a client's other visits, whether she has left a visit's colorist, whether she gave a colorist her address, and which visit a premix is for.
- A visitor gets nothing of anyone's (24), and nobody is sent another's shelf or lists (23). A test calls every route as a stranger.
- Scenes read back the names and swatches on a recipe, and what the page shows and sends. That includes its totals, how it reads a typed weight, what a request suggests, its drafts, its warnings and the client's time zone.
- No form saves a formula while an ingredient is waiting to be added (20). The server never sees that text, so generated runs of typing, keys and saves try all four forms.
- "Keep my closed blends whole" stays as it was set, and hides what's inside them (21). Generated runs try it with versions, Back, reloads and a network that comes and goes.
- A visit that was saved before there were bowls becomes one unnamed bowl, and an earlier choice of a colorist has no address. Scenes start on data that the earlier program wrote, which is in src/before_bowls/.
- Scenes check whom a search of the directory finds.
