# Swatchbook

A salon formula book in which a client's hair color travels with her, and house blends keep their secrets.

- **A colorist** stocks a shelf, writes house blends, which can hold other blends, and marks each open or closed. She records each client's visit as parts of products and blends.
- **A client** chooses her colorists, sees her own visits, and shares one with another colorist until a date.
- **That reader** enters a weight and gets a recipe to measure out. A closed blend is listed as a premix, which she requests from its maker. She can then carry the recipe on in her own book.

[NOTES.md](NOTES.md) has the rules, and the questions that the brief left open.

## Starting it

    stet run --watch    # serves it at http://127.0.0.1:8081, and prints the codes that it would mail
    stet test           # checks the code and runs its tests
    stet prove          # proves its claims

It needs Node 22.15 or later, and Chromium for the tests. It starts with no settings and no data. To try it, join as three people, in separate browser profiles. Have two of them name a salon under their account, and the third choose one of those as her colorist.

## What's proved, and what's only tested

Proved, taking Stet's store on trust:
- A recipe's amounts are never negative, and add up to exactly the weight that was asked for. Scaling succeeds for every formula and weight.
- Outside the server's own rules, which show nothing to anyone, one function can read a blend's saved ingredients. It gives them exactly when the blend is open or is the caller's own, and no recipe takes apart another colorist's closed blend, at any depth.
- Likewise, one function can read a visit's saved details. It gives them exactly to the client, the colorist who recorded it, and a reader whose share hasn't reached its end time. Working out that time from the chosen date, and passing in the real time, are only tested.
- Whichever mutation is called:
  - Only the client adds, changes or stops a share, and only with a colorist. A share also goes when its visit is deleted.
  - Only the client chooses or leaves her colorists.
  - Only a colorist whom she has chosen records her visits. Only that one changes them, and for less than seven days.
  - Only its maker changes, opens or closes a blend, and a saved version of one never changes.
  - Only a blend's maker answers a request for it, and only once.

Checked on every change, but not proved: people edit only their own name, salon and shelf, a blend holds only earlier blends, and a formula has only its writer's own blends and premixes that she's been supplied.

Only tested:
- Each amount is within a tenth of a gram of its true share. That's compared with a plain model on generated formulas, and on the built server with blends nested 200 deep.
- A secret doesn't leak some other way, as through a count, a refusal or an open blend inside a closed one. Scenes are played twice with different secrets, and outsiders' replies are compared. How long a reply takes isn't.
- Which premixes may be requested, and all that the page shows, including its totals.

Nothing stops a colorist from writing a secret in a visit's notes, or a reader from copying a recipe down while it's shared.

## Finding your way
- src/state.stet has the saved data, src/rules.stet what every change has to follow, and src/access.stet who may see what.
- src/mixing.stet scales a formula, and src/recipes.stet decides which blends it takes apart for each reader. The other files in src/ export what the screens call.
- site/ is the page, which starts in site/src/app.stet. share/ has what both sides need.

The page uses Stet's look, data_table, tree_view, combobox, dialog, toasts, avatar and icons. A recipe's steps are a checklist and not a data_table, since sorting or filtering them would make the running scale readings wrong.

## Putting it online
Stet's pages are experimental.

For a hosting service, run `stet release --verify --target x86_64-linux-gnu` and then `stet deploy docker`, which adds a Dockerfile and out/backup. Ship everything in out/, and give it these settings. `stet doc DEPLOY BACKUPS` has the rest.
- HOST=0.0.0.0 serves other machines, and PORT is 8080 by default. HOSTS lists the names that people call it by, separated by commas, such as notes.example.com or a router's nas.lan or nas.fritz.box. The server refuses any other, apart from an address or a local name such as localhost.
- STET_BEHIND_PROXY=https says that a proxy in front of it handles TLS. With no proxy, as on a local network, set it to `none`. Passwords and cookies then travel unencrypted.
- DATA is the folder that it saves in, which has to be on a disk that lasts. After the first start, set DATA_THERE=1, so that it won't start empty if that disk is missing. Back it up with `out/backup --from FOLDER --to NEW_FOLDER`, and never with cp.
- SMTP is the mail relay's HOST:PORT, and SMTP_LOGIN is user:password@HOST if it needs a login. MAIL_FROM is the sender's address, and SITE_URL is where a mail's links lead. Nobody can join until mail can be sent. To try the built server without a relay, set SMTP=log, which prints each mail.
