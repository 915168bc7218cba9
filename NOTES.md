# Notes

## Rules that must always hold

### Weights
1. A recipe's amounts are in tenths of a gram, and add up to exactly the weight that was asked for.
2. No amount is as much as a tenth of a gram away from its true share.

### Blends
3. Nobody but its maker sees what's in a closed blend, not even the client: not in a recipe, not in a total, not by a search, and not when it sits inside an open blend. Nothing in a copy of a visit, or in what its form says, depends on what's inside a blend that's closed when it's made, even the copier's own. Closing a blend doesn't reach the copies made while it was open.
4. Only its maker can change, open or close a blend.
5. Revising a blend never changes a formula that was written with it, in a visit or in another blend.
6. A blend holds only versions of blends that were saved before it, so taking one apart always ends.
7. A formula has another colorist's blend in it only if she has supplied that as a premix.

### Visits
8. Only a client chooses or leaves her colorists, and only a colorist whom she has chosen can record a visit for her. So she has to join first.
9. Only the colorist who recorded a visit can correct or delete it, shared or not, only for seven days, and only while the client still has her as a colorist. It never moves to another client.
10. A visit is seen, listed or found by a search only by its client, the colorist who recorded it, and those it's shared with at that moment.

### Sharing
11. Only the client can share her visits, and only with a colorist. A reader can't pass one on or extend it.
12. A share covers one visit with all of its bowls, and includes its last day. It stops working when that's over, or as soon as the client stops it.
13. Nobody but the client is told whom else a visit is shared with, not even the colorist who recorded it.

### Premixes
14. A colorist can request a premix only if it's listed in a recipe that she can read, or she's been supplied it before.
15. A request is seen only by its sender and the blend's maker. Only the maker answers it, and her answer is final.

### Copies
16. A copy never loses an ingredient without saying so.

### Bowls
17. A visit has 1 to 8 bowls, and every rule about a recipe, a formula or a copy holds for each. With more than one, each has a name, and no two match, ignoring capitals and outer spaces.
18. The bowls' weights add up to exactly the weight for the whole visit, and so does "What you'll need". Each amount there is exactly the sum of what the bowls show.
19. A search lists and counts each visit once, however many of its bowls match.

### On the page
20. A formula is never saved while an ingredient that was typed is waiting to be added.
21. While "Keep my closed blends whole" is on, the screen shows nothing from inside a blend that it keeps whole. It doesn't keep a closed blend whole on that blend's own page, since that's where its maker mixes it.

### People
22. The address of a client who isn't a colorist goes only to her and the colorists whom she has chosen now. A share gives it to nobody.
23. Only a colorist sees her own shelf and her lists of blends and clients, and only she stocks that shelf.
24. A visitor who isn't signed in sees nothing of anyone's, and can only join, sign in or reset a password.

## Other rules that a user would notice

### Colorists and clients
- Anyone who has joined is a client, and may become a colorist too, under any salon name. She then stays one.
- Everyone who has joined sees the directory, with each colorist's name, salon and confirmed email address. It lists 30 at most, and says so if there are more. A search of it has up to 500 characters, and a colorist's link finds only her.
- A chosen colorist sees the client's confirmed address in the client's row of her book, on the client's page, and on the form for a new visit. The directory says so before the client chooses. One who chose without being told, on an earlier release or in a tab that was still on one, has no address there until she leaves and chooses again.
- A colorist keeps the visits that she recorded after their client has left her. Leaving a colorist doesn't stop a share with her.
- Nothing but a code to join or a link to reset a password is sent by mail.

### Shelves and blends
- A shelf has each brand and name once, whatever its kind. Removing a product from it changes no formula.
- A new blend starts closed. Open or closed covers all of its versions, and a recipe shows its name, swatch, maker and version number either way.
- The dialog that opens a blend says that another colorist can copy its ingredients into her own book, and keeps them if it's closed again. The form for a new blend says so too, while "Keep it closed" is off.
- A blend is retired and never deleted. A retired one isn't offered for new formulas until it's brought back. One colorist's blends can't share a name.

### Writing a formula
- A formula has 1 to 40 lines, each of 0.1 to 5,000 parts.
- A bowl has a name of up to 40 characters, a formula, its grams mixed and optional minutes. Bowls are in the order that they go on, and a form shows a mistake at its bowl.
- The date, service and notes are the whole visit's. It can't be dated after today, wherever in the world today is latest.
- Enter in "Add an ingredient" never saves. If nothing matches, the text stays, and the form says so and points to "New product". While that field holds more than spaces, in any bowl, saving is refused there. Adding a line, from the list or by "New product", empties that formula's field and no other.
- A visit or a blend that isn't saved yet is kept on the device until it's saved or canceled, or its writer is signed out. Text in "Add an ingredient" isn't kept with it. The first time that a new blend comes back, "Keep it closed" is switched on again.

### Reading a recipe
- A weight is from 0.1 to 5,000 grams. A recipe's field reads 50,5 as 50.5 and 1,000 as a thousand, and refuses 1.000.
- Each bowl has its own recipe, weight and ticks, and its scale starts from zero. Entered weights survive a reload, and stay with their bowls if those are reordered.
- A product that comes from several blends is one line in a recipe. Products are the same if their brand, name and kind are. Any kind but a color is shown beside the brand.
- Amounts are rounded once, at the end. The spare tenths go to the amounts that lost most, and one that comes to 0.0 g is marked as too little to weigh.
- A recipe lists premixes first and developer last, and within a kind the largest amount first. In its totals, a premix counts only as "Premix".
- With two bowls or more, "Weight for the whole visit" shows the sum of their weights. Entering one divides it by the grams mixed that day, with the spare tenths going to the bowls that lost most, and on a tie to the earlier. It may pass 5,000 g. If a bowl would get 0.0 g or more than 5,000 g, the page names the first, and shows no amounts until another weight is entered, for the visit or for a bowl.
- With two bowls or more, "What you'll need" lists each product and premix once, spelled as in the first bowl that has it. It's ordered as a recipe is, except that developers keep the order of their bowls. Two versions of a blend are two premixes. While a bowl's field has no valid weight, there's no list and no sum.
- "Keep my closed blends whole" is one switch for the page. It stays as it was set through a reload and a change of version, by Back and Forward too, and starts off on a page that's opened from another. Turning it on takes every bowl's steps, totals and "As written", and "What you'll need", off the screen at once. The page says that it's waiting until the new recipe comes. A folded branch stays folded, and a tick stays if its amount does.
- A request for a premix names its sender, but no client, visit or bowl. It suggests what the whole visit needs, kept within 0.1 to 5,000 g. A colorist has one request waiting for each premix at a time.

### Lists and searches
- A list of visits has the newest first, and shows each bowl's name and colors.
- "Find by ingredient" searches the visits that a colorist recorded and those shared with her in her book, and her own in "My color". It takes the whole name of a product or a blend, or a product's brand, a space and its name. A product's kind doesn't matter, and a blend goes by the name that it has today.
- That search follows blends down at the versions that were written, and any amount counts. It looks inside the blends that are open today and her own closed ones, and finds any other by its name alone, even if that premix was supplied.
- It searches as she types. The visits that it finds take the place of the book's lists, or of hers, with their count, and in a visit with several bowls those that matched are marked. A reload or a change of page keeps the search, and changing it goes to the first page. More than 200 characters, even if they're spaces, is refused at the field, and nothing is listed.

### Sharing a visit
- A share ends at midnight in the time zone where the client was when she chose its last day. An unknown time zone means UTC.
- Sharing a visit with the same colorist again replaces the date. "Change date" is refused if the share has been stopped or changed while that was on its way.
- The Share dialog says, for every visit, that its colorist isn't told, but may guess if the reader asks her for a premix.
- While the visit's colorist can still correct or delete it, the Share dialog says so, gives the day and time when that ends, and says that she can't once the client has left her. Otherwise it says nothing of this. Only the client is sent that time, since it would tell a reader whether she has left.

### Copying a visit
- "Use for a new visit" copies a bowl's formula as written if the colorist may mix all of its blends. Otherwise its parts are that bowl's recipe in grams, with every closed blend whole.
- Those grams are at the weight mixed that day, or 10 times that, or 100 times, and so on: the first at which every amount is at least 2.0 g. If that would pass 5,000 g, they're at 5,000 g. Whatever is still 0.0 g there is left out, and the form names it at that bowl, wherever that's moved. If a bowl would have more than 40 lines, the whole copy is refused, and the bowl is named.
- An unsaved copy ends with its share, and its draft doesn't come back after that. Only a saved one, which is hers, outlasts it.
- If a bowl of a copy would now leave out other ingredients than it did in the draft, as when a blend has been closed, the draft doesn't come back, and what was typed in it is listed under the form.
