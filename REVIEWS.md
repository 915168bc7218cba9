# Reviews

## 2027-01-09, after "Find visits by an ingredient"

I drove the built server through its calls and in Chromium, and used a scene to move the clock. I tried:
- **Searching:** odd capitals and punctuation, odd page numbers, Back and reload, a slow network, a share that ends at midnight with its result on the screen, a phone, and a book of 10,000 visits (51 ms).
- **Weights:** the edges for a bowl and for the whole visit, commas in English and German browsers, and 40 seconds offline.
- **Forms:** 148 random runs of adding, removing and moving bowls and lines, with reloads and Back, each compared with what was saved. Also two tabs correcting one visit, double clicks, a draft on the next day, signing out, and killing the server before a save.
- **Strangers:** odd names and dates, a crowd of shares, and blends 4,000 deep.

I saw no wrong amount and no leak of a closed blend or a visit.

### Bugs
1. **Minor: a new blend can come back with "Keep it closed" still off.**
   - **Input:** at New blend, type a name and add an ingredient. Reload, so that the draft comes back. Switch "Keep it closed" off. Reload again, and press Save blend. Going to Shelf and then Back does the same as either reload.
   - **Right answer:** the switch is on after the second reload, and the blend is saved closed. NOTES.md says that it "is switched on again when a new blend comes back", and it is if the draft has come back only once.
   - **What it did:** the draft came back with the switch off, and the blend was saved open. The warning about copies was showing.

### For the owner to decide
Each of these was seen, and could hurt a user.
1. **Some visits can't be found by an ingredient by anyone.** This adds to the open question in NOTES.md. Ana's closed Ember has Gold. She supplies it to Bea, who uses it on Cleo. "Gold" finds that visit for none of the three, since Bea and Cleo can't see into Ember, and Ana can't read the visit. Nothing tells Bea if Gold is recalled.
2. **A search misses names that look the same, and says that no visits were found.** A product entered as `9N  Light`, with two spaces, is shown as "9N Light", but that doesn't find it. `L'Oréal 7.43` doesn't find `L’Oréal 7.43`, whose apostrophe is curly, and the Turkish `ışık` doesn't find `IŞIK`.
3. **A colorist can't tell two clients with one name apart.** Anyone can join as "Cleo" and choose Bea. Bea's book then has two rows that say "Cleo", and both forms say "New visit for Cleo". If she picks the wrong one, a stranger gets Cleo's formula and notes, and can share them.
4. **An unsaved copy goes when its share ends.** Bea presses "Use for a new visit" and edits the form. At midnight, or when Cleo stops the share, a refusal takes the form's place. Only the fields that she changed are listed, and the rest of the formula is gone, though she may have mixed it already. NOTES.md says both that an unsaved visit is kept and that a copy outlasts the share.
5. **Any colorist can hold up everyone's saves, for longer than README.md says.** With a visit of eight bowls, each with 4,000 nested blends of 40 lines, one request for a premix took 3.6 s, where README.md says about one. The request needn't name a real premix, so she can repeat it at will. Another colorist's saves then took up to 3.7 s, in place of 5 ms. Making those blends took 85 s.
6. **A stranger can bury real shares.** Thirty shares pushed Cleo's off Bea's first page. Adding 3,000 of the largest took 7 s, and made each of Bea's searches take 1.2 s. She can't remove them.
7. **Setting the server's clock back revives a share that has ended,** as README.md says. Set back an hour, Bea's search found the visit again.
