# Reviews

## 2027-01-09, after "Find visits by an ingredient"

I drove the built server through its calls and in Chromium, and used a scene to move the clock. I tried:
- **Searching:** odd capitals and punctuation, odd page numbers, Back and reload, a slow network, a share that ends at midnight with its result on the screen, a phone, and a book of 10,000 visits (51 ms).
- **Weights:** the edges for a bowl and for the whole visit, commas in English and German browsers, and 40 seconds offline.
- **Forms:** 148 random runs of adding, removing and moving bowls and lines, with reloads and Back, each compared with what was saved. Also two tabs correcting one visit, double clicks, a draft on the next day, signing out, and killing the server before a save.
- **Strangers:** odd names and dates, a crowd of shares, and blends 4,000 deep.

I saw no wrong amount and no leak of a closed blend or a visit.

### Bugs
1. **Minor: a new blend can come back with "Keep it closed" still off.**
   - **Input:** at New blend, type a name and add an ingredient. Reload, so that the draft comes back. Switch "Keep it closed" off. Reload again, and press Save blend. Going to Shelf and then Back does the same as either reload.
   - **Right answer:** the switch is on after the second reload, and the blend is saved closed. NOTES.md says that it "is switched on again when a new blend comes back", and it is if the draft has come back only once.
   - **What it did:** the draft came back with the switch off, and the blend was saved open. The warning about copies was showing.

### For the owner to decide
Each of these was seen, and could hurt a user.
1. **Some visits can't be found by an ingredient by anyone.** This adds to the open question in NOTES.md. Ana's closed Ember has Gold. She supplies it to Bea, who uses it on Cleo. "Gold" finds that visit for none of the three, since Bea and Cleo can't see into Ember, and Ana can't read the visit. Nothing tells Bea if Gold is recalled.
2. **A search misses names that look the same, and says that no visits were found.** A product entered as `9N  Light`, with two spaces, is shown as "9N Light", but that doesn't find it. `L'Oréal 7.43` doesn't find `L’Oréal 7.43`, whose apostrophe is curly, and the Turkish `ışık` doesn't find `IŞIK`.
3. **A colorist can't tell two clients with one name apart.** Anyone can join as "Cleo" and choose Bea. Bea's book then has two rows that say "Cleo", and both forms say "New visit for Cleo". If she picks the wrong one, a stranger gets Cleo's formula and notes, and can share them.
4. **An unsaved copy goes when its share ends.** Bea presses "Use for a new visit" and edits the form. At midnight, or when Cleo stops the share, a refusal takes the form's place. Only the fields that she changed are listed, and the rest of the formula is gone, though she may have mixed it already. NOTES.md says both that an unsaved visit is kept and that a copy outlasts the share.
5. **Any colorist can hold up everyone's saves, for longer than README.md says.** With a visit of eight bowls, each with 4,000 nested blends of 40 lines, one request for a premix took 3.6 s, where README.md says about one. The request needn't name a real premix, so she can repeat it at will. Another colorist's saves then took up to 3.7 s, in place of 5 ms. Making those blends took 85 s.
6. **A stranger can bury real shares.** Thirty shares pushed Cleo's off Bea's first page. Adding 3,000 of the largest took 7 s, and made each of Bea's searches take 1.2 s. She can't remove them.
7. **Setting the server's clock back revives a share that has ended,** as README.md says. Set back an hour, Bea's search found the visit again.

## 2027-01-09, a second look, where the first didn't

I drove the built server through its calls and in Chromium. I tried:
- **Picking and answering:** the lists of ingredients and colorists, premix requests, double clicks and double taps, and Share, Stop and Close while offline.
- **Accounts:** signing out with other tabs open or offline, Back after that, changing and resetting a password with a draft unsaved, the next person on the same device, and addresses that look alike.
- **Drafts:** two devices revising one blend, a draft over a newer version, drafts for two clients, and a copy whose visit is corrected, or whose blend is opened, closed or supplied.
- **Reading:** parts and a request's grams in seven locales, odd text and addresses, printing, ten tabs, 1,500 products and 2,000 requests.
- **Saved data:** killing the server six times during saves, which lost none of 1,620 visits or their stopped shares. It refuses to start on a journal that's cut short, or one that's in use.

I saw no wrong amount, and the server sent no closed blend or visit to anyone who may not read it.

### Bugs
1. **Enter in "Add an ingredient" saves the formula without it, if nothing matches.**
   - **Input:** Ana's shelf has the dozen basics. At "Record a visit", she types a service, and then `8N` and Enter, which adds 8N. She types `Developer 30`, which isn't on her shelf, and Enter.
   - **Right answer:** the form stays, since she was adding a line and hadn't finished. The same key in the same field has just added one.
   - **What it did:** it saved the visit as 60.0 g of 8N with no developer, and showed that recipe. Nothing said that what she typed was dropped. At New blend it saved the half-written formula as version 1, which can't be changed or deleted. At Correct, where she had removed the old developer first, the visit's reader was then given the formula with none.
2. **Minor: a closed blend stays taken apart while "Keep my closed blends whole, as others see them" is on.**
   - **Input:** Ana opens a visit that has her closed Ember. The network goes down, or takes 8 s to answer. She turns the switch on, as she would before showing the client.
   - **Right answer:** Ember's ingredients go, or are blurred until the answer comes, as the amounts are when the weight changes. The switch says that this is what others see.
   - **What it did:** the switch was on, and Ember's ingredients and grams stayed fully readable. On the slow network, the only sign was the loading bar. Offline, a toast said that the page couldn't be brought up to date.
3. **Minor: typing a blend's whole name may not offer it.**
   - **Input:** a colorist has 70 shades of the brand Goldwell, and a blend called Gold. She types `Gold` in "Add an ingredient".
   - **Right answer:** Gold is offered, or the list says that there are more, as the directory does. She may use any of her blends, and has no more of its name to type.
   - **What it did:** it listed 60 shades, with no Gold and no word of more. Enter added Goldwell 1N. I could reach the blend by `1 Gold`, which matches the end of "version 1".

### For the owner to decide
Each of these was seen, and could hurt a user.
1. **A stranger can look exactly like a colorist, address and all.** NOTES.md relies on the address to tell namesakes apart. Someone joins as Bea of Salon B, at `bea@exаmple.com`, whose `а` is Cyrillic. She needs to own that domain, since the code goes to `xn--exmple-4nf.com`. When Cleo types "Bea" in the Share dialog, two rows read "Bea · Salon B · bea@example.com". Picking the second gave the stranger the visit, and "Who can see this" said only "Bea". Typing the whole address does find only the real one.
2. **A maker can answer the wrong request, for good.** Ana points at "Mark supplied" on Bea's request. Eve's arrives and takes its place, and Ana's click, a quarter of a second later, supplies Eve while Bea's stays waiting. Nothing asks first, and rule 15 makes that final, so Eve may write the premix in her formulas from then on.
3. **Changing version turns "Keep my closed blends whole" off.** On the page of Glow, which holds the closed Ember, Ana turns it on and presses "Version 1". Ember's ingredients are on the screen again.
4. **A share can't be called off while the network is down.** Cleo presses Share offline, and then Cancel and Escape. Neither does anything, and the visit is shared when the network is back. She can stop it then.
5. **Opening a blend takes its name off an unsaved copy.** Bea edits a copy that has Ana's premix, which she hasn't been supplied. Ana opens that blend. The line now reads "A blend that you can't use", with no word on which it was or what to do.
