# Notes

## Open questions
The brief is silent on these. Each says what the app does until the owner decides otherwise.

- **Should closing a blend reach the copies made while it was open?** It doesn't. "Use for a new visit" writes another's open blend into the copy as plain products, and they stay there for the copy's readers once the blend is closed. The copy could keep the blend whole instead, but its maker could then turn another colorist's own records into premixes.
- **May a copy lose a trace of an ingredient?** It does, with no warning. It's made from the grams mixed that day, so what came to 0.0 g in 60 g is missing even when the copy is scaled to 600 g. It could keep the smallest amount, or say what it left out.
- **Can a colorist decline a share, or block someone?** No. A stranger can share any number of visits with her, which push real ones to later pages of her list. Nor can a client remove what a colorist has recorded for her.
- **Is there a limit on what one account saves?** No. One person can fill the server's memory, at about 20 KB a visit. And each request for a premix from a recipe of 4,000 nested blends holds up everyone's saves for a third of a second. A quota would need the size of the largest real salon.
- **May a premix request give a share away?** It can. If a maker has used a blend for only one client, a request for it tells her who has that client's recipe, though the Share dialog says that she isn't told. The dialog could warn of this.
- **Who counts as a colorist?** Anyone who says so and names a salon. Nobody is in charge, and nobody checks a license. The directory shows each colorist's confirmed email address, so that a client can tell namesakes apart, but nothing stops a salon's name from looking like another's address.
- **Can a colorist record a visit for someone with no account?** No. The client joins and chooses her colorist first, so a stranger can't write in her history.
- **Is the client "another reader" of a closed blend?** Yes. Only its maker sees inside it.
- **Can a colorist take a recipe back?** Only to mend a mistake: for seven days, and not once the client has left her. But she can close a blend at any time, and earlier visits then list it as a premix too. So a client who shares her latest visit before she leaves can still lose it, or have it changed.
- **Does "until" include the chosen date?** Yes, to midnight in the time zone where the client was when she chose it. If her browser names no zone that the server knows, it's midnight UTC, which can be up to 14 hours late or 12 early.
- **What if the server's clock is set back?** Shares and the seven days go by that clock. So a share that had run out works again until the clock gets back to its end, though one that was stopped stays stopped. Blends and recipes aren't affected.

## Rules that must always hold

### Who may see and do what
| Who | May see | May do |
|-|-|-|
| A visitor | Nothing | Join, or sign in |
| A client, which is anyone who has joined | The directory of colorists, her own visits and their recipes, and whom she has shared them with | Choose and leave colorists, share a visit, change a share's date, and stop sharing |
| A colorist | Her own clients, shelf and blends, the visits that she recorded, and the premix requests that she sent or received | Stock her shelf, make and revise blends, open or close them, record her clients' visits, and answer requests |
| A colorist whom a visit is shared with | That one visit and its recipe, until the share ends | Scale it to any weight, and request its premixes |

### Weights
1. A recipe's amounts are in tenths of a gram, and add up to exactly the weight that was asked for.
2. No amount is as much as a tenth of a gram away from its true share.

### Blends
3. Nobody but its maker sees what's in a closed blend: not in a recipe, not in a total, and not when it sits inside an open blend.
4. Only its maker can change, open or close a blend.
5. Revising a blend never changes a formula that was written with it.
6. A blend holds only versions of blends that were saved before it, so taking one apart always ends.
7. A formula has another colorist's blend in it only if she has supplied that as a premix.

### Visits
8. Only a client chooses her colorists, and only a colorist whom she has chosen can record a visit for her.
9. Only the colorist who recorded a visit can correct or delete it, only for seven days, and only while the client still has her as a colorist. It never moves to another client.
10. A visit is seen only by its client, the colorist who recorded it, and those it's shared with today.

### Sharing
11. Only the client can share her visits, and only with a colorist. A reader can't pass one on or extend it.
12. A share stops working when its last day is over, or as soon as the client stops it.
13. Nobody but the client is told whom else a visit is shared with, not even the colorist who recorded it.

### Premixes
14. A colorist can request a premix only if it's listed in a recipe that she can read, or she's been supplied it before.
15. Only a blend's maker answers a request for it, and her answer is final.

## Other rules that a user would notice
- A colorist's link, or a search for her whole email address, finds only her. A search has up to 500 characters.
- A weight is from 0.1 to 5,000 grams. A recipe's field reads 50,5 as 50.5 and 1,000 as a thousand, and refuses 1.000. A formula has 1 to 40 lines, each of 0.1 to 5,000 parts.
- A product that comes from several blends is one line in a recipe. Products are the same if their brand, name and kind are, whatever the capitals. Any kind but a color is shown beside the brand.
- Amounts are rounded once, at the end. The spare tenths go to the amounts that lost most, and one that comes to 0.0 g is marked as too little to weigh.
- A recipe lists premixes first and developer last. In its totals, a premix counts only as "Premix".
- A new blend starts closed. Open or closed covers all of its versions, and its name, swatch, maker and version number are shown either way.
- A blend that holds another keeps the version that it was written with, until it's revised too.
- A blend is retired and never deleted. One colorist's blends can't share a name.
- A shelf has each brand and name once, whatever its kind. Removing a product from it changes no formula.
- A visit can't be dated after today, wherever in the world today is latest.
- A list of visits has the newest first, 30 to a page.
- A colorist keeps the visits that she recorded after their client has left her. Leaving a colorist doesn't stop a share with her.
- Sharing a visit with the same colorist again replaces the date. "Change date" is refused if the share has been stopped or changed while that was on its way.
- A request for a premix names its sender, but no client or visit, though the maker may guess. A colorist has one request waiting for each premix at a time.
- "Use for a new visit" copies the formula as written if the colorist may mix all of its blends. Otherwise it copies the recipe's grams as parts, leaving out any that are 0.0, and keeps every closed blend whole. The copy is hers, and outlasts the share and any later closing of an open blend.
- A visit or a blend that isn't saved yet is kept on the device until it's saved or canceled, or its writer is signed out. "Keep it closed" is switched on again when a new blend comes back.
- Someone who has become a colorist stays one. Nothing but a code to join or a link to reset a password is sent by mail.
