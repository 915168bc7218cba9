# Notes

## Open questions
The brief is silent on these. Each says what the app does until the owner decides otherwise.

- **Who counts as a colorist?** Anyone who says so and names a salon. Nobody is in charge, and nobody checks a license. The directory shows each colorist's confirmed email address, so that a client can tell namesakes apart.
- **Can a colorist record a visit for someone with no account?** No. The client joins and chooses her colorist first, so a stranger can't write in her history.
- **Is the client "another reader" of a closed blend?** Yes. Only its maker sees inside it.
- **Can a colorist take a recipe back?** Only to mend a mistake: for seven days, and not once the client has left her. But she can close a blend at any time, and earlier visits then list it as a premix too.
- **Does "until" include the chosen date?** Yes, to midnight in the time zone where the client was when she chose it.

## Rules that must always hold

### Who may see and do what
| Who | May see | May do |
|-|-|-|
| A visitor | Nothing | Join, or sign in |
| A client, which is anyone who has joined | The directory of colorists, her own visits and their recipes, and whom she has shared them with | Choose and leave colorists, share a visit, change a share's date, and stop sharing |
| A colorist | Her own clients, shelf and blends, the visits that she recorded, and the premix requests that she sent or received | Stock her shelf, make and revise blends, open or close them, record her clients' visits, and answer requests |
| A colorist whom a visit is shared with | That one visit and its recipe, until the share ends | Scale it to any weight, and request its premixes |

### Weights
1. A recipe's amounts are in tenths of a gram, and add up to exactly the weight that was asked for.
2. No amount is as much as a tenth of a gram away from its true share.

### Blends
3. Nobody but its maker sees what's in a closed blend: not in a recipe, not in a total, and not when it sits inside an open blend.
4. Only its maker can change, open or close a blend.
5. Revising a blend never changes a formula that was written with it.
6. A blend holds only versions of blends that were saved before it, so taking one apart always ends.
7. A formula has another colorist's blend in it only if she has supplied that as a premix.

### Visits
8. Only a client chooses her colorists, and only a colorist whom she has chosen can record a visit for her.
9. Only the colorist who recorded a visit can correct or delete it, only for seven days, and only while the client still has her as a colorist. It never moves to another client.
10. A visit is seen only by its client, the colorist who recorded it, and those it's shared with today.

### Sharing
11. Only the client can share her visits, and only with a colorist. A reader can't pass one on or extend it.
12. A share stops working when its last day is over, or as soon as the client stops it.
13. Nobody but the client is told whom else a visit is shared with, not even the colorist who recorded it.

### Premixes
14. A colorist can request a premix only if it's listed in a recipe that she can read, or she's been supplied it before.
15. Only a blend's maker answers a request for it, and her answer is final.
