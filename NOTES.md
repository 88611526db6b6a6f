# Notes

## Open questions
None.

## Rules that must always hold
README.md's "Limits" says where the program is known to fall short of these.

1. A correction is done only while the latest proof has exactly the requested characters, at the place that was asked for. It reopens if a later proof loses them.
2. A deletion is never done while its wording is printed in its place, and a proof that leaves that wording untouched is never charged to the clan.
3. Conflicting requests for one passage wait for an editor, and no proof settles them. The order in which they came makes no difference to a later request.
4. Having once had rivals, however many and in whatever order, never keeps a correction open when the latest proof has exactly what it asked for.
5. A change that nobody requested is listed until the printer undoes it, a correction replaces it or an editor accepts it. Closing a correction never alters the agreed wording beside it, so a slip there stays listed.
6. The clan is never charged for fixing an error that the printer introduced, even one made while working in a correction, nor twice for one correction. No ruling changes that.
7. The clan pays, once, for wording that the printer has never worked on, and for its own alterations elsewhere in an entry with slips. Where the texts can't tell whose a request is, the printer pays.
8. A volume is ready only if each of its manuscript's entries has been in a proof, and its latest proof is the agreed text, with no correction open or waiting.
9. A ruling takes effect whole or not at all, and changes the agreed text only by closing a correction.
10. Once the corrections that a ruling keeps are open, a proof that makes all their changes, and nothing else, closes them all.
11. A partial proof gives each entry that it lists just the result that a whole proof would, and changes nothing about any other.

## Other rules
These are the ones that neither SPEC.md nor README.md gives.

### Requests
- An entry's key gives its place, and the order of the entries in a proof is ignored.
- A request for the same result as an unfinished correction gets that one back, with 200. An addition that waits isn't given back once other wording is printed in its place.
- An addition that's already printed there is refused, unless it puts back what the printer dropped.
- Account names and volume titles are unique, and so are a volume's bill numbers.

### Statuses
- Every open correction is checked by the next proof of its entry, even one that was requested just before it.
- A correction is missed if the characters that it changes are as they were, or its entry is left out. Anything else that isn't exact is partly done, including an extra character right beside them.
- A proof that's the agreed text with every open correction made closes them all, however the last one was spoiled, if it has what they quote.

### Deletions
- A proof that leaves an entry out closes no deletion in it, unless the requests delete the whole entry. One that was done and quotes nothing stays done.
- A deletion is missed while its old wording is anywhere in the entry, except in a copy that it was meant to leave, or that the clan has asked for or accepted. Once an editor accepts such a copy, the next proof can close it.
- It's missed, too, if what it takes out is still in its place and the printer changed only what it quotes, or took out a clause that looks like it.
- A doubling, a swap or a stray name beside the clan's own wording makes no difference to deleting it.
- Deleting a misprint also deletes the agreed characters that it stood for. The printer pays if they're put back.

### Conflicts
- Sharing unchanged characters is no conflict. Two additions between the same two names or clauses are one, whichever neighbor they quote and whatever they begin with.
- For a later request, a waiting one that's printed exactly counts as if it were done. It isn't exact if extra characters are right beside it, even accepted ones. Each other one that waits there counts as replacing whatever the printer has set in that place, with its quoted characters on either side.
- A correction that's done stays done while a later rival waits. If a proof loses it, it waits too.
- Until a request is freed from waiting, printing it is an unrequested change.
- Extra characters right beside a freed request count against it, even a rival's, unless they were there when it was requested or an editor has accepted them.

### The agreed text
- Characters that the printer dropped beside a correction stay agreed and listed, unless the correction puts them back. Other wording in their very place replaces them if it has a character for each, or if it stands between two that are put back.
- But a request that only adds, and puts back none of them, replaces them only if it also quotes both sides of the gap. If the gap can be read either way, they stay.
- Adding a name or a clause doesn't put back another, however alike they begin, unless one of them has all of the other's characters.
- If the printer sets wording twice running, and a correction puts new characters in one copy and keeps some of it, that copy is the clan's. On closing, the agreed text gains just that change, and the other copy is an unrequested change. Where the copies meet, a punctuation mark ends the first, and an addition starts the second unless it quotes only the first.
- Taking out wording that the printer moved, or adding it in its right place, leaves the agreed text as it is. The other half of the move is still listed.
- A correction that closes doesn't add what's already agreed: what it puts back, or what an editor accepted of it while it waited. Wording that shares less than half its characters with what's there is taken to be new, so a rival's addition that was accepted stays beside it. A rival's replacement that was accepted gives way to it.

### Rulings that keep corrections
- Each that's named has to be the rival of another that's named, or the refusal is `no_conflict`. Each keeps its id, its requester and its conflicts with any that aren't named.
- A cut quotation stops just short of the nearest other named change on each side. It then has to be at its place in the latest proof, as its replacement with no extra characters right beside the change, or as old wording that occurs once. Otherwise the refusal is `wording_not_found` or `wording_ambiguous`.
- The refusal is also `wording_ambiguous` if a proof with all their changes wouldn't close them all, as when two cancel out.
- An addition right beside another correction's characters isn't in the same place, unless the other also adds wording there.
- A variation selector is part of the character before it. So a quotation stops short of a character whose form another kept correction changes, and changing that character too is `same_place`.
- Extra characters beside a kept correction's old wording are an unrequested change once the ruling frees it, unless they're the printer's start on an addition.

### Rulings in new wording
- The wording is refused as any request would be, as `already_requested` if it repeats another, and as `already_done` if a named correction is done.
- A superseded correction's place is where its change goes, with whatever the printer has set there. If an earlier ruling made it, that includes the places that it was to settle.
- New wording settles only as much of a place as it quotes, but a name or a clause there goes whole, with its mark, if the quotation has the characters that tell it from its neighbors. The next name is left whole, however it begins. An error that it quotes anywhere else stays listed.

### Who pays
- The printer has worked on a correction once it's done or partly done. It has also worked on a request that waits, if a proof has some but not all of it, and has no more of a rival.
- From then on, making good what it left out or left in is the printer's. That holds in any later round, whether the correction is open, waiting, rejected or superseded, even by a ruling's new wording.
- A wrong character that the printer set in spoiling a correction is the printer's to replace or remove, however many wordings came before, and even if the correction was rejected. A quoted character that it changed is wrong too. That lasts until the character is gone or the correction closes.
- Accepting all the changes in a spoiled correction's place also accepts its wrong characters, and what was left out or left in there.
- A bill's payers are fixed when it's added. Amounts have two decimal places, and no currency.
