# Notes

## Open questions
None.

## Rules that must always hold
1. A correction is done only while the latest proof has exactly the requested characters, at the place that was asked for.
2. A correction reopens if a later proof loses those characters.
3. Conflicting requests for one passage wait for an editor. No proof settles them.
4. A change that nobody requested is reported until the printer undoes it, a correction replaces it or an editor accepts it.
5. The clan is never charged for fixing an error that the printer introduced, including one made while working in a correction, nor twice for one correction.
6. A volume is ready only if each of its manuscript's entries has been in a proof, and its latest proof is the clan's text, with no correction open or waiting.
7. The clan still pays, once, for wording that the printer has never worked on, and for its own alterations elsewhere in an entry with slips. Where the texts can't tell whose it is, README.md's rule spares the clan. As part of that, the printer pays for a long alteration near one of its errors.
8. Having once had a rival never keeps a correction open when the latest proof has exactly what it asked for.
9. A deletion is never done, or charged to the clan, by a proof that left its wording untouched.
10. The order in which rivals were requested makes no difference to a later request.
11. Corrections that a ruling keeps never work against each other: once they're open, a proof that makes all their changes, and nothing else, closes them all.
12. A ruling takes effect whole or not at all, and changes the agreed text only by closing a correction.
13. No ruling makes the clan pay twice for one correction, or for fixing the printer's error.
14. A partial proof changes nothing about an entry that it doesn't list.
15. An entry that a partial proof lists gets just the result that a whole proof with the same text for it would give.
16. A deletion is never done while its wording is still printed in its place.
17. Closing a correction never alters the agreed wording beside it, and a slip there stays listed.

## Other rules
- A partial proof is a proof of just the entries that it lists. Any other keeps its printed text, which counts as the latest proof's in all of these rules. Its next proof is the next that's whole or lists it, and only a whole proof or an empty text leaves it out.
- A partial proof's totals and findings cover only the entries that it lists. The volume's counts and readiness cover them all.
- A volume's unproofed entries are those of its manuscript, even empty ones, that no proof has listed. A whole proof leaves none. One that an earlier build saved with no whole proof starts with every entry that it then had, even those that a request added or a partial proof listed.
- The clan's agreed text is the manuscript, with each correction that has closed and each change that an editor accepted.
- An editor changes the agreed text only through corrections and acceptances.
- A proof can't be withdrawn. The next round replaces it, or if that's partial, the entries that it lists.
- Wording that an editor has accepted is the clan's own from then on. Accepting all the changes in a spoiled correction's place also accepts what was left out or left in there.
- A correction keeps the cause that it was given when it was requested.
- Altering what the printer got right, inside a correction that never closed, is the printer's.
- Deleting a misprint also deletes the agreed characters that it stood for. The printer pays if they're put back.
- The printer pays all of a correction that both mends and alters.
- A request that puts back what the printer dropped is the printer's, whatever other slips the entry has. Where the texts can't tell, the printer pays.
- The clan pays for the first round in which its alteration was worked on, even if that came out wrong.
- Once the printer has worked on a correction, a request that makes good any of what it left out or left in is the printer's. That holds in any later round, and whether the correction is open, waiting, superseded or rejected.
- For that rule, the printer has worked on a correction once it's done or partly done. It has also worked on a request that waits, if a proof has some but not all of it, and has no more of a rival.
- While a place holds wrong characters that the printer set in spoiling a correction, a request that replaces or removes any of them is the printer's. That holds however many wordings came before, and even if the correction was rejected. A quoted character that the printer changed is wrong too.
- An entry's key gives its place, and the order in a proof is ignored.
- Nothing is normalized. Simplified, traditional and compatibility forms, variation selectors, punctuation and spaces all count.
- The old wording has to occur exactly once in the entry's latest proof, or in the manuscript before the first.
- An entry that a whole proof leaves out has an empty text. An empty old wording adds an entry, and an empty replacement deletes the wording.
- A request for the same result as an unfinished correction gets that one back, with 200. An addition that's already printed there is refused, unless it puts back what the printer dropped. One that waits isn't given back once other wording is printed in its place.
- A proof that's the agreed text with every open correction made closes them all, however the last one was spoiled, if it has what they quote.
- Every open correction is checked by its entry's next proof, even one that came just before it.
- A correction is missed if the characters that it changes are as they were, or its entry is left out. Anything else that isn't exact is partly done, including an extra character right beside them.
- A proof that leaves an entry out closes no deletion in it, unless the requests delete the whole entry. One that was done and quotes nothing stays done.
- A deletion is missed while its old wording is anywhere in the entry, except in a copy that it was meant to leave, or that the clan has asked for or accepted. Once an editor accepts such a copy, the next proof can close it.
- It's missed, too, if what it takes out is still in its place and the printer changed only what it quotes, or took out a clause that looks like it.
- A doubling, a swap or a stray name beside the clan's own wording makes no difference to deleting it. The deletion is missed while that wording is printed, takes it out of the agreed text on closing, and reopens if it comes back.
- The characters that a replacement quotes unchanged count too. If the printer mends an error among them, the correction stays partly done, until an editor rejects it and accepts the change.
- Two requests conflict if they change the same place, or if one changes characters that the other quotes. Sharing unchanged characters is no conflict.
- For that rule, a waiting request that's printed exactly counts as if it were done. Each other one that waits there counts as replacing whatever the printer has set in that place, with its quoted characters on either side. If extra characters are right beside it, even accepted ones, it isn't exact.
- Two requests also conflict if they add wording between the same two names or clauses, whichever neighbor they quote and whatever they begin with. Where the texts can't tell, they wait. A ruling to keep both is refused as `same_place`.
- A correction that's done stays done while a later rival waits. If a proof loses it, it waits too.
- A request that's freed from waiting, by an uphold, a ruling or the rejection of its rivals, is done at once if the latest proof has exactly what it asked for, in its place. It counts as worked in the volume's latest round, even a partial one that didn't list its entry. Otherwise it's pending, and the next proof checks it like any other. The order and the number of its rivals make no difference.
- Until a request is freed, printing it is an unrequested change.
- Extra characters right beside a freed request count against it, even a rival's, unless they were there when it was requested or an editor has accepted them.
- Characters that the printer dropped beside a correction are still reported, unless the correction puts them back. Other wording in their very place replaces them if it has a character for each, or if it stands between two that are put back.
- But a request that only adds, and puts back none of them, replaces them only if it also quotes both sides of the gap. Otherwise they stay agreed and listed, and the addition goes next to what it quotes. If the gap can be read either way, they stay.
- A name or a clause is what stands between punctuation marks or spaces. Adding one doesn't put back another, however alike they begin, unless one of them has all of the other's characters.
- If the printer sets wording twice running, and a correction puts new characters in one copy and keeps some of it, that copy is the clan's. On closing, the agreed text gains just that change, and the other copy is an unrequested change. Where the copies meet, a punctuation mark ends the first, and an addition starts the second unless it quotes only the first.
- Taking out wording that the printer moved, or adding it in its right place, leaves the agreed text as it is. The other half of the move is still listed as a change.
- A correction that closes doesn't add to the agreed text what's already there: what it puts back, or what an editor accepted of it while it waited. Wording that shares less than half its characters with what's there is taken to be new, so a rival's addition that was accepted stays beside it. A rival's replacement that was accepted gives way to it.
- A ruling that keeps corrections needs each to be the rival of another that it names, and no two to change the same place or characters. Each keeps its id, requester, cause and record of work, and its conflicts with unnamed corrections.
- A kept correction's quotation is cut back to stop just short of the nearest other named change on each side. It then has to be at its place in the latest proof, as its replacement, or as old wording that occurs once.
- An addition that's requested right beside another correction's characters isn't in the same place, so both can be kept, unless the other also adds wording there.
- A variation selector counts as part of the character before it, so a quotation stops short of a character whose form another kept correction changes, and changing that character too is `same_place`.
- A replacement with extra characters right beside its change isn't at its place. Extra characters beside a kept correction's old wording are an unrequested change once the ruling frees it, unless they're the printer's start on an addition.
- Corrections aren't kept if a proof with all their changes wouldn't close them all, as when two cancel out. The refusal is `wording_ambiguous`.
- A ruling in new wording supersedes the corrections that it names, none of which may be done. The wording is then the editor's own request, but is refused if it repeats another.
- When that closes, whatever its replacement has in the superseded corrections' places becomes the agreed text there, even what the printer had set already. An error that it quotes anywhere else is still listed.
- That covers only as much of a place as the new wording quotes, but a name or a clause there goes whole, with its mark, if the quotation has the characters that tell it from its neighbors. The next name is left whole, however it begins.
- A superseded correction's place is where its change goes, with whatever the printer has set there. If an earlier ruling made it, that includes the places that it was to settle.
- New wording doesn't excuse what the printer left out of a superseded correction, left in or set wrongly. Making that good is still the printer's.
- A volume needs at least one proof to be ready, and stops being ready if a request or a proof brings more to do.
- A bill's payers are fixed when it's added. Amounts have two decimal places, and no currency.
- Account names and volume titles are unique, and so are a volume's bill numbers.
