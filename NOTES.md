# Notes

## Open questions
- **Who pays when one correction both mends a printer's error and alters the wording?** The spec doesn't say how to split a bill's line. For now the printer pays all of it, so that the clan never pays for any part of a mend.
- **Which round does the clan pay for, if its alteration took several?** For now it's the first in which the printer changed the passage, even if the result was wrong. The later ones mend the printer's own work.
- **Is a printer's change still an error after an editor accepts it?** For now it becomes the clan's wording, so changing it back is the clan's alteration.
- **Should the order of entries be checked?** For now an entry's key gives its place in the book, and the order in which a proof lists them is ignored.

## Rules that must always hold
1. A correction is done only while the latest proof has exactly the requested characters, at the place that was asked for.
2. A correction reopens if a later proof loses those characters.
3. Conflicting requests for one passage wait for an editor. No proof settles them.
4. A change that nobody requested is reported until the printer undoes it, a correction replaces it or an editor accepts it.
5. The clan is never charged for fixing an error that the printer introduced, nor twice for one correction.
6. A volume is ready only if its latest proof is the clan's text, with no correction open or waiting.

## Other rules
- The clan's agreed text is the manuscript, with each correction that has closed and each change that an editor accepted.
- Nothing is normalized. Simplified, traditional and compatibility forms, variation selectors, punctuation and spaces all count.
- The old wording has to occur exactly once in the entry's latest proof, or in the manuscript before the first.
- An entry that a proof leaves out has an empty text. An empty old wording adds an entry, and an empty replacement deletes the wording.
- A request for the same result as an unfinished correction gets that one back, with 200. An addition that's already printed there is refused.
- Every open correction is checked by the next proof, even one that came just before it.
- A correction is missed if the characters that it changes are as they were, or its entry is left out. Anything else that isn't exact is partly done, including an extra character right beside them.
- The characters that a replacement quotes unchanged count too. If the printer mends an error among them, the correction stays partly done, until an editor rejects it and accepts the change.
- Two requests conflict if they change the same place, or if one changes characters that the other quotes. Sharing unchanged characters is no conflict.
- A correction that's done stays done while a later rival waits. If a proof loses it, it waits too.
- A request that's freed from waiting is done at once if the latest proof has it, and counts as worked in that round. Until then, printing it is an unrequested change.
- Characters that the printer dropped beside a correction are still reported, unless the correction puts them back.
- A volume needs at least one proof to be ready, and stops being ready if a request or a proof brings more to do.
- A bill's payers are fixed when it's added. Amounts have two decimal places, and no currency.
- Account names and volume titles are unique, and so are a volume's bill numbers.
