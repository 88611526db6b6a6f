# Notes

## Open questions
- **Who pays when one correction both mends a printer's error and alters the wording?** The spec doesn't say how to split a bill's line. For now the printer pays all of it, so that the clan never pays for any part of a mend.
- **Which round does the clan pay for, if its alteration took several?** For now it's the first in which the printer changed the passage, even if the result was wrong. The later ones mend the printer's own work.

## Rules that must always hold
1. A correction is done only while the latest proof has exactly the requested characters, at the place that was asked for.
2. A correction reopens if a later proof loses those characters.
3. Conflicting requests for one passage wait for an editor. No proof settles them.
4. A change that nobody requested is reported until the printer undoes it or an editor accepts it.
5. The clan is never charged for fixing an error that the printer introduced, nor twice for one correction.
6. A volume is ready only if its latest proof is the clan's text, with no correction open or waiting.
