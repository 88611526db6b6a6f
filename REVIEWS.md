# Reviews

## 2027-01-09, at 67655bf

**Tried,** over HTTP on the built program:
- 14,000 random histories of requests, whole and partial proofs, decisions, rulings and acceptances. None got a 5xx.
- About 24,000 lifelike entries whose right text was known. The printer dropped, doubled, swapped or replaced characters and clauses, and branches asked for changes nearby. All the bugs below came from these.
- A stranger and each role on the restricted routes, eight like requests, proofs or bills at once, odd text and amounts, and a kill during a large proof, followed by a restart. All were right.
- The largest volumes with every entry under the wrong key. A proof took up to 18 s.

No bug was found in partial proofs themselves. Each case below is a new volume with one entry, unless it says otherwise.

### Bugs, worst first

**1. A deletion is `done`, and the volume `ready`, while the wording is still printed.**
- Input: the manuscript is `生子三：文富、文贵、文华。`. Round 1 doubles a name: `生子三：文富、文富、文贵、文华。`. A branch deletes `文贵、`, with an empty replacement. Round 2 is the manuscript again, so the printer has mended its own slip and ignored the request.
- Right: the deletion is `missed`, and the volume isn't ready. SPEC.md closes a correction only on exactly the requested characters, and NOTES.md's rule 9 says that a proof which leaves the wording untouched never closes a deletion.
- Got: `done`, no change listed, and `ready` true. The book would go to press with 文贵 in it.
- If round 2 is instead the right text, `生子三：文富、文华。`, the deletion is `done`, but the loss of `文贵、` is listed as the printer's error. If round 3 puts it back, the deletion stays `done`, and the volume is ready. It should reopen (rule 2).
- A swap does it too. The manuscript is `配李氏，继配王氏，葬东山。`, round 1 is `配李氏，配继王氏，葬东山。`, `配李氏，` is deleted, and round 2 is the manuscript. It's `done` and ready.

**2. The clan is charged for putting back a character that the printer dropped.**
- Input: the manuscript is `配李氏，继配王氏，葬东山。`. Round 1 drops 氏 and doubles the next clause: `配李，继配王氏，继配王氏，葬东山。`. A branch requests `配李，` → `配李氏，`, and then `继配王氏，继配王氏，` → `继配王氏，`. Round 2 is the manuscript, and both are billed for it.
- Right: both lines are `printer_error`, since together they only restore the manuscript. SPEC.md says that the clan is never charged for fixing the printer's error.
- Got: the first line is `alteration`, and the clan pays.
- Likewise for `贵、` → `文贵、`, when `生子三：文富、文贵、文华。` is printed as `生子三：文富、文富、贵、文华。`.

**3. Closing a correction beside one printer's slip garbles the agreed text.** The agreed text should be the manuscript with just the closed corrections made (NOTES.md). Instead the right proof is reported as wrong, and a wrong one can be ready. README.md's limits name none of these cases.
- A swap. The manuscript is `配李氏，继配王氏，葬东山。`, and round 1 is `配李氏，配继王氏，葬东山。`. A branch requests `配李氏，` → `配李氏，早卒，`, and round 2 is `配李氏，早卒，配继王氏，葬东山。`.
  - Right: the agreed text is `配李氏，早卒，继配王氏，葬东山。`.
  - Got: `配李氏，早卒，配王氏，葬东山。`, with 继 listed as the printer's addition. If round 3 takes 继 out, the volume is ready without it. If a branch instead requests `配继王氏` → `继配王氏`, and round 3 has that, it's `done`, but 继 is still listed, and the volume isn't ready.
- A doubled clause. With the same manuscript, round 1 is `配李氏，继配王氏，继配王氏，葬东山。`. A branch deletes `配李氏，`, and round 2 is `继配王氏，葬东山。`.
  - Right: that's the agreed text, and the volume is ready.
  - Got: the agreed text is `氏，继配王氏，葬东山。`, and the printer is reported for dropping `氏，`.

### For the owner to decide
Each of these follows a rule or a limit in NOTES.md or README.md, but could hurt a user. In the first two, the manuscript is `生子三：文富、文贵、文华。`.

1. **An addition can wipe out what the printer dropped.** Round 1 loses a son: `生子三：文富、文华。`. A branch adds another, by `文富、` → `文富、文荣、`. A proof with all four sons is only `partly_done`. One with `生子三：文富、文荣、文华。` is `done` and ready, and 文贵 is gone from the agreed text, though nobody asked for that or accepted it. Adding `早卒，` after `配李氏，` loses a dropped 继 from `继配王氏` in the same way. Should new wording replace dropped characters just because it's as long?
2. **So can taking out a doubled name.** Round 1 is `生子三：文富、文富、文华。`, and a branch requests `文富、文富、` → `文富、`. Once that's printed, the volume is ready without 文贵. If round 1 is `生子三：文富、文富、贵、文华。`, it's ready with `贵、` for `文贵、`. Should what a deleted misprint stood for still be listed as a change?
3. **A volume can be ready before most of it has been in any proof.** With three entries, a partial round 1 that lists one of them makes it ready. This is NOTES.md's open question.
4. **A page sent under the wrong key is charged to the clan.** `三年` → `五年` is requested in `12-1`, and a partial round 2 has `12-2`'s text under that key. A bill for round 2 gives `alteration`, though no work was done, and the real work in round 3 is `rework`. The proof can't be withdrawn.
5. **An entry that's printed just as the clan wants can stay open.** `德明，生于光绪三年。` is printed with 诸 for 绪, and a branch requests `光诸三年` → `光诸五年`. A proof with `光绪五年` is `partly_done` until an editor steps in, and the printer's list of work still asks for the misprint.
