# Reviews

## 2027-01-09, at 67655bf

**Tried,** over HTTP on the built program:
- 14,000 random histories of requests, whole and partial proofs, decisions, rulings and acceptances. None got a 5xx.
- About 24,000 lifelike entries whose right text was known. The printer dropped, doubled, swapped or replaced characters and clauses, and branches asked for changes nearby. All the bugs below came from these.
- A stranger and each role on the restricted routes, eight like requests, proofs or bills at once, odd text and amounts, and a kill during a large proof, followed by a restart. All were right.
- The largest volumes with every entry under the wrong key. A proof took up to 18 s.

No bug was found in partial proofs themselves. Each case below is a new volume with one entry, unless it says otherwise.

### Bugs, worst first

**1. A deletion is `done`, and the volume `ready`, while the wording is still printed.**
- Input: the manuscript is `生子三：文富、文贵、文华。`. Round 1 doubles a name: `生子三：文富、文富、文贵、文华。`. A branch deletes `文贵、`, with an empty replacement. Round 2 is the manuscript again, so the printer has mended its own slip and ignored the request.
- Right: the deletion is `missed`, and the volume isn't ready. SPEC.md closes a correction only on exactly the requested characters, and NOTES.md's rule 9 says that a proof which leaves the wording untouched never closes a deletion.
- Got: `done`, no change listed, and `ready` true. The book would go to press with 文贵 in it.
- If round 2 is instead the right text, `生子三：文富、文华。`, the deletion is `done`, but the loss of `文贵、` is listed as the printer's error. If round 3 puts it back, the deletion stays `done`, and the volume is ready. It should reopen (rule 2).
- A swap does it too. The manuscript is `配李氏，继配王氏，葬东山。`, round 1 is `配李氏，配继王氏，葬东山。`, `配李氏，` is deleted, and round 2 is the manuscript. It's `done` and ready.

**2. The clan is charged for putting back a character that the printer dropped.**
- Input: the manuscript is `配李氏，继配王氏，葬东山。`. Round 1 drops 氏 and doubles the next clause: `配李，继配王氏，继配王氏，葬东山。`. A branch requests `配李，` → `配李氏，`, and then `继配王氏，继配王氏，` → `继配王氏，`. Round 2 is the manuscript, and both are billed for it.
- Right: both lines are `printer_error`, since together they only restore the manuscript. SPEC.md says that the clan is never charged for fixing the printer's error.
- Got: the first line is `alteration`, and the clan pays.
- Likewise for `贵、` → `文贵、`, when `生子三：文富、文贵、文华。` is printed as `生子三：文富、文富、贵、文华。`.

**3. Closing a correction beside one printer's slip garbles the agreed text.** The agreed text should be the manuscript with just the closed corrections made (NOTES.md). Instead the right proof is reported as wrong, and a wrong one can be ready. README.md's limits name none of these cases.
- A swap. The manuscript is `配李氏，继配王氏，葬东山。`, and round 1 is `配李氏，配继王氏，葬东山。`. A branch requests `配李氏，` → `配李氏，早卒，`, and round 2 is `配李氏，早卒，配继王氏，葬东山。`.
  - Right: the agreed text is `配李氏，早卒，继配王氏，葬东山。`.
  - Got: `配李氏，早卒，配王氏，葬东山。`, with 继 listed as the printer's addition. If round 3 takes 继 out, the volume is ready without it. If a branch instead requests `配继王氏` → `继配王氏`, and round 3 has that, it's `done`, but 继 is still listed, and the volume isn't ready.
- A doubled clause. With the same manuscript, round 1 is `配李氏，继配王氏，继配王氏，葬东山。`. A branch deletes `配李氏，`, and round 2 is `继配王氏，葬东山。`.
  - Right: that's the agreed text, and the volume is ready.
  - Got: the agreed text is `氏，继配王氏，葬东山。`, and the printer is reported for dropping `氏，`.

### For the owner to decide
Each of these follows a rule or a limit in NOTES.md or README.md, but could hurt a user. In the first two, the manuscript is `生子三：文富、文贵、文华。`.

1. **An addition can wipe out what the printer dropped.** Round 1 loses a son: `生子三：文富、文华。`. A branch adds another, by `文富、` → `文富、文荣、`. A proof with all four sons is only `partly_done`. One with `生子三：文富、文荣、文华。` is `done` and ready, and 文贵 is gone from the agreed text, though nobody asked for that or accepted it. Adding `早卒，` after `配李氏，` loses a dropped 继 from `继配王氏` in the same way. Should new wording replace dropped characters just because it's as long?
2. **So can taking out a doubled name.** Round 1 is `生子三：文富、文富、文华。`, and a branch requests `文富、文富、` → `文富、`. Once that's printed, the volume is ready without 文贵. If round 1 is `生子三：文富、文富、贵、文华。`, it's ready with `贵、` for `文贵、`. Should what a deleted misprint stood for still be listed as a change?
3. **A volume can be ready before most of it has been in any proof.** With three entries, a partial round 1 that lists one of them makes it ready. This is NOTES.md's open question.
4. **A page sent under the wrong key is charged to the clan.** `三年` → `五年` is requested in `12-1`, and a partial round 2 has `12-2`'s text under that key. A bill for round 2 gives `alteration`, though no work was done, and the real work in round 3 is `rework`. The proof can't be withdrawn.
5. **An entry that's printed just as the clan wants can stay open.** `德明，生于光绪三年。` is printed with 诸 for 绪, and a branch requests `光诸三年` → `光诸五年`. A proof with `光绪五年` is `partly_done` until an editor steps in, and the printer's list of work still asks for the misprint.

## 2027-01-09, second review, at 6642077

The code is as it was for the first review, so that one's bugs still stand. This one looked where it didn't, and its bugs are numbered on from there.

**Tried,** over HTTP:
- About 50,000 lifelike histories whose right text was known. In most the printer misprinted nothing, but did only some of the work, went back to an older proof, or set a request that was waiting. Branches added, deleted, moved and exchanged clauses, and editors upheld, rejected, accepted and ruled. Bugs 4 to 7 came from following these up.
- Rows saved by four earlier builds (318c7a9, 1d0bac3, cf02761 and 0a84bfd), with 1,200 random histories each, none with a ruling before the upgrade. On today's build each read the same, gave no 5xx, and could be brought to `ready`.
- Paging and filtering by odd keys, odd amounts, and malformed fields and queries. Nothing was wrong.
- Volumes of the longest entries with a correction in each (bug 8), and one such entry with 200 corrections, which was quick.

Each case below is a new volume with one entry, and round 1 is its manuscript, unless it says otherwise.

### Bugs, worst first

**4. A ruling's new wording takes characters out of the next name in the agreed text.** The printer misprints nothing.
- Input: the manuscript is `生子三：文富、文华。`. Two branches add a son, by `文富、文华` → `文富、文荣、文华` and `文富、文华` → `文富、文容、文华`, and both wait. Round 2 is `生子三：文富、文荣、文华。`. An editor supersedes both with `文荣、` → `文容、`. Round 3 is `生子三：文富、文容、文华。`.
- Right: that's the agreed text, and the volume is ready. NOTES.md makes the new wording agreed in the superseded corrections' place, and nobody asked to change 文华.
- Got: the wording is `done`, but the agreed text is `生子三：文富、文容、华。`, and the 文 of 文华 is listed as the printer's addition. If round 4 takes it out, the volume is ready with a son named 华.
- With the wording `文荣` → `文容`, the agreed text is `生子三：文富、文容华。`, and three changes are listed. With `文荣、` → `文荣、文容、`, and both sons printed, it's `生子三：文富、文荣、容、文华。`.

**5. A deletion closes but its wording stays agreed, so a volume is ready only with the deleted son back in it.** This resembles bugs 1 and 3, but needs no doubling or swap.
- Input: the manuscript is `生子三：文荣、文华、文昌。`. Round 1 has a stray name: `生子三：文荣、文贵、文华、文昌。`. A branch deletes `文荣、`, with an empty replacement. Round 2 is `生子三：文贵、文华、文昌。`, round 3 is `生子三：文华、文昌。`, and round 4 is the manuscript.
- Right: the agreed text loses `文荣、` in round 2, and round 3 is ready. Round 4 reopens the deletion (NOTES.md's rules 2 and 9).
- Got: the deletion is `done` from round 2 on, and the agreed text is still the manuscript. Round 3 isn't ready, and the printer is reported for dropping `荣、文`. Round 4 is ready, with the deletion `done` and 文荣 printed.
- It also happens with no misprint. With the same manuscript, `文荣、` → `文荣、文贵、` and `文荣、` → `文荣、文富、` wait, and round 2 has the first. An editor supersedes both with `文贵、` → `文贵、文富、`, and a branch deletes `文荣、`. Round 3, `生子三：文贵、文富、文华、文昌。`, closes both but isn't ready. Round 4, with `文荣、` put back, is ready.

**6. Two additions in the same place don't conflict, if one begins as the wording after it does.** That's usual in a list of sons, whose names share their first character.
- Input: the manuscript is `生子三：文富、文华。`. Two branches spell the missing son differently, by `文富、` → `文富、文荣、` and `文华。` → `文容、文华。`.
- Right: both wait for an editor, since both add a name between 文富 and 文华 (SPEC.md, and NOTES.md's rule 3). They do wait if the second name is 德容.
- Got: both are `pending`, with no conflict, in either order. The proof `生子三：文富、文荣、文容、文华。` closes both and is ready, with the son entered twice, and the clan pays for both.
- Likewise `配李氏，` → `配李氏，继配张氏，` and `继配王氏` → `继配章氏，继配王氏`, in `配李氏，继配王氏，葬东山。`.
- If the second son is requested as `文富、文华` → `文富、文容、文华`, they wait, but a ruling to keep both gets 201. It should be refused as `same_place`, as it is for `文富、` → `文富、文容、`.

**7. The clan is charged when the printer only sends an old proof again.**
- Input: the manuscript is `德明，字仲华，葬东山。`. A branch deletes `字仲华，`, and round 2 makes that. A branch requests `德明` → `德昌`. Round 3 is the manuscript again, and the printer bills that correction for it.
- Right: it's `missed`, since 德明 is as it was (NOTES.md), and the line is `not_worked_in`. The deletion reopens, and no change is listed.
- Got: it's `partly_done`, and the line is `alteration`, so the clan pays for no work. A dropped `，` is listed too, though none is missing. The real work in round 4 is then `rework`.
- Likewise for `文贵` → `文贵、文荣`, after `文昌、` is deleted from `生子三：文富、文昌、文贵。`. There the printer is reported for dropping 文贵, which is printed.

**8. A proof of long entries takes minutes once each has a correction, and can be refused.**
- Input: 690 entries of 4,000 characters, made of ordinary clauses, each with a request to change one character. Round 2 makes them all, but has `,` and `.` for every `，` and `。`.
- Right: seconds. With no requests, the same punctuation takes 7 s.
- Got: 134 s and 190 s in two runs. 100 such entries take 27 s. While such a proof is checked, a request to that volume waits, and gets 503 after 30 s.
- If round 2 instead has each text under the key before its own, it takes 254 s. Sent as round 3, after the wrong punctuation, that proof gets 503 after five minutes and isn't saved, though it's within README.md's limits.

A few longer histories, in which the printer lost corrections in two rounds, also left the right proof not ready. I didn't cut those down to cases.

### For the owner to decide
Each of these follows a rule in NOTES.md or README.md, but could hurt a user. They're numbered on from the first review's.

6. **Two corrections to one number can both be made.** In `德明，生于光绪三年。`, `光绪三` → `光绪十三` and `三年` → `三十年` don't conflict, since they share only an unchanged character. The volume is ready with `光绪十三十年`, which nobody asked for. Should additions on either side of a character that both quote wait for an editor?
7. **The printer can go unpaid for the clan's own addition.** In bug 4, the printer sets one waiting request exactly, and then the editor's wording. Both superseded requests are `not_worked_in` for round 2, and the new wording is `printer_error`, so the clan pays nothing for the added son.
8. **A freed request is paid only on a bill for a later round than its work.** `三年` → `五年` waits, round 2 has it, and round 3 is the same. Once it's upheld, a bill for round 2 gives `not_worked_in`, and only one for round 3 gives `alteration`.
9. **A request doesn't say which proof it was read from.** In `德明，生于光绪三年，卒于民国三年。`, `光绪三年` → `光绪五年` is done. A branch that asks for the same change as `三年` → `五年` now gets 201, with no conflict, for a change to the year of death.
