# Reviews

## 2027-01-09, at 9f84ee3
Day 0 is today. "police (5, 45)" is a step that takes 5 days and is valid for 45. A step is needed at
departure unless it's called a prerequisite only.

**What I tried,** all against the built server:
- 22,000 plans for generated routes of 2 to 40 steps, most with documents on file, and 67,000 more with spare
  days, checked by a model of my own. None had a document out of date or got a 500. On routes of up to 14 steps,
  none could have been sooner, and each `apply_by` that I checked was right. Wherever the ticket's own dates
  for spare days were valid and no application was left out, the plan had those dates.
- Following plans from day to day, by moving a file's dates back. I didn't move the server's clock.
- Odd names, amounts, workplaces and queries, misspelt fields, and dates from the year 0 to 9999.
- Strangers and a replaced employer, repeated requests, a pay change or a rejection that races the nurse's
  approval, a kill during writes, a second server on the same data, and a data file cut short. Nothing leaked
  or was lost, and the server refused to start in the last two.
- Paging a worklist, a file of 200 documents on 40 steps, and an agent's page for 20,000 files (4.4 s).

### Bugs, worst first
**1. Someone who joins under an email address can never have a file or a role.**
- Input: `POST /join` with the name `ana.cruz@example.com`. Then an agent sends `POST /files` with
  `{"nurse": "ana.cruz@example.com", "destination": "uk"}`.
- Right answer: 201 and her file, since README.md says that anyone may make an account, and that `nurse` is
  her account's name. Or else `/join` should refuse the name, and say why.
- What it did: she joins and logs in with 200, and joining again gets `taken`. But the agent gets 400,
  "nurse: has no account". Likewise `hr@stmarys.org.uk` can join, but `PUT /roles/hr@stmarys.org.uk` gets 404,
  so no contract can name that employer. The only hint is `"unconfirmed": true` in the reply to `/join`, and no
  route confirms or renames an account. `ana.cruz` and `Ma. Cristina Dela Cruz` work.

**2. With spare days, a plan can have her apply for the same document twice on one day.** This is rare: 3 of
480,000 generated plans that had several copies of a document.
- Input: police (14, 45); medical (10, 14), a prerequisite only, which requires police; permit (5, 14), a
  prerequisite only, which requires medical; and visa (45, 45), which requires police and permit. She has a
  verified police clearance, applied for on day -21 and issued on day -7. Days 116 to 122 are booked. Ask for
  the plan with `spare_days=60`.
- Right answer: one medical on day 33. README.md and NOTES.md say that an application that the earlier dates
  can do without is left out, and a second copy with the same dates adds nothing.
- What it did: it has medicals on days 33, 33, 43 and 57. The first two are both issued on day 43 and valid
  through day 56. Her worklist through day 33 lists `apply` for the medical twice. With no police clearance on
  file, the plan has just one on day 33.

**3. With spare days, she can be told to `renew` a document that she has never had.** This was so in about 1 of
500 generated plans that had several copies of a document. The dates are good.
- Input: police (1, 30) and exam (90, never expires); licence (10, 30), which requires both; and visa (45, 30),
  which requires licence. All but the visa are prerequisites only. The file is blank. Ask for the plan with
  `spare_days=30`.
- Right answer: police on day 89, with the advice `delay`. It's that without spare days, and the ticket and
  README.md say that an application keeps its advice.
- What it did: the plan's only police clearance is on day 89, with the advice `renew`.

### For the owner to decide
README.md or NOTES.md names each of these gaps. I saw each one, and it could hurt someone.
1. **Spare days can leave a document with no day to spare at its other end, and the reply doesn't say so.**
   With days 60 to 66 booked and `spare_days=30`, a medical (3, 30) goes in on day 34, and lasts through day 66
   exactly. If it comes one day early, she needs another. README.md advises cautious processing times, which
   make that likely. Without spare days it would have had 23 days left over. Should a document that's held back
   keep some days in hand, or the reply say that it was held back?
2. **Following plans with spare days can take more applications in all,** though the ticket says "never more
   often". Take police (1, 30); exam (30, 60), a prerequisite only; and visa (30, 60), which requires both, with
   `not_before` on day 119. A nurse who asks again whenever she's due to apply makes four applications, or five
   with `spare_days=30`. It took more in 135 of 4,445 generated cases whose first plan had a renewal.
3. **A plan can gain an application just because days have passed,** within the accepted limit on renewals. Take
   medical (5, 14) and visa (14, 30), which requires it, with days 60 to 66 booked and no spare days. The plan has
   three applications, on days 41, 46 and 55. On day 18, with nothing recorded, it becomes four, and the first is
   for that day. The three would still have done. A nurse who asks every day pays for a third medical.
4. **Correcting a step's `reusable` doesn't reach documents on file.** A visa was recorded while its step was
   reusable by mistake. After the correction it still cleared the visa stage of another destination, which had the
   same mistake.
5. **Any edit to a destination's steps costs its files their signatures.** Just listing the same steps in another
   order made a cleared file `rules_changed`, and setting its destination again removed all four.
6. **A `cleared` prerequisite may be about to run out.** A police clearance with four days left shows `cleared`
   beside a visa that takes 21. Only the plan says to renew it.
7. **An agent can open a file for the wrong account.** `аna`, with a Cyrillic first letter, can join beside
   `ana`, and be given a file. The only guard is that the agent confirms the name with her.
8. **A nurse who forgets her password can't read or withdraw her file,** though SPEC.md says that she always can.
   No route resets it.
