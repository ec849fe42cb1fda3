# Reviews

## 2027-01-09, at 9f84ee3
Day 0 is today. "police (5, 45)" is a step that takes 5 days and is valid for 45. A step is needed at
departure unless it's called a prerequisite only.

**What I tried,** all against the built server:
- 22,000 plans for generated routes of 2 to 40 steps, most with documents on file, and 67,000 more with spare
  days, checked by a model of my own. None had a document out of date or got a 500. On routes of up to 14 steps,
  none could have been sooner, and each `apply_by` that I checked was right. Wherever the ticket's own dates
  for spare days were valid and no application was left out, the plan had those dates.
- Following plans from day to day, by moving a file's dates back. I didn't move the server's clock.
- Odd names, amounts, workplaces and queries, misspelt fields, and dates from the year 0 to 9999.
- Strangers and a replaced employer, repeated requests, a pay change or a rejection that races the nurse's
  approval, a kill during writes, a second server on the same data, and a data file cut short. Nothing leaked
  or was lost, and the server refused to start in the last two.
- Paging a worklist, a file of 200 documents on 40 steps, and an agent's page for 20,000 files (4.4 s).

### Bugs, worst first
**1. Someone who joins under an email address can never have a file or a role.**
- Input: `POST /join` with the name `ana.cruz@example.com`. Then an agent sends `POST /files` with
  `{"nurse": "ana.cruz@example.com", "destination": "uk"}`.
- Right answer: 201 and her file, since README.md says that anyone may make an account, and that `nurse` is
  her account's name. Or else `/join` should refuse the name, and say why.
- What it did: she joins and logs in with 200, and joining again gets `taken`. But the agent gets 400,
  "nurse: has no account". Likewise `hr@stmarys.org.uk` can join, but `PUT /roles/hr@stmarys.org.uk` gets 404,
  so no contract can name that employer. The only hint is `"unconfirmed": true` in the reply to `/join`, and no
  route confirms or renames an account. `ana.cruz` and `Ma. Cristina Dela Cruz` work.

**2. With spare days, a plan can have her apply for the same document twice on one day.** This is rare: 3 of
480,000 generated plans that had several copies of a document.
- Input: police (14, 45); medical (10, 14), a prerequisite only, which requires police; permit (5, 14), a
  prerequisite only, which requires medical; and visa (45, 45), which requires police and permit. She has a
  verified police clearance, applied for on day -21 and issued on day -7. Days 116 to 122 are booked. Ask for
  the plan with `spare_days=60`.
- Right answer: one medical on day 33. README.md and NOTES.md say that an application that the earlier dates
  can do without is left out, and a second copy with the same dates adds nothing.
- What it did: it has medicals on days 33, 33, 43 and 57. The first two are both issued on day 43 and valid
  through day 56. Her worklist through day 33 lists `apply` for the medical twice. With no police clearance on
  file, the plan has just one on day 33.

**3. With spare days, she can be told to `renew` a document that she has never had.** This was so in about 1 of
500 generated plans that had several copies of a document. The dates are good.
- Input: police (1, 30) and exam (90, never expires); licence (10, 30), which requires both; and visa (45, 30),
  which requires licence. All but the visa are prerequisites only. The file is blank. Ask for the plan with
  `spare_days=30`.
- Right answer: police on day 89, with the advice `delay`. It's that without spare days, and the ticket and
  README.md say that an application keeps its advice.
- What it did: the plan's only police clearance is on day 89, with the advice `renew`.

### For the owner to decide
README.md or NOTES.md names each of these gaps. I saw each one, and it could hurt someone.
1. **Spare days can leave a document with no day to spare at its other end, and the reply doesn't say so.**
   With days 60 to 66 booked and `spare_days=30`, a medical (3, 30) goes in on day 34, and lasts through day 66
   exactly. If it comes one day early, she needs another. README.md advises cautious processing times, which
   make that likely. Without spare days it would have had 23 days left over. Should a document that's held back
   keep some days in hand, or the reply say that it was held back?
2. **Following plans with spare days can take more applications in all,** though the ticket says "never more
   often". Take police (1, 30); exam (30, 60), a prerequisite only; and visa (30, 60), which requires both, with
   `not_before` on day 119. A nurse who asks again whenever she's due to apply makes four applications, or five
   with `spare_days=30`. It took more in 135 of 4,445 generated cases whose first plan had a renewal.
3. **A plan can gain an application just because days have passed,** within the accepted limit on renewals. Take
   medical (5, 14) and visa (14, 30), which requires it, with days 60 to 66 booked and no spare days. The plan has
   three applications, on days 41, 46 and 55. On day 18, with nothing recorded, it becomes four, and the first is
   for that day. The three would still have done. A nurse who asks every day pays for a third medical.
4. **Correcting a step's `reusable` doesn't reach documents on file.** A visa was recorded while its step was
   reusable by mistake. After the correction it still cleared the visa stage of another destination, which had the
   same mistake.
5. **Any edit to a destination's steps costs its files their signatures.** Just listing the same steps in another
   order made a cleared file `rules_changed`, and setting its destination again removed all four.
6. **A `cleared` prerequisite may be about to run out.** A police clearance with four days left shows `cleared`
   beside a visa that takes 21. Only the plan says to renew it.
7. **An agent can open a file for the wrong account.** `аna`, with a Cyrillic first letter, can join beside
   `ana`, and be given a file. The only guard is that the agent confirms the name with her.
8. **A nurse who forgets her password can't read or withdraw her file,** though SPEC.md says that she always can.
   No route resets it.

## 2027-01-09, a second review, at e1f7880
The code is as the first review found it, and I didn't retry its findings. Steps are written as above. "The three
steps" are police (5, 45), a prerequisite only; visa (21, 90), which requires it; and medical (3, 30). A document's
two days are those of its application and its issue.

**What I tried,** all against the built server, with its clock moved:
- 2,600 generated files, each for about 80 days, with windows that began and passed, documents that came early or
  late, rejections, edited steps, new destinations, restarts and a clock set back a day. Every status, stage,
  signature and paged worklist matched a model of my own, which took the server's plan as given.
- 111,000 plans of 2 to 6 steps, with up to 14 documents on file, against a search of every plan with one copy of
  each document. None had too many applications for its own window.
- A search for a slow plan among 35,000 of 40 steps. None took 0.1 s or got a 500.
- Data saved by two older builds (2dc3f30 and 14d1f8a), which was all kept. Going back to 14d1f8a is refused once
  it would lose who recorded a document.
- Midnight in Manila, a new password, logging out, an expired session, another file's cursor, and an `ADMIN_NAME`
  that someone already has. With the store full (`STET_MEMORY` of 256M or 1G), a nurse could still log in, read and
  withdraw, even after a restart. With 64M and a full store, logging in got 503.

### Bugs, worst first
**1. If one document will come a day into the booked window, she can be told to renew everything and miss it.**
- Input: the three steps, a contract, a verified police clearance (-100, -95) and a verified visa (-90, -69), which
  lasts through day 20. The plan says to apply for the medical today and leave on days 3 to 20, and the agent books
  those days. The medical is lodged one day late, on day 1. Ask for the plan and the worklist on that day.
- Right answer: `keep` the police clearance and the visa, `wait` for the medical, and leave on days 4 to 20. NOTES.md
  says that a plan is for the booked window, that no plan gets her there sooner (rule 2), and that she makes no
  needless application (rule 8). A window that has begun is judged on the days that are left. Indeed, when she did
  nothing more, all four signed on day 4 and the file was `cleared`, with the same booking.
- What it did: `first_day` is day 27, a week after the booking ends, and all three documents are `renew`. Her worklist
  has `late` for day 27, and `apply` for a police clearance today and a visa on day 6. It's still so on day 3, with
  day 29. On day 4 the plan is all `keep`. Only `?days=17` gave the right plan on day 1, and a worklist can't ask
  for that. README.md's proofs are of a window of the full booked length, but nothing warns that a shorter part of
  the booking is still open.

**2. A document that's recorded after its step's `reusable` was corrected still gets the old value, for good.**
- Input: destination `a` has exam (60, 730), with `reusable` false by mistake, and `b` has it with true. Open a file
  for `a`, and correct `a` to true. Then record and verify an exam (-70, -10), set the file's destination to `a`
  again, as `set_terms` asks, and move it to `b`.
- Right answer: `cleared` and `reuse`, by rule 6. NOTES.md says that a document is reused if its step was reusable when
  it was recorded, and this one's was. It exempts only documents that were already on file at the correction.
  README.md's proofs go by the file's own copy of the steps, but NOTES.md says that of stages, and not of reuse.
- What it did: the stage is `waiting`, and the plan has her take the exam again and leave 60 days later. A file that
  was opened just after the correction reuses the same exam, and the two files show their documents alike.
- It goes the other way too. A visa that was recorded after its step was corrected to false cleared a file, with all
  four signatures, for another destination that still called its visa reusable.

### For the owner to decide
README.md or NOTES.md gives the rule behind each of these. I saw each one, and it could hurt someone.
1. **Nothing warns that a prerequisite is about to run out under an overdue document.** Take the three steps, with days
   20 to 26 booked, a verified police clearance (-47, -42), which lasts through day 2, and a visa lodged on day -25.
   The plan expects the visa "today" on each of days 0 to 2, so it says `keep` for the clearance, as it does on day 0
   with `spare_days=60`. The visa comes on day 4 and is `blocked`, and she can't leave until day 30. This is the very
   case that SPEC.md begins with. Should a plan renew a prerequisite while the step that needs it is overdue?
2. **An expired prerequisite shows `cleared` beside a `blocked` step.** On day 4 of that case, the police stage goes
   from `needs_renewal` back to `cleared`, though it ran out on day 2 and the visa has to be lodged again. An agent who
   trusts the stage lodges a second visa that can't clear. The plan does say `renew`.
3. **An application that's never issued counts as a fresh document for ever.** An agent records a medical's application
   on day -300, and later records the medical (-300, -297) as a second document, in place of the first one's issue. It
   has long expired, but the plan says `wait` and has her leave on time. She gets `chase` and never `apply`, and
   isn't `late` even on her window's last day. Only a verifier can reject the stray entry, and it's on no verifier's list.
4. **The agency can't close a file.** One that was opened by mistake, or whose nurse has gone, was still `late` and due
   today on day 400. Such files gather near the top of every agent's worklist, and only the nurse can withdraw them.
5. **The contract's employer can verify that file's documents,** if the administrator makes them a verifier for a
   while. They can then read its history too, despite rule 9. With their old role back, they signed as the employer,
   and the file was `cleared` on a medical that only they had verified.
