# Notes

## Open questions
- **What is a stage?** Taken here as each of a destination's steps, and then each of the four
  signatures. A step needs its prerequisites on every day from its application to its issue. A
  signature needs the departure's documents on every day of the booked window.
- **May a renewal take over while another document is being processed?** Yes, if no day is left
  between the two. At departure one certificate has to last by itself, since she can't renew abroad.
- **Does a change that isn't to pay, workplace or length need fresh consent too?** Here it does. A new
  employer, destination or departure window also has all four sign again.
- **Is there one agency?** One server holds one agency's files.

## Rules that must always hold
1. No stage of my file clears unless its documents are verified, and valid on every date that it
   needs them.
2. If I follow the plan, no document is out of date when it's needed, and no plan gets me there sooner.
3. The verifier, my employer and the compliance officer sign in that order, and then I approve. We're
   four different people.
4. Nobody changes my pay, workplace or contract length and keeps my consent.
5. I can always read my file and withdraw, and nobody can undo that or do it for me.
6. If my destination changes, I keep the verified documents that it accepts.
7. Only I, the agency's staff and my current employer can see my file.
