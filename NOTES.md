# Notes

## Rules that must always hold
1. No stage of my file clears, and no signature stands, unless its documents are verified and valid on
   every date that it needs them. A signature needs each of the departure's documents on every day on
   which I can still leave, and for its margin.
2. If I follow the plan, no document is out of date when it's needed, and no plan gets me there sooner. So
   if I can still be cleared to leave on a booked day, my plan is for the first such day, unless it's refused.
3. When one copy of each document would get me there, I make no more applications than that takes.
   README.md gives the limit of this, which the owner has accepted.
4. If I apply on `apply_by`, my plan's window can still be met. If I wait longer, it can't.
5. Asking for spare days never has me apply for anything later, or more often, than the same request without
   them. This is for each request, and doesn't reach from one day's plan to the next.
6. The verifier, my employer and the compliance officer sign in that order, and then I approve. We're
   four different people.
7. Nobody changes my pay, workplace or contract length and keeps my consent.
8. I can always read my file and withdraw, and nobody can undo that or do it for me.
9. No document is removed from my file, an issued one's dates never change, and a rejected one stays
   rejected. If my destination changes, I keep the verified documents that it accepts.
10. Only an agent prepares my file, and only a verifier reviews its documents. Nobody verifies a document
    that she recorded, or whose issue she recorded.
11. Only I, the agency's staff and my current employer can see my file. My employer never gets its
    documents, plan or history, and learns nothing more of my documents once I withdraw. README.md gives
    the limit of this, for an employer who is made one of the staff.
12. My worklist has every verification and signature that's waiting for me, and none that I'd be refused.
    It tells me no more than I could read in the files, plans and histories.
13. Anyone who joins can be given a file or a role.

## Other rules
These are the rules that neither SPEC.md nor README.md gives.

### Accounts
- One server holds one agency's files.
- Nothing erases an account, and a withdrawn file is kept for good, so that its nurse can read it.
- The administrator sees no file, but may give herself a role that does.
- On her own file a nurse is only its nurse, whatever role she has. An agent may open a file for herself,
  but another agent has to prepare it.
- An employer sees a file's terms and signatures from the day that its contract names them. They still do once
  its nurse withdraws, and the file stays in their list.
- Someone whose role changes, or an employer who loses a contract or whose nurse withdraws, gets
  `already_done` in place of the first reply if they repeat an earlier request, even one about another file.

### Documents
- A file holds a document's dates, and no scan of it. To correct them, reject it and record it again.
- An old document needs its prerequisites too, so record the copies that were valid at the time.
- A renewal may take over while another document is being processed, if no day is left between the two.
- A nurse may have several files, and no document is reused from one in another.
- Whoever recorded a document or its issue gets `own_work` even if it's already verified, unless another refusal
  applies. She may still reject it, verify other documents and sign.

### Stages and signatures
- The stages of SPEC.md are each of a destination's steps, and then each of the four signatures.
- A stage is `blocked`, and not `needs_renewal`, if a verified copy would do but for a lapse. The lapse is
  that of the latest such copy, or else of the latest copy.
- Whether a step has run out is judged on today's date even after the window, since that's when an agent would
  lodge the next step.
- The passing of days changes no booked date, revision or signature.
- A signature stands if its signer later loses their role.
- Moving a file to another destination drops its contract and its window.
- Once a destination's steps are edited, its files' plans follow the new steps at once. Their stages keep to the
  old ones, and a step that's added can't be recorded, until an agent sets their destination again.

### Plans
- If a document can't last for the days that were asked for, or all that are left of the booking, the reply is
  `no_window`, and names it.
- If the first booked day that she can use takes more applications than the file has room for, the plan is
  refused, even if a later day would take fewer.
- A withdrawn file still gives a plan.
- A step waits for a delayed or renewed prerequisite to save a copy only if the plan then has fewer
  applications. Its advice is `apply`, for the day that the prerequisite is issued, unless it has to
  be delayed or renewed itself.
- A plan may give up an application that's being processed, and say `renew`, if keeping its
  prerequisites valid would take more applications than beginning again.
- Of several usable copies on file, a plan uses a verified one, and then the one that lasts longest,
  unless another saves an application.

### Spare days
- When an application gets fewer spare days, so does any that has to last for it or wait for it.
- If a step would fall between two copies of a prerequisite, the earlier copy is held back to cover it if it can
  be. Otherwise the step waits for the later one.
- If it saves an application, a plan with spare days also counts on copies on file that it otherwise wouldn't,
  and a worklist chases those like any other.
- An empty `spare_days` gets 400, and isn't taken as left out.

### Worklists
- A window that has passed is still the file's window. So the file doesn't lack one, its `apply` tasks are due on
  the `apply_by` of its new plan, and its `verify` tasks on the old first day.
- A file whose window has passed isn't `rules_changed`, so it gets no `set_terms` for edited steps until
  another window is booked. If its plan is refused, it has `no_plan` and not `late`.
- `runs_out` doesn't count a copy whose own prerequisite has lapsed for good. It leaves out a prerequisite whose
  `renew_by` would be after 9999-12-31.
- A document that awaits review is a `verify` task even if the plan has no use for it.
- A worklist sorts nurses' names without regard to case.
- A worklist's next page begins after the last task that was sent, even if that task has since been done.
  As in other lists, a `from` that can't be read gives the first page.
