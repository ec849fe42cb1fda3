# Nurse placement file clearance

This is an HTTP service for an agency that places Philippine nurses in jobs abroad. A nurse needs several
documents before she can leave, and one can expire while another is still being processed.

The agency enters each destination's steps, and opens a file for each nurse. The service finds her earliest
departure window, says which documents to delay or renew, and reuses verified ones if the destination
changes. Once her documents are in order, a verifier, the employer and a compliance officer sign in turn.
Then she approves the contract, and her file is `cleared`. A worklist tells each of these people what's due,
across all of their files.

## Running it
    stet build
    ADMIN_NAME=admin ADMIN_PASSWORD='a long password' tmp/main

The server listens on `HOST:PORT`, which is 127.0.0.1:8080 unless you set them. It keeps its data in the
folder that `DATA` names, or else in data/.

The rest of this section takes one file from opening to `cleared`. Paste it into another shell. First
everyone makes an account, and the administrator gives out the roles:

```sh
call() {
  curl -s -X "$2" "127.0.0.1:8080$3" -H "Authorization: Bearer $1" \
    -H 'Content-Type: application/json' -d "$4"; echo
}
field() { sed -E "s/.*\"$1\":\"?([^\",}]*).*/\1/"; }
enter() { curl -s "127.0.0.1:8080/$1" -d "name=$2&password=a+long+password" | field token; }

admin=$(enter login admin); nurse=$(enter join ana); agent=$(enter join agnes)
verifier=$(enter join vera); employer=$(enter join emma); officer=$(enter join cora)
call $admin PUT /roles/agnes '{"role": "agent"}'
call $admin PUT /roles/vera '{"role": "verifier"}'
call $admin PUT /roles/emma '{"role": "employer"}'
call $admin PUT /roles/cora '{"role": "compliance"}'
```

The agent enters a destination, and opens a file for Ana, who asks for her plan:

```sh
call $agent PUT /destinations/uk '{"steps": [
  {"document": "passport", "processing_days": 14, "validity_days": 3650, "margin_days": 180,
   "reusable": true},
  {"document": "police", "processing_days": 5, "validity_days": 45, "needed_at_departure": false,
   "reusable": true},
  {"document": "visa", "requires": ["passport", "police"], "processing_days": 60,
   "validity_days": 90, "reusable": false},
  {"document": "medical", "processing_days": 3, "validity_days": 30, "reusable": true}]}'
file=$(call $agent POST /files '{"nurse": "ana", "destination": "uk"}' | field id)
call $nurse GET /files/$file/plan
call $agent GET /worklist
```

That plan has her leave in 74 days. It renews the police clearance while the visa is being processed, and
delays the medical. The worklist has the one application that's for this week, which is the passport's.

As each document comes, the agent records it and the verifier verifies it. So that you needn't wait, they
all come today in this example, and she leaves today too:

```sh
today=$(TZ=UTC-8 date +%F)  # This is the date in the Philippines.
number=0
for document in passport police visa medical; do
  number=$((number + 1))
  call $agent POST /files/$file/documents "{\"document\": \"$document\", \"applied_on\": \"$today\",
    \"issue\": {\"issued_on\": \"$today\"}}" > /dev/null
  call $verifier POST /files/$file/documents/$number/verify | field review
done
```

The agent sets the contract and books the departure. Then all four sign the revision that they've read:

```sh
call $agent PUT /files/$file/contract '{"employer": "emma", "workplace": "Leeds General Infirmary",
  "pay": {"amount": 2400, "currency": "GBP", "per": "month"}, "months": 36}' > /dev/null
call $agent PUT /files/$file/departure "{\"first_day\": \"$today\", \"last_day\": \"$today\"}" > /dev/null
for signer in $verifier $employer $officer $nurse; do
  revision=$(call $signer GET /files/$file | field revision)
  call $signer POST /files/$file/sign "{\"revision\": $revision}" > /dev/null
done
call $nurse GET /files | field status
```

The last line prints `cleared`.

## Routes
Anyone may make an account, and the administrator gives out the roles `agent`, `verifier`,
`compliance` and `employer`. The first three are staff. A nurse needs no role.

A name with `@` in it can't join, and gets 400 and `bad_name`, since the service sends no mail and can't confirm
an address.

| Route | Who | Body |
|-|-|-|
| `POST /join`, `POST /login` | anyone | `name`, `password`. The reply has a bearer `token` |
| `POST /logout`, `POST /password` | signed in | for the second, `password` and `new_password` |
| `GET /roles`, `PUT` or `DELETE /roles/:name` | administrator | `role` |
| `GET /destinations`, `GET /destinations/:name` | signed in | |
| `PUT /destinations/:name` | agent | `steps` |
| `POST /files` | agent | `nurse` (her account's name), `destination` |
| `GET /files`, `GET /files/:id` | nurse, staff, employer | |
| `GET /files/:id/plan?not_before=DATE&days=N&spare_days=N` | nurse, staff | |
| `GET /files/:id/history` | nurse, staff | |
| `PUT /files/:id/destination` | agent | `destination` |
| `PUT /files/:id/contract` | agent | `employer`, `pay` (`amount`, `currency`, `per`), `workplace`, `months` |
| `PUT /files/:id/departure` | agent | `first_day`, `last_day` |
| `POST /files/:id/documents` | agent | `document`, `applied_on`, and `issue` if it has come |
| `POST /files/:id/documents/:number/issue` | agent | `issued_on`, and `expires_on` if one is printed |
| `POST /files/:id/documents/:number/verify` or `/reject` | verifier | |
| `POST /files/:id/sign` | verifier, employer, compliance, nurse | `revision`, from the file as they read it |
| `POST /files/:id/withdraw` | nurse | |
| `GET /worklist?through=DATE&spare_days=N` | signed in | |
| `GET /healthz` | anyone, with no token | |

A change to a file replies with the file, and is safe to repeat under an `idempotency-key` header. An
error has a code in `error`, and a `message`. Lists take `limit`, and the last page's `next` as `from`.
Dates are written 2027-03-01, and are calendar days in the Philippines. `per` is `hour`, `week`, `month` or
`year`. `GET /healthz` answers 200 while the server is up.

## Files and their stages
**A step** is listed after the steps that it `requires`. Those have to be valid on every day from its
application to its issue. Its document is valid for `validity_days`, counting the day of issue, and never expires
if you leave that out. It's needed at departure unless you say otherwise, and for `margin_days` after that.

Set `reusable` to false for a document such as a visa, which is only good for one destination. A document takes
`reusable` from its destination's steps as they are when it's recorded, even if the file is `rules_changed`. If
its step has been removed, the file's own steps decide.

**A document** can't be verified by whoever recorded it or its issue, who gets 409 and `own_work`.

**A stage** is `waiting` for a verified document, `blocked` by a prerequisite that lapsed (the reply
says which, and when), `needs_renewal` for the departure or for another step, or `cleared`. The departure is
what's left of the booked window, or its last day once it has passed, or today if none is booked.

A step that isn't needed at departure **has run out** if none of its cleared copies is valid today. It
stays `cleared` unless a step that requires it is `waiting`, `blocked` or `needs_renewal`, and has no issued
copy that the destination accepts and that awaits review. Then it's `needs_renewal`, or `blocked` if a verified
copy would be valid today but for a lapse. This changes only what the stage shows.

**A file** is `open` until all four have signed, and is then `cleared`. It's `rules_changed` if its destination's
steps have been edited since an agent set them, `window_passed` after its window, whether or not it was cleared,
and `withdrawn` once its nurse withdraws it.

## Plans
**A plan** has a window from `first_day` to `last_day`, and advice for each document, with the day to apply on:

| `advice` | What it means |
|-|-|
| `keep` | It's verified, and will do. |
| `reuse` | The same, though it was obtained for another destination. |
| `verify` | It's issued, and will do once it's verified. |
| `wait` | It's being processed. |
| `apply` | She should apply as soon as its prerequisites allow. |
| `delay` | She should apply later than that, or it would expire too soon. |
| `renew` | She should apply for another, since an earlier copy doesn't last. |

Without `not_before` or `days`, it's for **what she can use of the booking.** That begins on the earliest booked
day, not before today, from which her documents can be valid through the booking's last day, with their margins.
Nothing is renewed to last any longer. If there's no such day, it's for the first later window that has as many
days as are left of the booking. With no booking, or one that has passed, it's for the first window of at least 7
days.

If one copy of each document, on file or new, can reach the window, the plan has no more new
applications than the best such plan.

**A deadline,** `apply_by`, is on the plan's first new application for each document. It's the last day to
which every new application for that document can be put off, with the plan's `first_day` still met for
the rest of the booking, or the length that was asked for. It's left out if the window can be met with no new
copy. Each document's is worked out by itself, from today's plan, with the other applications free to move.

**Spare days** bring her applications forward, in case a document comes late. A plan or a worklist takes
`spare_days`, from 0 to 60, which is 0 if it's left out and isn't stored. Each new application comes forward by
that many days, but not to before today, or before its prerequisites are issued. Its `issued_on` and
`valid_through` move with it, and `last_day` follows. Documents on file, `first_day` and `apply_by` stay as they
were, and the advice isn't worked out again. This is the plan for the example's file while it's still blank:

| `apply_on`, in days from today | passport | police | visa | police renewal | medical | `last_day` |
|-|-|-|-|-|-|-|
| no spare days | 0 | 9 | 14 | 54 | 71 | 103 |
| `spare_days=7` | 0 | 2 | 14 | 47 | 64 | 96 |
| `spare_days=60` | 0 | 0 | 14 | 25 | 48 | 80 |

A document that comes sooner runs out sooner, so **an application gets fewer spare days if it would otherwise
be out of date when it's needed.** In the last row, the renewal has to last until the visa is issued on day 74,
and the medical until the window ends on day 80. An application that the earlier dates can do without is
nearly always left out.

## Worklists
**A worklist** has the caller's own tasks, such as:

```json
{"file": "…", "nurse": "ana", "destination": "uk", "task": "apply", "document": "visa",
 "apply_on": "2027-03-06", "waits_for": ["police"], "due": "2027-04-09"}
```

| `task` | For | When | Has | `due` |
|-|-|-|-|-|
| `late` | agent, nurse | The booked window has passed, or the plan's first day is after both today and the booked one | `first_day` | today |
| `no_plan` | agent, nurse | The plan is refused | `error` | today |
| `set_terms` | agent | The file is `rules_changed`, or lacks a contract or a window and its plan has no new application | | today |
| `chase` | agent, nurse | The plan says `wait`, but the processing time ended before today | `document`, `number`, `runs_out` | the day that it ended |
| `apply` | agent, nurse | The plan has a new application by `through` | `document`, `apply_on`, `waits_for` | any `apply_by`, if a window is booked |
| `verify` | whoever may verify it | An issued document awaits review | `document`, `number` | the booked first day, if any |
| `sign` | whoever may sign now | The file is ready for its next signature. Read it for its `revision` | | the booked first day, if any |

"The plan" is the file's plan with no query but the worklist's `spare_days`, and `waits_for` lists the
prerequisites with no cleared copy that's valid today. `through` is seven days from today if it's left out, and
a past day counts as today. A file has no tasks once it's withdrawn, or its window has passed with all four
signatures.

A plan expects an overdue document today, so **`runs_out` warns of what will expire if it comes later.** It lists
the document's direct prerequisites, in the order of the steps, and leaves out any that's covered for ever:

```json
"runs_out": [{"document": "police", "valid_through": "2027-03-06", "renew_by": "2027-03-02"}]
```

`valid_through` is the last day to which copies on file cover the prerequisite without a gap, from the chased
document's application. That counts every copy that a plan could count on, even one that's being processed.
`renew_by` is the day after that, less the prerequisite's processing time, and may be in the past.

Tasks are sorted by `due`, and those without one come last. Ties go by the nurse's name, the file's id, the
table's order, and then the plan's order or the document's number.

## Limits
**Sizes and speed**
- A destination has at most 40 steps, and a file has at most 200 documents, counting rejected ones. A plan whose
  applications wouldn't fit in the file is refused with `too_many_renewals`.
- Each page of an agent's worklist plans every open file. That takes about 0.4 s for 1,000 files on a 13-step
  route, or 0.5 s with spare days.

**Accounts and roles**
- There's no password reset, so a nurse who forgets hers is locked out, and can't read or withdraw her file.
- Anyone may take any free name, so an agent has to confirm a nurse's with her before opening a file.
- Someone who joined under an email address, when that was still allowed, has to join again under another name
  to be given a file or a role. The old account still logs in, and keeps what it has.
- Rights go by the role that someone has now. A contract's employer who is made a verifier can read and verify
  that file's documents.
- An application or an issue that an older build recorded names nobody, so its recorder may verify it.

**Files**
- Only the nurse can close a file, by withdrawing it. One that was opened by mistake, or whose nurse has gone,
  stays on the agents' worklists.
- Even reordering a destination's steps costs its files their signatures. Any edit makes them `rules_changed`,
  and setting their destination again starts the signing afresh.
- A stage doesn't look ahead as the plan does. A police clearance that's valid today is `cleared` even if it will
  expire before the visa is issued, so read the plan before lodging a step.

**Plans**
- Where a renewal can't be avoided, a plan may not have the fewest possible applications, and may gain one as days
  pass. From the last step back, each document is held to one copy unless that would miss the window, and the rest
  are renewed as they run out.
- An application that's never issued counts as coming today, until a verifier rejects it. The worklist chases it,
  and doesn't ask for another.
- `runs_out` warns only once a document is overdue, which may be too late.
- A delay or a renewal may be planned for the last day that's in time, so enter cautious processing times, or ask
  for spare days.
- Waiting until `apply_by` leaves no day to spare, and may cost a renewal. Other applications may have to move, one
  that's being processed may have to begin again, and the renewals may not fit in the file. So apply on `apply_on`
  if you can.

**Spare days**
- A document that spare days hold back may have no day to spare at its other end, and the reply doesn't say so. If
  it comes a day early, as it may with cautious processing times, she needs another.
- With spare days, a plan may rarely have the same application twice on one day, or say `renew` for a document
  that she never had.
- In a plan with several copies of a document, one may be held back further than it had to be.
- A nurse who asks again as she goes may make more applications in all than she would without spare days.

## What's proved, and what isn't
The proofs are about calls that return, so they don't rule out a panic. They take the store's word for
how rows are kept, and the sign-in library's for who is calling. A "person" below is an account, and
nothing stops someone from having several. An "employer" is one who has that role now. While they have one of the
staff's roles instead, they see what the staff do.

**Proved of every change that any route saves.** The server checks these at each write too. Rows that
were saved before a rule was added aren't checked again.
- Only the administrator changes a role. Only an agent enters a destination or opens a file, a new file
  is blank, and no destination or file is removed.
- Only an agent sets a file's terms, or records a document or its issue. Only a verifier reviews one.
  Neither does so on her own file.
- A new document, and a new issue, name whoever recorded them, for good. Nobody verifies a document if it
  or its issue names her.
- A new document takes `reusable` from its destination's current steps, or from the file's own if its step has
  been removed, and keeps it for good.
- No document is removed, an issued one's dates never change, and a rejected one stays rejected.
- Each signature is given by the signer in person. The verifier, the employer and the compliance officer
  hold those roles when they sign.
- Any change to the contract, the destination or the window removes every signature, and starts a new
  revision.
- A file stays with its nurse, only she withdraws it, and it never changes after that.
- Each change to a file adds to its history, which is never rewritten.

**Proved of a file,** under the steps that its destination had when an agent last set it:
- A document clears if, and only if, it's verified, the destination accepts it, and cleared
  prerequisites were valid on every day from its application to its issue. It counts until its printed
  date or the end of the destination's period, whichever is first.
- The stage of a step that isn't needed at departure is `cleared` if, and only if, a copy has cleared, and
  the step hasn't run out while another calls for it, as above.
- A stage is `waiting` only if she has no verified copy that the destination accepts. It's `needs_renewal`
  only if no such copy would do for the departure, or for today if the step has run out.
- A `blocked` stage names a prerequisite that really lapsed. If a copy would do but for a lapse, the lapse
  that's shown is of such a copy.
- Changing the destination removes no document. Another destination accepts a verified one if, and only if,
  it was reusable when it was recorded, and that destination calls it reusable. It still has to clear there,
  under that destination's prerequisites and validity period.
- No signature stands unless each of the departure's documents has cleared, and is valid on every day
  that's left of the window, and for its margin. That takes it that the clock is never set back to before
  a recorded issue. A rejection removes the signatures only if that would no longer be so.
- The stage of a document that's needed at a booked departure is `cleared` if, and only if, one cleared
  copy covers those days and the margin. After the window, its last day counts as the one that's left,
  here and for a rejection.
- The signatures are those of four different people, in order. The second is the contract's employer,
  and the last is the nurse. A file is `cleared` only with all four.
- A signature is accepted and stored if, and only if, it's that person's turn, it names the current
  revision, and the file is ready: not withdrawn, with a contract, valid documents, the destination's
  current steps, and a window that hasn't passed. A reply shows the stored contract with its revision.
- Once she's signed in, its nurse is never refused her file or her withdrawal, and the withdrawal is stored.
  Here and for a signature, the proof stops at the change that's handed to the store, which fails if the
  disk does.

**Proved of who sees a file,** for the routes that read one file, its plan or its history:
- Only the nurse, the staff and the contract's employer get the file. Anyone else gets the same answer as
  if it didn't exist.
- The employer doesn't get its documents, plan or history. They learn no more of its documents than the
  stages show, which includes each stage's last valid day and any lapse, and whether a rejection removed
  the signatures.
- Once she withdraws, her employer is shown no stages, and gets the same reply whatever her documents are.
  Every other reader gets a stage for each step.

**Proved of a plan.** These take it that each step needs just its processing time, that an overdue document
comes today, and that every document that isn't rejected will be verified. The window here begins on
`first_day`. It ends with the booking if the plan is for what's left of that, and otherwise has as many days
as are left of it, or were asked for. It may end before `last_day`.
- Without `not_before` or `days`, if any documents that she has or could apply for would let her leave from a
  booked day through the booking's end, the reply's `first_day` is the first such day from today on, unless the
  plan is refused. If there's no such day, `first_day` is after the booking.
- No documents that she has or could apply for would open the window sooner. The search begins on `not_before`,
  or else on the booked first day, and never before today.
- If the reply is `no_window`, no documents would open one of the full length at all, though they might open the
  end of a long booking. Nothing is proved of `too_many_renewals`.
- Her file has room for the plan's applications.
- If every new application for a document waits past its `apply_by`, no documents that she has or could apply
  for would meet the window.
- Spare days keep the window, though `last_day` may come sooner. With 0 spare days, the plan is untouched.
- With spare days, a plan has no application that's later, and no more for any document, than the same request
  gets without them. That compares two plans on one day.

**Proved of the tasks that one file gives someone:**
- They have `sign` if, and only if, their signature on its current revision would be accepted.
- A file gives no task once it's withdrawn, or its window has passed with all four signatures.
- Until then, they have `verify` for a document if, and only if, it awaits review and they may verify it.
- Only an agent or the nurse gets any other task, and the nurse never gets `set_terms`.
- Someone with no part in the file gets the same as if it didn't exist. An employer's tasks don't depend on
  its documents, unless the clock is set back to before a recorded issue.

**Checked at run time:** each plan, with or without spare days, uses only documents on file and
applications from today on, and has each document valid on every day that it's needed. A plan that failed
this check would give an error, and wouldn't be shown.

**Only tested:**
- That a plan is found which passes that check, and that its advice and its dates in the reply are right.
  Plans are compared with a day-by-day model.
- That a plan has no more applications than one copy of each document would take, within the limit
  above. Plans for small routes are compared with a search of every such plan. Routes of up to 40 steps
  are built around such a plan, which the planner has to match or beat.
- That none of a plan's applications can be skipped, with no spare days, and that `too_many_renewals` isn't
  said too soon.
- That spare days move each application as far as is said above, and leave `apply_by`, the documents on file and
  the other kinds of task as they were. The dates are compared with the day-by-day model. Each application has the
  advice of one in the plan without spare days, though rarely that's a `renew` whose earlier copy was left out.
- That a nurse who asks for spare days each day, and follows the plan, keeps her window. If her first plan has
  one copy of each document, she makes no more applications than it had.
- That the window can still be met by applying on `apply_by`, that it's left out only where it should be, and
  that the reply shows the day that was worked out. Deadlines are compared with the day-by-day model.
- When `late`, `no_plan`, `set_terms`, `chase` and `apply` are listed, and each task's fields. `runs_out` is
  compared with the day-by-day model.
- That a worklist has the tasks of all of the caller's files, in order, that paging gives each once, and that
  a page for 1,000 files takes under two seconds.
- That a reply shows the file's status, stages and window as they were worked out, that with none booked its
  stages are for leaving today, and that whether a step has run out goes by today's date.
- That the window behind a reply's plan ends with the booking, or is as long as what's left of one that she'd
  miss. Plans for generated bookings are compared with the day-by-day model.
- That each handler passes on the real caller, today's date and what was sent. Each of a file's routes,
  signing included, is tried as every kind of caller.
- That the list of files, a worklist as a whole, a write's refusal and a repeated request give nothing
  away, even after a withdrawal.
- That the nurse and the staff do get the plan and the history, and that its entries say what happened.
- That anyone who joins can be given a file and a role, which is tried with generated names.
- That data survives crashes and races.
