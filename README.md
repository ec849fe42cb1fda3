# Nurse placement file clearance

An HTTP service that clears nurses' overseas placement files in stages. An agency enters each
destination's steps. The service finds the earliest departure window, says which documents to delay
or renew, and reuses verified ones if the destination changes. A verifier, the employer and a
compliance officer sign in turn, and then the nurse approves the contract.

## Running it
    stet build
    ADMIN_NAME=admin ADMIN_PASSWORD='a long password' tmp/main

It listens on `HOST:PORT` (127.0.0.1:8080), and keeps its data in the folder `DATA` (data). In another
shell, this takes a nurse from signing up to her first plan:

```sh
call() { curl -s -X "$2" "127.0.0.1:8080$3" -H "Authorization: Bearer $1" ${4:+--json "$4"}; echo; }
field() { sed -E "s/.*\"$1\":\"([^\"]*)\".*/\1/"; }
enter() { curl -s "127.0.0.1:8080/$1" -d "name=$2&password=a+long+password" | field token; }

admin=$(enter login admin); agent=$(enter join agnes); nurse=$(enter join ana)
call $admin PUT /roles/agnes '{"role": "agent"}'
call $agent PUT /destinations/uk '{"steps": [
  {"document": "passport", "processing_days": 14, "validity_days": 3650, "margin_days": 180,
   "reusable": true},
  {"document": "police", "processing_days": 5, "validity_days": 45, "needed_at_departure": false,
   "reusable": true},
  {"document": "visa", "requires": ["passport", "police"], "processing_days": 60,
   "validity_days": 90, "reusable": false},
  {"document": "medical", "processing_days": 3, "validity_days": 30, "reusable": true}]}'
file=$(call $agent POST /files '{"nurse": "ana", "destination": "uk"}' | field id)
call $nurse GET /files/$file/plan
```

That plan renews the police clearance while the visa is being processed, and delays the medical.

## Routes
Anyone may make an account, and the administrator gives out the roles `agent`, `verifier`,
`compliance` and `employer`. The first three are staff. A nurse needs no role.

| Route | Who | Body |
|-|-|-|
| `POST /join`, `POST /login` | anyone | `name`, `password`. The reply has a bearer `token` |
| `POST /logout`, `POST /password` | signed in | for the second, `password` and `new_password` |
| `GET /roles`, `PUT` or `DELETE /roles/:name` | administrator | `role` |
| `GET /destinations`, `GET /destinations/:name` | signed in | |
| `PUT /destinations/:name` | agent | `steps` |
| `POST /files` | agent | `nurse` (her account's name), `destination` |
| `GET /files`, `GET /files/:id` | nurse, staff, employer | |
| `GET /files/:id/plan?not_before=DATE&days=N` | nurse, staff | |
| `GET /files/:id/history` | nurse, staff | |
| `PUT /files/:id/destination` | agent | `destination` |
| `PUT /files/:id/contract` | agent | `employer`, `pay` (`amount`, `currency`, `per`), `workplace`, `months` |
| `PUT /files/:id/departure` | agent | `first_day`, `last_day` |
| `POST /files/:id/documents` | agent | `document`, `applied_on`, and `issue` if it has come |
| `POST /files/:id/documents/:number/issue` | agent | `issued_on`, and `expires_on` if one is printed |
| `POST /files/:id/documents/:number/verify` or `/reject` | verifier | |
| `POST /files/:id/sign` | verifier, employer, compliance, nurse | `revision`, from the file as they read it |
| `POST /files/:id/withdraw` | nurse | |

A change to a file replies with the file, and is safe to repeat under an `idempotency-key` header. An
error has a code in `error`, and a `message`. Lists take `limit`, and the last page's `next` as `from`.
Dates are written 2027-03-01, and `per` is `hour`, `week`, `month` or `year`.

**A step** is listed after the steps that it `requires`. Without `validity_days`, its document never
expires. It's needed at departure unless you say otherwise, and for `margin_days` after that. Set
`reusable` to false for a document such as a visa, which is only good for one destination.

**A stage** is `waiting` for a verified document, `blocked` by a prerequisite that lapsed (the reply
says which, and when), `needs_renewal` for the departure, or `cleared`. **A file** is `open`, `cleared`,
`rules_changed`, `window_passed` or `withdrawn`.

**A plan** has a window from `first_day` to `last_day`, and advice for each document: `keep`, `reuse`,
`verify`, `wait`, `apply`, `delay` or `renew`, with the day to apply on.

If one copy of each document, on file or new, can reach the window, the plan has no more new
applications than the best such plan. **The limit:** where a renewal can't be avoided, it may not have the
fewest possible. The rule is that, from the last step back, each document is held to one copy unless that
would miss the window, and the rest are renewed as they run out.

## What's proved, and what isn't
These are proved:
- A document clears its stage only if it's verified, and cleared prerequisites were valid on every day
  from its application to its issue. It never counts past its printed date or the destination's period.
- No signature stands unless each of the departure's documents has cleared, and lasts for the whole
  window and its margin.
- The signatures are those of four different people, in order. The second is the contract's employer,
  and the last is the nurse.
- Any change to the contract, the destination or the window removes every signature. A signature is
  only accepted for the current revision, and a file is `cleared` only with the nurse's.
- The access check always lets a nurse read her file and withdraw, and lets nobody else withdraw it. It
  admits only her, the staff and the contract's employer. A withdrawn file never changes.
- Changing the destination removes no document, and one counts elsewhere only if both destinations
  call it reusable.

These are checked at run time:
- Each plan goes through the same tests as real documents, before it's sent.
- No change is saved if it signs for someone else, removes a file, or skips or rewrites its history.

These are only tested:
- That the plan's window is the earliest, and that every document which should clear or be reused does.
  Both are compared with a day-by-day model.
- That a plan has no more applications than one copy of each document would take, within the limit
  above. Plans for small routes are compared with a search of every such plan.
- That each route asks for the right permission and replies with the right fields, that the verifier and
  the officer have those roles, and that data survives crashes and races.
