# Second Thoughts Mailroom
A Linux daemon that holds outgoing client statements for a cooling-off period, in which they can be
recalled. Ordinary items then pass to a sending command of your choice. A batch whose recipients or
volume look wrong is frozen, with reasons, until a reviewer approves or recalls it.

## Try it
Build it with `stet build`, and run this from the project's folder:

```sh
cp tmp/main /tmp/mailroom && cd "$(mktemp -d)"
mailroom() { /tmp/mailroom --socket mail.sock "$@"; }
printf '#!/bin/sh\ncat > "sent-to-$MAILROOM_ADDRESS"\n' > send && chmod +x send
/tmp/mailroom --socket mail.sock serve --data data --send ./send --hold 5s &
sleep 1

printf '%s\n' client,address ann,ann@example.ch bo,bo@example.ch > addresses.csv
mailroom addresses addresses.csv

mkdir q4 && echo "Ann's statement" > q4/a.pdf && echo "Bo's statement" > q4/b.pdf
printf '%s\n' client,address,document ann,ann@example.ch,a.pdf bo,ann@example.ch,b.pdf > q4/manifest.csv
mailroom submit q4 q4    # q4: 2 frozen (1 unapproved_address)
mailroom review q4       # ... ann@example.ch is approved for ann, and not for bo
mailroom recall q4 2
code=$(mailroom review q4 | awk 'END { print $NF }')
mailroom approve q4 "$code"
sleep 7 && cat sent-to-* && kill $!
```

## Commands
| Command | Who may | What it does |
|-|-|-|
| `serve` | | Runs the daemon. `serve --help` lists its options |
| `submit BATCH FOLDER` | submitters | Submits what FOLDER/manifest.csv lists. It's safe to repeat |
| `status [BATCH]` | both | Lists the unfinished batches, or one batch's items. Watch this for frozen ones |
| `recall BATCH [ITEM…]` | both | Stops those items, or the whole batch. This is also how to reject one |
| `review BATCH [ITEM…]` | reviewers | Shows items with their reasons, and ends with a code |
| `document BATCH ITEM` | reviewers | Prints an item's document |
| `approve BATCH CODE [ITEM…]` | reviewers | Releases the items which that review showed, or some of them |
| `settle BATCH ITEM` | reviewers | Marks an unconfirmed item as followed up |
| `addresses FILE` | reviewers | Replaces the approved addresses |

A manifest may have a fourth column, `public`, which is `yes` for a circular that many clients get.
Items are numbered from 1. A command exits with 1 if it's refused or any part of a recall is too
late, with 2 for bad input or no daemon, and with 3 if it can't tell whether it took effect.

Name each role's users with `--submitter UID` and `--reviewer UID`. A role with none goes to the
daemon's own user. **Run the scripts as a user who is neither a reviewer nor the daemon's,** and keep
the socket in a folder that only the daemon can write.

## What freezes a batch
| Reason | Meaning |
|-|-|
| `unapproved_address` | The address isn't approved for that client, or was withdrawn while the item waited |
| `changed_address` | It's approved, but it's new for a client who has had mail, or it has had another client's |
| `shifted_list` | Two or more rows have the address of the client that's the same number of rows away |
| `shared_document` | The same private document is addressed to another client, in any batch ever |
| `duplicate` | The same document is already going, or has gone, to that client and address |
| `flood` | Over 100 items within a day (`--flood-floor`), and over twice the busiest earlier day |
| `client_flood` | The same for one client, with a floor of 5 |
| `damaged_document` | The stored copy is missing, or has been changed |

The daemon doesn't look inside documents. It can't see that a statement is another client's if its
address is right for the named client and it's submitted only once.

## The sending command
It runs for one item at a time, with the document as its input, and with `MAILROOM_ADDRESS`,
`MAILROOM_CLIENT`, `MAILROOM_FILE_NAME` and `MAILROOM_ITEM` set. Exit with 0 if the item was sent, and
with 75 if it certainly wasn't, to get it again later. After any other ending, a timeout or a crash,
the item is *unconfirmed*: it may have gone, so it's neither tried again nor recallable. SIGTERM
waits for the running command, so send it to the daemon alone (`KillMode=mixed` in systemd).

## The socket
A script can skip the commands. A connection carries one line of JSON each way, as in
`{"request":"recall","batch":"q4"}`. src/protocol.stet defines the requests and replies.

## What's proved, and what's only tested
These are proved of the daemon's records, for every change that it can make to them:
- An item that a recall reports as recalled is recorded so, and never again goes to be sent.
- An item that's recorded as sent or unconfirmed never goes to be sent again. No item is removed, or
  has its document or recipient changed.
- If a private document is addressed to different clients, each copy that could still leave is frozen
  or approved. A new copy freezes those for other clients again.
- A frozen item doesn't go to be sent. An approval only unfreezes items that are recorded as shown to
  that reviewer under that code, and a new finding wipes that record for all of the batch that's left.
- An item gets the full holding period on the daemon's own clock, that period's end never moves
  earlier, and the item doesn't go to be sent before it.

It's also proved that the sending command runs only on the item that the step for marking one as
being sent has just returned, and only once. The proofs assume that the store keeps what it has
saved. That a new finding freezes its whole batch is checked on every change as well.

The rest is only tested: that this mark and a recall are on disk before anything relies on them, that
the clock is read correctly and doesn't gain from a restart or a change of date, that a review prints
what it records, finding every reason but `shared_document`, hashing, the stored documents, roles,
the protocol, and that ordinary items do leave. The tests include simulated crashes, power cuts, disk
faults and races. Roles were tried with only one real user.
