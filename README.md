# Second Thoughts Mailroom
The mailroom is a Linux daemon that keeps a script from sending the right statement to the wrong
client. Scripts submit *batches* of *items*, each of which is one document for one client. The daemon
holds every item for a while, so that it can be recalled, and then passes it to a sending command of
your choice. If a batch's recipients, account numbers or volume look wrong, the daemon *freezes* it
and says why. Nothing in it leaves until a reviewer approves it.

**The holding period is 30 minutes** unless `--hold` sets another. **A batch has at most 20,000
items,** and a document has from 1 byte to 64 MiB.

## Try it
Run this from the project's folder. It submits two statements, one of which shows the wrong account.

```sh
stet build
program=$PWD/tmp/main
cd "$(mktemp -d)"
mailroom() { "$program" --socket mail.sock "$@"; }

# Start the daemon, with a sending command that only writes each document to a file.
printf '#!/bin/sh\ncat > "sent-to-$MAILROOM_ADDRESS"\n' > send && chmod +x send
"$program" --socket mail.sock serve --data data --send ./send --hold 5s 2> daemon.log &
sleep 1

# Tell it each client's address and account.
printf '%s\n' client,address ann,ann@example.ch bo,bo@example.ch > addresses.csv
mailroom addresses addresses.csv  # 2 addresses approved
printf '%s\n' client,account ann,1001-01 bo,2002-01 > accounts.csv
mailroom accounts accounts.csv    # 2 accounts listed

# Submit a folder of documents, whose manifest says who gets which.
mkdir q4 && echo "Account 1001-01" > q4/a.pdf && echo "Account 1001-01, page 2" > q4/b.pdf
printf '%s\n' client,address,document ann,ann@example.ch,a.pdf bo,bo@example.ch,b.pdf > q4/manifest.csv
mailroom submit q4 q4             # q4: 2 checking
sleep 1 && mailroom status        # q4: 2 frozen (1 foreign_account)

# See why, recall the bad item, and approve the other with the code that ends a review.
mailroom review q4                # ... the text shows 1 account that isn't bo's: 1001-01 (ann)
mailroom recall q4 2              # q4/2 recalled
code=$(mailroom review q4 | awk 'END { print $NF }')
mailroom approve q4 "$code"       # 1 item approved
sleep 7 && ls sent-to-*           # sent-to-ann@example.ch
kill $!
```

## Commands
| Command | Who may | What it does |
|-|-|-|
| `serve` | | Runs the daemon. `serve --help` lists its options |
| `submit BATCH FOLDER` | submitters | Submits what FOLDER/manifest.csv lists. It's safe to repeat |
| `status [BATCH]` | both | Lists the unfinished batches, or one batch's items. Watch this for frozen ones |
| `recall BATCH [ITEM…]` | both | Stops those items, or the whole batch. This is also how to reject one |
| `postpone BATCH DURATION [ITEM…]` | both | Holds those items, or the whole batch, for at least DURATION from now |
| `review BATCH [ITEM…]` | reviewers | Shows items with their reasons, and ends with a code |
| `document BATCH ITEM` | reviewers | Prints an item's document |
| `approve BATCH CODE [ITEM…]` | reviewers | Releases the items which that review showed, or some of them |
| `settle BATCH ITEM` | reviewers | Marks an item that may or may not have been sent as followed up |
| `addresses FILE` | reviewers | Replaces the approved addresses |
| `accounts FILE` | reviewers | Replaces the list of accounts |

Items are numbered from 1. A document is private unless the manifest has a fourth column, `public`,
that says `yes`, as it should for a circular. A command exits with 1 if it's refused or is too late
for any item, with 2 for bad input or no daemon, and with 3 if it can't tell whether it took effect.

Name each role's users with `--submitter UID` and `--reviewer UID`. A role with none goes to the
daemon's own user. **Run the scripts as a user who is neither a reviewer nor the daemon's,** and keep
the socket in a folder that only the daemon can write, and that only users with a role can enter.
Even so, `status BATCH` shows a submitter the other clients' accounts that a reason names.

## What's proved, and what's only tested
The proofs are about what the daemon must never do. These hold for every change that it can make to
its records. An item is *pending* if it's waiting, or if the sending command has it and may put it off.
- An item that was recalled, was sent or may have been sent is never sent afterward. No item is
  removed, or has its document or recipient changed.
- No item is sent before its holding period is over, and the end of that never moves earlier.
- A frozen item isn't sent, and only a reviewer who was shown it can unfreeze it. But an item that the
  sending command already has can't be stopped.
- If a private document is addressed to different clients, each pending copy is frozen or approved.
  So is each pending item whose address isn't approved.
- Nothing in a batch is sent while a pending item of it is waiting to have its accounts checked.

It's only tested that the daemon accepts a valid request, leaves an ordinary batch unfrozen, and
checks and sends every item in the end. So are noticing a flood or a shifted list, the commands and
what they print, the protocol, signals, and keeping room for recalls while the daemon is busy or is
reading a document. The tests compare generated histories with a plain model, and simulate crashes,
power cuts, disk faults and races. The last section says where each proof stops.

# The fine points

## What freezes a batch
| Reason | Meaning |
|-|-|
| `unapproved_address` | The address isn't approved for that client, or was withdrawn while the item waited |
| `changed_address` | It's approved, but it's new for a client who has had mail, or it has had another client's |
| `shifted_list` | Two or more rows have the address of the client that's the same number of rows away |
| `shared_document` | The same private document is addressed to another client, in any batch ever |
| `duplicate` | The same document is already going, or has gone, to that client and address. Or one with the same file name is, and was submitted within 24 hours |
| `flood` | There are over 100 items within a day (`--flood-floor`), and over twice as many as on the busiest earlier day |
| `client_flood` | The same is true of one client, with a floor of 5 |
| `damaged_document` | The stored copy is missing, or has been changed |
| `unchecked_document` | The stored copy is damaged or unreadable, the reading command failed, or the text is empty or blank. That goes for public items too |
| `foreign_account` | The text shows a listed account that isn't listed for this client, even if the item is public |
| `missing_account` | The item isn't public, and its text shows no listed account |

A flood also freezes the earlier batches whose pending items were counted in it. A duplicate only
freezes the new batch. `shifted_list` can be missed if an address is shared, or a client has several
rows, but the batch still freezes.

### What still gets through
These leave without a review, or without another one:
- Anything in a document, such as two swapped statements, until there's a list of accounts.
- A statement that's marked public, as far as the check for shared documents goes.
- A mailing that's run again with other bytes, if it has other file names or comes more than 24 hours
  later. File names are compared exactly, capitals included.
- Someone else's account that the check can't see, if the item is public or also shows one of its own
  client's accounts. The account may be unlisted, spelled differently (with other spaces, dashes or
  capitals, masked digits or a line break), shown only in a picture, or left out by the reading command.
- A public scan whose text has anything at all in it, such as a page number. Without a reading
  command, that's any public scan.
- A statement for the wrong holder of a shared account, if it shows no other account.
- A mistake in the list of accounts. A list that's cut short in its last row can be accepted.
- Anything that a reviewer approves. An item that was approved for an unlisted address still leaves
  after a new list gives that address to another client.
- An item that the sending command already has when a list arrives.

## Checking accounts
An account is 6 to 64 ASCII letters, digits, spaces, dots, dashes or slashes, with a letter or digit
at each end. A client may have several, and clients may share one. A list with no rows, or with a row
that breaks these rules, is refused. A text *shows* an account if it has exactly those characters,
with no ASCII letter or digit on either side.

Once there's a list, a batch is `checking` instead of `cooling` until all that's left of it has been
checked, and its holding period runs meanwhile. Every new list has each pending item checked again,
so loading lists faster than a batch is checked keeps it checking. Reviews and approvals stand unless
that finds a new reason or a further foreign account. A list unfreezes nothing.

By default a document's bytes are its text, which won't do for most PDFs. `serve --read PROGRAM` names
a *reading command*, which gets a document as its input and prints its text, as `pdftotext - -` does.
It has to exit with 0 within `--read-timeout` (60 seconds by default), print at most 64 MiB and leave
no process running. It's as restricted as the sending command. It reads one document of each batch in
turn, so a batch on which it hangs costs the others a timeout for each of their documents, until that
batch is recalled.

## The sending command
It runs for one item at a time, with the document as its input, and with `MAILROOM_ADDRESS`,
`MAILROOM_CLIENT`, `MAILROOM_FILE_NAME` and `MAILROOM_ITEM` set. It should exit with 0 if the item was
sent, and with 75 if it certainly wasn't, which *puts it off* until later. After any other ending, a
timeout or a crash, the item is *unconfirmed*: it may have gone, so it's neither tried again nor
recallable. If the daemon can't save how a run ended, it keeps trying, and sends nothing else
meanwhile. A shutdown doesn't wait for that, and leaves the item unconfirmed.

SIGTERM waits for the running command, so send it to the daemon alone (`KillMode=mixed` in systemd).
The command can't gain privileges, so sudo and a `sendmail` that relies on a set-id program won't
work. Use one that speaks SMTP.

## Postponing and downtime
A postponement is a whole number of seconds from `1s` to `720h`. **It never brings an item forward,**
so only a recall ends a mistaken `720h`. An item that has longer left keeps that time, and is still
printed as postponed. It's too late for an item that has reached the sending command, unless the
command then puts it off.

Holding periods and postponements stand still while the daemon is stopped or suspended, and from a
failed save until it can save again. Up to 2 seconds of such a spell may go unnoticed, and it may add
10 seconds more to a wait. A restart just after an item was put off for an unreadable document can
add much more: one kill took that wait from 60 to 101 seconds. Waits still run on at these times:
- Until a save has failed. While any item has time left, the daemon tries one every 10 seconds.
- While the disk is only slow, or has room to save the clock but not a large recall.
- While the socket's permissions keep you out, or other callers do.

If the socket's file is deleted or replaced, the daemon logs that within a second, and listens there
again. If it can't, it exits with 1 once any running sending command has ended.

## The data folder
The records are in store/, and the documents in spool/. Stop the daemon to copy them, and back them
up and restore them together. If there are documents but no records, the daemon exits with 1 and
changes nothing. Put store/ back, or move spool/ away to start afresh.

**If you restore older records, the next start deletes the documents of every newer batch.** So copy
spool/ first, and submit those batches again. Older records also don't know of later recalls,
postponements and sends. An item that they list as waiting is sent when its time is up, or is frozen
if its document is gone. So start with a sending command that exits with 75, and recall those first.

## The socket
A script can skip the commands. A connection carries one line of JSON each way, as src/protocol.stet
defines. For example, `{"request":"postpone","batch":"q4","seconds":7200,"items":[2]}` gets
`{"reply":"postponed","batch":"q4","postponed":[2],"too_late":[]}`. **`"items":[]` means the whole
batch,** as leaving it out does. A submission's documents follow its line, each name's only once, as a
line with the size and then the contents. **A size counts bytes,** and any that are left after the last
document are ignored, so a size that's too small cuts that document short.

## When the daemon is busy
However many uploads stall, `recall` and `status` are answered within 10 seconds. To keep room for
them, the daemon takes at most 256 uploads at once, or half of its connections if that's fewer. With
1,024 open files allowed, that's 224. A further submission is told "the daemon is busy, so try again",
and stores nothing. A long reply that's still being read counts as an upload. Past the limit, a caller
that stops reading for 2 seconds is cut off. Once all the connections are taken, so is one that stalls
in its request.

While a crowd of new callers is being turned away, any request may be told "busy". `recall`,
`postpone` and `status` then try again for 8 seconds. A script that uses the socket should do the
same, and should read the reply even if its write fails.

Callers can still keep a recall out, while holding periods run on:
- They can open hundreds of connections a second without a pause, or hold them all with requests that
  keep arriving or replies that they read slowly.
- They can go on writing after they've been refused, for up to 8 seconds on each connection. That
  needs no role, only access to the socket's folder.
- They can give the daemon long work, since a recall waits for the changes ahead of it. The largest
  batches and lists of addresses take seconds each. A flood takes about 5 seconds for each 100,000
  items that it freezes. A list of 50,000 accounts takes a second with 40,000 items waiting, and one
  of 1.9 million takes 15. One-item batches that share a private document get ever slower, and 2,500
  of them took a minute.

Requests can also use up the daemon's memory or disk. A mail merge whose documents each show
everyone's accounts, in differing orders, took 1.1 GB for 4,000 items.

## Where each proof stops
It's also proved of every change that withdrawing an address freezes the pending items for it, even
approved ones. A new list of accounts makes every pending item unchecked, and once there's a list,
each new item starts unchecked. An item that the sending command has only waits again, or counts as
recalled, if that run exited with 75 or never started.

A new reason freezes every pending item of its batch, and voids their reviews and approvals. That's
proved of the step that records reasons. For the daemon as a whole, it's checked on every change, and
a change that breaks it is refused. The rules about stages, holding periods and approvals are checked
that way too, as well as being proved.

| Job | What's proved | What's only tested |
|-|-|-|
| Keeping time | The holding clock never reads the date, carries on after a restart from the time that was saved, and saves no time from after a shutdown began. It counts at most 2 seconds of a suspension, or of the time from a failed save until the clock is saved again. It isn't proved that you could recall during all the time that it does count | That it otherwise keeps running and is saved regularly, how much downtime adds to a wait, and noticing a lost socket |
| Submitting | Each row of a new batch is stored with its recipient, and is private unless it's marked public. It gets a full holding period, from when it's accepted | That each row gets its own document, lower-casing domains, and that `--hold` sets the period |
| Screening | A new item freezes its whole batch if its address is unapproved or changed, or if it's a duplicate by its bytes. A new copy of a private document freezes the other clients' copies again. If a new item is flagged as part of a flood, so is each earlier pending item that counts toward it | Deciding that there's a flood, and that later submissions leave its reviews alone. Duplicates by file name, shifted lists, and which reason is given |
| Reading | The text is the intact stored document, or all that the reading command printed for it before exiting with 0. A document that gave no text, or an empty or blank one, never passes its check. The search finds every account that it's given and that the text shows | That the search gets the whole list and the right text, knows which characters are letters or digits, and finds nothing extra, and that its answer is passed on. Limiting and stopping the reading command, and reading a shared document only once |
| Checking | An item only counts as checked after its own check against the current list. If the search found someone else's account, or none in a private item, the item then has that reason. Neither a list nor a check unfreezes anything | That an item which already has `foreign_account` needs a new review if, and only if, a further such account is found. A reason's words, and taking turns |
| Recalling | An item that the reply calls recalled has been saved as recalled. So has every waiting item that the request names | That no other item is recalled, and that a late recall stops the item after an exit of 75 |
| Postponing | An item that the reply calls postponed has been saved as waiting, for at least the time asked for. Every pending item that the request names is held that long, and none is moved further, unless the daemon is suspended while the request waits its turn. No other item changes, and neither does any item's stage, reasons, reviews, approval or need for a check | That the reply lists every postponed item, and which ones it calls too late |
| Reviewing | An approval only unfreezes items that it names, and that a review with that code listed for that same reviewer as frozen, with their recipients and reasons. `document` gives the item's own document | That the printed review shows all that the daemon listed |
| Sending | The command runs once at most for each try, and only after that try has been saved. It gets the item's recipient, and its stored document, which has just been found intact. Otherwise the item is frozen, or put off for at least a minute, unless that can't be saved. The daemon only gives up saving how a run ended when it's shutting down | That one item's trouble doesn't stop the others for good, when an item is tried again, and that damage freezes a batch while a read error doesn't |
| Keeping documents | The cleanups at startup and each minute never delete the document of an item that the records list as pending | Refusing to start without the records, that documents reach the disk, and cleaning up after a refused or repeated submission |
| Roles | A request is only carried out if its caller, as the kernel names them, has the role for it. Only a reviewer can review, approve, settle, replace the addresses or accounts, or read a stored document | Taking the roles from the options, and the permissions of the socket and the data. Roles were tried with only one real user |

Documents count as identical, or as intact, by their SHA-256, and computing that is only tested. The
proofs assume that the system reports truly how a command ended, that nobody changes a document
between its check and the command, and that the disk keeps what was saved. If the records lose their
end after a crash, a recall can be lost with it.

The model, src/model.tests, leaves out `shifted_list` and `damaged_document`. The tests in src/scenes/
run the whole program on a simulated machine, with a file for each subject, and those in test/ run
the built program. `stet test --scripts` runs them all, and `stet prove` checks the proofs.
