# Second Thoughts Mailroom
A Linux daemon that holds outgoing client statements for a cooling-off period, in which they can be
recalled. Ordinary items then pass to a sending command of your choice. A batch whose recipients,
account numbers or volume look wrong is frozen, with reasons, until a reviewer approves or recalls it.

## Try it
Build it with `stet build`, and run this from the project's folder:

```sh
cp tmp/main /tmp/mailroom && cd "$(mktemp -d)"
mailroom() { /tmp/mailroom --socket mail.sock "$@"; }
printf '#!/bin/sh\ncat > "sent-to-$MAILROOM_ADDRESS"\n' > send && chmod +x send
/tmp/mailroom --socket mail.sock serve --data data --send ./send --hold 5s &
sleep 1

printf '%s\n' client,address ann,ann@example.ch bo,bo@example.ch > addresses.csv
mailroom addresses addresses.csv
printf '%s\n' client,account ann,1001-01 bo,2002-01 > accounts.csv
mailroom accounts accounts.csv    # 2 accounts listed

mkdir q4 && echo "Account 1001-01" > q4/a.pdf && echo "Account 1001-01, page 2" > q4/b.pdf
printf '%s\n' client,address,document ann,ann@example.ch,a.pdf bo,bo@example.ch,b.pdf > q4/manifest.csv
mailroom submit q4 q4             # q4: 2 checking
sleep 1 && mailroom status        # q4: 2 frozen (1 foreign_account)
mailroom review q4                # ... the text shows 1 account that isn't bo's: 1001-01 (ann)
mailroom recall q4 2
code=$(mailroom review q4 | awk 'END { print $NF }')
mailroom approve q4 "$code"
sleep 7 && cat sent-to-* && kill $!
```

## Commands
| Command | Who may | What it does |
|-|-|-|
| `serve` | | Runs the daemon. `serve --help` lists its options |
| `submit BATCH FOLDER` | submitters | Submits what FOLDER/manifest.csv lists. It's safe to repeat |
| `status [BATCH]` | both | Lists the unfinished batches, or one batch's items. Watch this for frozen ones |
| `recall BATCH [ITEM…]` | both | Stops those items, or the whole batch. This is also how to reject one |
| `postpone BATCH DURATION [ITEM…]` | both | Holds those items, or the whole batch, for at least DURATION from now |
| `review BATCH [ITEM…]` | reviewers | Shows items with their reasons, and ends with a code |
| `document BATCH ITEM` | reviewers | Prints an item's document |
| `approve BATCH CODE [ITEM…]` | reviewers | Releases the items which that review showed, or some of them |
| `settle BATCH ITEM` | reviewers | Marks an unconfirmed item as followed up |
| `addresses FILE` | reviewers | Replaces the approved addresses |
| `accounts FILE` | reviewers | Replaces the list of accounts, from the columns `client` and `account` |

A manifest may have a fourth column, `public`, which is `yes` for a circular that many clients get.
Items are numbered from 1. A command exits with 1 if it's refused or any part of a recall or a
postponement is too late, with 2 for bad input or no daemon, and with 3 if it can't tell whether it
took effect.

Name each role's users with `--submitter UID` and `--reviewer UID`. A role with none goes to the
daemon's own user. **Run the scripts as a user who is neither a reviewer nor the daemon's,** and keep
the socket in a folder that only the daemon can write, and that only users with a role can enter.

### Postponing
`postpone q4 2h` makes each cooling, checking or frozen item due two hours after the daemon takes the
request, not counting downtime. DURATION is a whole number of seconds from `1s` to `720h`. An item can
be recalled, or postponed again, for as long as it waits. Its reasons, reviews, approval and check stay
as they are.

**It never brings an item forward.** One that has longer left, of its holding period or an earlier
postponement, keeps that time and is still printed as postponed. `status BATCH` shows what's left.

Recalled items are passed over. It's too late for one that has reached the sending command, but if
the command then puts it off, it's postponed too.

## What freezes a batch
| Reason | Meaning |
|-|-|
| `unapproved_address` | The address isn't approved for that client, or was withdrawn while the item waited |
| `changed_address` | It's approved, but it's new for a client who has had mail, or it has had another client's |
| `shifted_list` | Two or more rows have the address of the client that's the same number of rows away |
| `shared_document` | The same private document is addressed to another client, in any batch ever |
| `duplicate` | The same document is already going, or has gone, to that client and address. Or one with the same file name is, and was submitted within 24 hours |
| `flood` | Over 100 items within a day (`--flood-floor`), and over twice the busiest earlier day |
| `client_flood` | The same for one client, with a floor of 5 |
| `damaged_document` | The stored copy is missing, or has been changed |
| `unchecked_document` | There's no text to check. The stored copy is damaged or unreadable, or the reading command failed |
| `foreign_account` | The text shows a listed account that isn't listed for this client, even if the item is public |
| `missing_account` | The item isn't public, and its text shows no listed account |

When a new batch makes a flood of either kind, each earlier item that was counted in it and could
still leave gets that reason too, which freezes its batch. An item that already has the reason is
left alone, so its review stands.

A duplicate only freezes the new batch. File names are compared exactly, capitals included. If a
mailing is run again with other bytes, and with other file names or more than 24 hours later, it
isn't caught this way.

A statement that's marked public escapes the check for shared documents.

## Checking whose statement it is
Once there's a list of accounts, each item's text is checked against it. An account is 6 to 64 ASCII
letters, digits, spaces, dots, dashes or slashes, with a letter or digit at each end. A client may
have several, and clients may share one. A list with a bad row, or with no rows, is refused. A text
*shows* an account if it has exactly those characters, with no ASCII letter or digit on either side.

Nothing in a batch leaves until all that's left of it has been checked against the current list.
Until then its items are `checking` instead of `cooling`, and their holding periods run. Batches take
turns. A check that a shutdown or a crash cuts short is done again.

A new list has each item that could still leave checked again, even an approved one. Reviews and
approvals stand unless that finds a new reason or a further foreign account. A list unfreezes nothing.

### The reading command
Without one, a document's bytes are its text, which won't do for most PDFs. `serve --read PROGRAM`
names a program that gets a document as its input and prints its text, such as a script that runs
`pdftotext - -`. It has to exit with 0 within `--read-timeout` (60 seconds by default), print at most
64 MiB and leave no process running. It's as restricted as the sending command, and isn't told the
client, address or file name. The text needn't be UTF-8, and is neither logged nor stored.

It reads one document of each batch in turn. So a batch on which it hangs costs the others a timeout
for each of their items, until that batch is recalled.

### What still gets through
- Anything in a document, until there's a list. Two swapped statements then pass without a review.
- Someone else's account that the check can't see: it's spelled differently from the list (other
  spaces, dashes or capitals, masked digits, a line break), is shown only in a picture, is left out by
  the reading command, or isn't listed. That passes if the item is public, or also shows one of its
  own client's accounts. Otherwise it gets `missing_account`.
- A statement for the wrong holder of a shared account, if it shows no other account.
- A mistake in the list itself, and anything that a reviewer approves.
- An item that the sending command already has when a list arrives.

## The sending command
It runs for one item at a time, with the document as its input, and with `MAILROOM_ADDRESS`,
`MAILROOM_CLIENT`, `MAILROOM_FILE_NAME` and `MAILROOM_ITEM` set. Exit with 0 if the item was sent, and
with 75 if it certainly wasn't, to get it again later. After any other ending, a timeout or a crash,
the item is *unconfirmed*: it may have gone, so it's neither tried again nor recallable. SIGTERM
waits for the running command, so send it to the daemon alone (`KillMode=mixed` in systemd). The
daemon ignores SIGHUP.

The command can't gain privileges, so sudo and a `sendmail` that relies on a set-id program won't
work. Use one that speaks SMTP.

## The socket
A script can skip the commands. A connection carries one line of JSON each way, as in
`{"request":"recall","batch":"q4"}`. A submission's documents follow its line, each name's only once.
src/protocol.stet defines the requests and replies.

`{"request":"postpone","batch":"q4","seconds":7200,"items":[2]}`, where `items` is optional, gets
`{"reply":"postponed","batch":"q4","postponed":[2],"too_late":[]}`.

### When the daemon is busy
However many uploads stall, `recall` and `status` are answered within 10 seconds. To keep room for
them, **at most 256 uploads are taken at once, or half of the daemon's connections** if that's fewer.
With 1,024 open files allowed, it has 448 connections, so the limit is 224. A further submission
exits with 1, says "the daemon is busy, so try again", and stores nothing.

A long reply that's still being read counts as an upload. Past the limit, a caller that stops reading
for 2 seconds is cut off. Once all the connections are taken, so is one that stalls in its request.

A crowd that arrives at once can take all the connections until it's been turned away, and any
request may be told "busy" meanwhile. `recall`, `postpone` and `status` then try again for 8 seconds.
A script that uses the socket should do the same, and should read the reply even if its write fails.

Callers can still keep a recall out, while holding periods run on, in these ways:
- By opening hundreds of connections a second without a pause, or holding them all with requests
  that keep arriving or replies that they keep reading slowly.
- By going on writing after they've been refused, for up to 8 seconds on each connection. That needs
  no role, only access to the socket's folder.
- By giving the daemon long work. A recall waits for the changes ahead of it, and the largest
  batches and lists of addresses take seconds each. A flood takes about 5 seconds for each 100,000
  items that it freezes. A list of 50,000 accounts takes a second with 40,000 items waiting, and one
  of 1.9 million takes 15. Requests can also use up the daemon's memory or disk.

## What's proved, and what's only tested
These are proved of the daemon's records, for every change that it can make to them:
- An item that's recorded as recalled, sent or unconfirmed never goes to be sent again. No item is
  removed, or has its document or recipient changed.
- An item that's being sent only goes back to waiting, or counts as recalled, if its own run of the
  command exited with 75 or never started.
- If a private document is addressed to different clients, each copy that could still leave is frozen
  or approved. So is each item that could still leave for an address that isn't approved.
- Withdrawing an address freezes the items that could still leave for it, even approved ones.
- A frozen item doesn't go to be sent. A new finding freezes all that's left of its batch, and voids
  its reviews and approvals.
- An item doesn't go to be sent while any of its batch that could still leave is unchecked. A new
  list makes all that could still leave unchecked, and once there's a list, so is each new item.
- The end of a holding period never moves earlier, and the item doesn't go to be sent before it.
- The saved clock only moves to a reading of the daemon's own clock, taken before any shutdown began.

These are proved of each job, up to the point where its tests take over:

| Job | Proved | Only tested |
|-|-|-|
| Submitting | Each row of a new batch is stored with its recipient, and is private unless it's marked public | Pairing the uploaded bytes with their rows, and lower-casing domains |
| Screening | A new item whose address is unapproved or changed, or that's a duplicate by its bytes, freezes its whole batch. A new copy of a private document freezes the other clients' copies again. If a new item gets a flood's reason, so has each earlier one that counts with it and could still leave | Deciding that there's a flood, that further submissions leave its reviews alone, duplicates by file name, naming a shifted list, which other reason is given, and that an ordinary batch isn't frozen |
| Reading | A text is the intact stored copy, or the whole output of a reading command that was given that copy and exited with 0. A document without one never passes. The search misses no account that it's given and that the text shows | Giving the search the whole list and the item's own text, passing its result on, which bytes are letters or digits, that it finds nothing more, the command's limits and restrictions, stopping it, and that recalls go on meanwhile |
| Checking | An item only counts as checked after a check of its own against the current list. It then has the reason that the check calls for. A check that finds nothing saw nobody else's account. Neither a list nor a check unfreezes anything | That a further foreign account is a new finding and that nothing less is, a reason's words, taking turns, and that every item is checked in the end |
| Holding | A batch gets its full period from a new reading of the daemon's clock, which resumes from its saved reading and never reads the date | That `--hold` sets the period, and that the clock is saved regularly |
| Recalling | An item that the reply calls recalled has been saved as such. No waiting item that the request names is missed | Printing the reply, and honoring a late recall after an exit of 75 |
| Postponing | An item that the reply calls postponed has been saved as waiting, for at least the seconds asked for from a new reading of the daemon's clock. No named item that could still leave is missed, even if the command has it, and none is moved further than was asked. No other item changes, nor any item's stage, reasons, reviews, approval or need for a check | Reading DURATION, that a valid request is accepted, that the reply lists all that it should, which items it calls too late, printing it, trying again when busy, and that a restart adds no more than it should |
| Reviewing | A review records only its caller and its own code, and only for items that its reply lists as frozen, with their recipients and reasons. An approval only unfreezes items that it names and that have that record. `document` replies with bytes that have the item's SHA-256 | Printing the review, and that a valid approval is accepted |
| Sending | The command runs once at most for each time that an item is saved as being sent. It's given that item's recipient and file, whose SHA-256 has just been checked. An item that fails that check is put off for a minute or frozen, unless that can't be saved | Hashing, that due items do leave whatever happens to others, when they're tried again, and that it's damage which freezes a batch |
| Keeping documents | The cleanups at startup and each minute never pick the documents of an item that could still leave | Syncing them, and cleaning up after a refused or repeated submission |
| Roles | A request is only carried out if the user that the kernel named has the role for it. Only a reviewer's can review, approve, settle, replace the addresses or accounts, or read a stored document | Taking the roles from the options, and the permissions of the socket and the data |

The proofs assume that the store keeps what it has saved, that the system reports truly how the
command ended, and that nobody changes a file between its check and the command. An item that the
command already has can't be stopped, even if it's then frozen.

As the daemon runs, it also checks each change against the rules about stages, holding periods,
approvals and new findings, and refuses one that breaks them.

The tests compare generated histories with a plain model (src/model.tests), which says for every item
whether it's frozen, for which reasons other than `shifted_list` and `damaged_document`, and whether
it leaves. They also include simulated crashes, power cuts, disk faults and races. The protocol, the
commands, signals and keeping room for recalls (test/stalls.stet) are only tested, and roles were
tried with only one real user.
