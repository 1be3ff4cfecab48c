# Reviews

## 2027-01-08, at 9b67904
I read the code and ran the built program. I tried the edges of `postpone` on the command line and
the socket, odd CSV files and file names, links and pipes, a 64 MiB document, 20,000 items, each role
and a stranger, a second daemon, damaged documents and records, SIGTERM during a 40-second send, and
slow or failing commands. Three callers also recalled and postponed 600 items at random through six
SIGKILLs: none left twice, early or after its recall. I ran everything as one user, and didn't change
the date.

### Bugs, worst first
Each begins with an empty data folder and approved addresses. `q4` has a different statement for each
of ann, bo and cy.

**1. A holding period runs out while nobody can recall.**
- Input: serve with `--hold 15s`, submit `q4`, delete the socket's file, as a cleaner of temporary
  files might, and run `recall q4`. Or serve with `--hold 3s`, submit `q4`, run `postpone q4 30s`,
  and suspend the daemon (SIGSTOP) for 35 seconds.
- Right: the items keep the time that they had left. NOTES.md says "Only time in which a recall was
  possible may move the saved clock", and the ticket says "I can recall a postponed item for as long
  as it waits" and that downtime doesn't count.
- Seen: without the socket, `recall` exited with 2 ("can't reach the daemon"), and all three items
  were sent at 16 seconds, with no warning in the log. After the suspension, all three were sent
  within 0.1 seconds of SIGCONT, and a recall 2 seconds later was too late. A recall that was begun
  during the suspension got no answer until SIGCONT, but did then succeed, 9 times out of 9.

**2. One circular takes minutes to check.**
- Input: under `--flood-floor 100000`, list an account for each of 20,000 clients, and submit one
  batch that sends them all the same public text of 2 MB. Or send a one-line circular to 600 of them,
  with `--hold 10s` and a reading command that takes 0.2 seconds.
- Right: it's checked in seconds. There's only one document, whose text can't depend on the client,
  and the 2 MB one is checked in about half a second for a single client.
- Seen: the first batch was `checking` for about 6 minutes, while two other trials ran. The second
  was for 125 seconds, long past its hold, and the reading command ran 600 times. At that rate,
  20,000 clients would take over an hour.

**3. Submitting slows down when many small batches share a private document.**
- Input: under `--flood-floor 100000`, submit 5,000 batches of one item, each for another client, all
  with the same document. That's a script that mails a circular client by client and forgets `public`.
- Right: they're frozen, in about the 18 seconds that 5,000 different documents take.
- Seen: 1,250 took 17 seconds, 2,500 took 61, and 5,000 took 242.

**4. A restart can add far more than 10 seconds to an item's wait.**
- Input: with `--hold 1s` and cy's address unapproved, submit `q4`, and leave it frozen for 150
  seconds. Make its stored documents unreadable (I put a folder in the place of each), and approve it.
  Four seconds later, give the daemon SIGTERM, put the documents back, and start it at once.
- Right: `q4/1` has about a minute left, as before. NOTES.md says that an unreadable item is tried
  again a minute later, and that a restart adds the downtime "and up to 10 seconds more".
- Seen: `status q4` said `0m57s left` before the restart and `3m21s left` after it, and the item left
  200 seconds later. The extra wait was about as long as the batch had been lying frozen.

### Known gaps, for the owner to decide
README.md or NOTES.md allows each of these. I saw each happen, and each could hurt.

A statement reaches the wrong person without a review:
- Ann's statement, marked public, went to both ann and bo while there was no list of accounts. With a
  list but no reading command, a compressed public document with ann's account went to bo.
- Two swapped statements left while there was no list of accounts.
- A text with ann's own account and bo's `2002-01`, spelled `2002 01`, went to ann.
- The approved list gave bo's address to both ann and bo. Neither had had mail, so both items went
  there.
- A reviewer approved ann's item for an unapproved address. A new list then gave that address to bo,
  and the item still left.

Mail goes twice, late or not at all:
- After a mistaken `postpone q4 720h`, `postpone q4 2h` prints `q4/1 postponed` and exits with 0, but
  720 hours are left. Only a recall ends that, and any submitter can do it to any batch. This is the
  open question in NOTES.md.
- A postponed mailing was run again with other bytes and file names, and the client got both. By
  README.md, the same file names don't help after 24 hours either, which a postponement can now
  outlast. I didn't wait to see that.
- Eight items on which the sending command exited with 1 held up a good batch for 7 minutes 40.
- A batch on which the reading command hung cost a good batch one timeout for each of its items: 33
  seconds for 10 items at `--read-timeout 3s`. By default that's a minute for each.

Others:
- After SIGKILL, I cut 40 bytes off the last record in the data folder. The daemon logged a line,
  started, and sent three items whose recall it had acknowledged. After a clean stop, it refuses to
  start on such a file.
- A user who is only a submitter can read other clients' account numbers in `status BATCH`, as in
  `2002-01 (bo)`.
- On the socket, `"items":[]` means the whole batch. So a script that finds nothing to postpone, and
  sends that list, postpones everything.

README.md also says that callers who go on writing after a refusal can keep a recall out. My one try,
with up to 470 such connections, didn't.

## 2027-01-08, at 8aa0384
A second look at the same code, where the review above didn't go. I ran the built program with failing
writes, records that were missing or replaced while in use, memory limits, and a data folder from the
first version (10fad10). I also tried commands that leave processes running or call the daemon, signals
to its whole group, stops during the largest submission, 100 large stalled uploads, a flood of 420,000
items, a 64 MiB text on one core, and extreme options, item numbers and shifted lists. Nothing was sent
twice, while frozen or after an acknowledged recall. I too ran as one user and didn't change the date,
and I didn't fill a real disk.

### Bugs, worst first
Each begins with an empty data folder and approved addresses, and `q4` is as above. To make *writes
fail*, I started the daemon with SIGXFSZ ignored and its log on a pipe, set its RLIMIT_FSIZE to 0 while
it ran, and later lifted that.

**1. A holding period runs out while the daemon refuses every recall.** This breaks the same rule as
bug 1 above, but here the daemon is running and reachable, and has been asked to stop the items.
- Input: with `--hold 15s`, submit `q4`, and make writes fail for 16 seconds. Run `recall q4` every 4
  seconds, and then `postpone q4 1h`.
- Right: once it can save again, the items have about 15 seconds left. NOTES.md says "Only time in
  which a recall was possible may move the saved clock".
- Seen: all five commands exited with 1 ("the daemon can't save now"). All three items were sent about
  a second after writes worked again, and the next `recall q4` was too late.

**2. One start without the records deletes every waiting document.**
- Input: submit `q4`, and stop the daemon. Move the data folder's store/ aside, as one might during a
  repair or a restore. Start and stop the daemon, put the old store/ back, and start it again.
- Right: `q4` is sent, since "an accepted item isn't lost". The records and the documents were both
  intact until the daemon ran.
- Seen: the start without records emptied spool/. It warned that it had no store, but logged nothing
  about deleting. `q4` ended as `3 frozen (1 damaged_document)`, and `document q4 1` said "the daemon no
  longer has that document". Submitting `q4` again was accepted, but restored nothing. With
  `DATA_THERE=1` that start is refused and the documents stay, but README.md doesn't mention it.

**3. A second of failing writes makes an item unconfirmed, though the command said how it ended.**
- Input: with `--hold 1s`, submit one item. The sending command takes 2 seconds and exits with 75.
  Make writes fail from its start until a second after its end.
- Right: the item waits, can be recalled, and is tried again a minute later. README.md says so of an
  exit with 75, and keeps *unconfirmed* for "any other ending, a timeout or a crash".
- Seen: the log said `the sending command ended as exited(75)`, and then `may have been sent, and won't
  be tried again`. The item was never sent. With 5 seconds of failure, a recall afterward was too late,
  and an exit with 0 also ended as unconfirmed. With 0.3 seconds, the item was tried again properly.

**4. A failed mail merge can fill the daemon's memory, and then good mail is refused.**
- Input: under `--flood-floor 100000`, list an account for each of 4,000 clients. Submit a batch in
  which each document has the line `Dear CLIENT, ACCOUNT` and then all 4,000 accounts (40 KB each).
- Right: it's frozen, in about the memory that it takes with only `Dear CLIENT` as that line, which is
  under 80 MB. The texts show the same accounts either way. NOTES.md gives about 1 KB for each item,
  and src/reported.stet says that such a merge can't use up the memory.
- Seen: 1,000 clients took 110 MB, 2,000 took 350 MB and 4,000 took 1.1 GB, even after a restart. With
  `STET_MEMORY` at 1 GiB, the checks stopped for good at about 2,900 items, and a good batch of 4,000
  was refused with "the daemon can't save now". Recalls still worked, and recalling the bad batch
  freed the memory.

**5. Some shifted lists aren't named as shifted.** They're still frozen, so only the reason is missing.
- Input: submit rows for ann, bo and cy that have bo's, cy's and ann's addresses, while bo's address is
  also approved for al, who isn't in the batch. Or submit two rows for ann at bo's address, and then
  two for bo at cy's.
- Right: `shifted_list`, since "two or more rows have the address of the client that's the same number
  of rows away". The first batch does get it when al doesn't share the address.
- Seen: both got only `unapproved_address`, and the first told the reviewer that bo's address "is
  approved for al".

### Known gaps, for the owner to decide
I saw each of these happen, and each could hurt.

- A reading command that prints nothing and exits with 0, as one may for a scanned PDF, counts as a
  check. Ann's statement, marked public, then went to ann, bo and cy without a review. README.md allows
  that under "What still gets through", but its table of proofs says "A document with no text never
  passes", which only holds if the stored copy or the command failed.
- On the socket, bytes after the last document are ignored. A script that gave the size in characters
  instead of bytes was accepted, and `Zürich, Müller: Saldo CHF 12000` was sent ending in `CHF 120`.
- Each list of accounts starts all checks again, even if it's unchanged. So a job that loads the list
  more often than a batch takes to check keeps that batch from ever leaving. Fifty items that needed
  about 10 seconds were still `checking` after a minute of lists 8 seconds apart.
- A list of accounts that's cut short in its last row, as at `bo,2002-0`, is accepted. Bo's real account
  is then not listed, so it isn't looked for in other clients' documents.
