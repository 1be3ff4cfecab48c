# Reviews

## 2027-01-08, at 9b67904
I read the code and ran the built program. I tried the edges of `postpone` on the command line and
the socket, odd CSV files and file names, links and pipes, a 64 MiB document, 20,000 items, each role
and a stranger, a second daemon, damaged documents and records, SIGTERM during a 40-second send, and
slow or failing commands. Three callers also recalled and postponed 600 items at random through six
SIGKILLs: none left twice, early or after its recall. I ran everything as one user, and didn't change
the date.

### Bugs, worst first
Each begins with an empty data folder and approved addresses. `q4` has a different statement for each
of ann, bo and cy.

**1. A holding period runs out while nobody can recall.**
- Input: serve with `--hold 15s`, submit `q4`, delete the socket's file, as a cleaner of temporary
  files might, and run `recall q4`. Or serve with `--hold 3s`, submit `q4`, run `postpone q4 30s`,
  and suspend the daemon (SIGSTOP) for 35 seconds.
- Right: the items keep the time that they had left. NOTES.md says "Only time in which a recall was
  possible may move the saved clock", and the ticket says "I can recall a postponed item for as long
  as it waits" and that downtime doesn't count.
- Seen: without the socket, `recall` exited with 2 ("can't reach the daemon"), and all three items
  were sent at 16 seconds, with no warning in the log. After the suspension, all three were sent
  within 0.1 seconds of SIGCONT, and a recall 2 seconds later was too late. A recall that was begun
  during the suspension got no answer until SIGCONT, but did then succeed, 9 times out of 9.

**2. One circular takes minutes to check.**
- Input: under `--flood-floor 100000`, list an account for each of 20,000 clients, and submit one
  batch that sends them all the same public text of 2 MB. Or send a one-line circular to 600 of them,
  with `--hold 10s` and a reading command that takes 0.2 seconds.
- Right: it's checked in seconds. There's only one document, whose text can't depend on the client,
  and the 2 MB one is checked in about half a second for a single client.
- Seen: the first batch was `checking` for about 6 minutes, while two other trials ran. The second
  was for 125 seconds, long past its hold, and the reading command ran 600 times. At that rate,
  20,000 clients would take over an hour.

**3. Submitting slows down when many small batches share a private document.**
- Input: under `--flood-floor 100000`, submit 5,000 batches of one item, each for another client, all
  with the same document. That's a script that mails a circular client by client and forgets `public`.
- Right: they're frozen, in about the 18 seconds that 5,000 different documents take.
- Seen: 1,250 took 17 seconds, 2,500 took 61, and 5,000 took 242.

**4. A restart can add far more than 10 seconds to an item's wait.**
- Input: with `--hold 1s` and cy's address unapproved, submit `q4`, and leave it frozen for 150
  seconds. Make its stored documents unreadable (I put a folder in the place of each), and approve it.
  Four seconds later, give the daemon SIGTERM, put the documents back, and start it at once.
- Right: `q4/1` has about a minute left, as before. NOTES.md says that an unreadable item is tried
  again a minute later, and that a restart adds the downtime "and up to 10 seconds more".
- Seen: `status q4` said `0m57s left` before the restart and `3m21s left` after it, and the item left
  200 seconds later. The extra wait was about as long as the batch had been lying frozen.

### Known gaps, for the owner to decide
README.md or NOTES.md allows each of these. I saw each happen, and each could hurt.

A statement reaches the wrong person without a review:
- Ann's statement, marked public, went to both ann and bo while there was no list of accounts. With a
  list but no reading command, a compressed public document with ann's account went to bo.
- Two swapped statements left while there was no list of accounts.
- A text with ann's own account and bo's `2002-01`, spelled `2002 01`, went to ann.
- The approved list gave bo's address to both ann and bo. Neither had had mail, so both items went
  there.
- A reviewer approved ann's item for an unapproved address. A new list then gave that address to bo,
  and the item still left.

Mail goes twice, late or not at all:
- After a mistaken `postpone q4 720h`, `postpone q4 2h` prints `q4/1 postponed` and exits with 0, but
  720 hours are left. Only a recall ends that, and any submitter can do it to any batch. This is the
  open question in NOTES.md.
- A postponed mailing was run again with other bytes and file names, and the client got both. By
  README.md, the same file names don't help after 24 hours either, which a postponement can now
  outlast. I didn't wait to see that.
- Eight items on which the sending command exited with 1 held up a good batch for 7 minutes 40.
- A batch on which the reading command hung cost a good batch one timeout for each of its items: 33
  seconds for 10 items at `--read-timeout 3s`. By default that's a minute for each.

Others:
- After SIGKILL, I cut 40 bytes off the last record in the data folder. The daemon logged a line,
  started, and sent three items whose recall it had acknowledged. After a clean stop, it refuses to
  start on such a file.
- A user who is only a submitter can read other clients' account numbers in `status BATCH`, as in
  `2002-01 (bo)`.
- On the socket, `"items":[]` means the whole batch. So a script that finds nothing to postpone, and
  sends that list, postpones everything.

README.md also says that callers who go on writing after a refusal can keep a recall out. My one try,
with up to 470 such connections, didn't.
