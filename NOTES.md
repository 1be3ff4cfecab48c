# Notes

## Open questions about the spec
None.

## Rules that must always hold
1. Once my recall is acknowledged, the item is never sent.
2. A private document that's addressed to different clients never leaves without a review.
3. My approval covers only the items that I was shown, with the reasons that I was shown.
4. Nothing leaves before its holding period, or a postponement that was acknowledged, is over. That
   holds whatever crashes, restarts or clock changes happen, and whatever goes wrong with another item.
5. Nothing in a suspicious batch leaves until a reviewer approves it. Once a flood is seen, that goes
   for everything that was counted in it and is still waiting.
6. An accepted item isn't lost, and isn't sent twice. Starting the daemon without its records never
   deletes a document.
7. I can recall an item for as long as it waits, even if it's postponed. A stalled script, or a slow
   or broken reading command, never costs me that chance. Nor does time in which the daemon can't
   take my recall, within the limits that README.md gives.
8. Once I've listed the accounts, a document whose text shows someone else's account never leaves
   without a review that showed that reason. One that couldn't be checked, or has no text, is never
   taken for a good one, and never leaves without a review.

## Other rules
- Only time in which a recall was possible may move the saved clock. Any save that fails, or failure
  to use spool/, puts that in doubt until the daemon has saved the time, which it tries each second.
  So holding periods run on while a nearly full disk or memory only lets recalls through.
- Work that keeps the daemon from doing anything else for over a second counts as a suspension.
- A daemon that can't listen again cuts off its uploads. It lets the running sending command end even
  if that takes over 5 seconds, since the item could otherwise be lost.
- The daemon ignores SIGHUP.
- A submission or a postponement that's waiting behind other changes when a suspension begins may
  also wait for as long as that lasts.
- A holding period starts when the daemon accepts the batch, runs while the batch is frozen, and keeps
  the length that it had then, unless it's postponed.
- A postponement counts from when the daemon takes the request. It can be repeated, covers checking
  and frozen items too, and passes over recalled ones.
- Downtime counts from the start of a shutdown. A batch that was accepted during the shutdown, or in
  the 10 seconds before it, may also wait for as long as its upload took. An upload or a postponement
  that begins during a shutdown is refused.
- A batch's name is used once. Submitting the same rows and documents under it changes nothing, even
  after a recall, and anything else is refused.
- A request's line has up to 64 MiB.
- Names of clients and batches are 1 to 64 letters, digits, dots, dashes or underscores, and their
  case matters. A document's name has no folder, and doesn't begin with a dot or a dash.
- An address is one e-mail address. Its domain is compared and sent in lower case. The part before the
  @ keeps its case, and has to be approved in that spelling. Its case is ignored in looking for another
  client's address.
- A client may have several addresses, and clients may share one. A new client at a new, approved
  address is ordinary.
- Only an item that's confirmed as sent counts as earlier mail, for addresses and the busiest day.
  An unconfirmed or settled one still makes a repeat of it a duplicate.
- A repeated file name is a duplicate up to exactly 24 hours before or after, by the date. If the
  bytes are repeated too, the reason says that instead.
- A document is private if any of its copies is, and a recalled copy counts. So after a statement was
  addressed to the wrong client and recalled, the corrected one needs a review too.
- Recalling a suspicious item, or approving its address afterward, leaves the rest of its batch frozen.
- A reviewer's new review of an item replaces that reviewer's earlier code for it.
- An item is listed as sending until the end of its run is saved, with its reasons if it was frozen
  meanwhile.
- A flood is counted over 24 hours, without recalled or approved items. The busiest day is a UTC day
  of the past 400, before that time. Items dated up to 24 hours ahead count too, in case the date was
  set back. A client's flood is only looked for when a new batch has an item for that client. An item
  that already has a flood's reason is left alone, so its review stands.
- Any submitter or reviewer may recall any batch.
- If the sending command puts an item off, a recall that came too late still stops it. After a
  postponement that came too late, it waits for that, counted from its request, or for the usual minute,
  whichever ends later. It also needs a review if it was frozen meanwhile, and a check if a list arrived.
- An item is tried again a minute later if the command exits with 75 or can't start, or if its
  document can't be read. Other items then wait a second for each. After each run that leaves an
  item unconfirmed, all sending pauses for a time that grows to 5 minutes, until an item is sent.
- If the system says that it was too busy to start the command, as when that file is being written,
  the command may have run, so the item is unconfirmed.
- The sending and reading commands get only HOME, PATH, the locale and the time zone from the daemon's
  variables. The reading command isn't told the client, the address or the file name.
- A batch's documents are deleted within a minute of its being finished. Its records are kept for
  good, and then take about 1 KB of memory for each item.
- The daemon only deletes from the data folder's spool/ what's named with 32 hex digits, as its own
  uploads are.
- The records count as missing if store/ has no journal that's longer than its header, whatever else
  is in it.
- Accounts may overlap in a text, so `1001-01-5` also shows `1001-01`. Of two that begin at the same
  place, the shorter comes first.
- A text is blank if it has only ASCII spaces, tabs, vertical tabs, line breaks and form feeds. It
  needn't be UTF-8, and is neither logged nor stored.
- A list that's the same as the last has the items checked again too. That's how to try a document
  again after the reading command has been mended.
- Batches take turns to be checked. A document that several items of a batch name is read once for
  each list, and each item gets the reasons for its own client. A check that a shutdown or a crash cuts
  short is done again.
- An item keeps its reasons, whatever later checks find. A further foreign account is one that its
  present `foreign_account` reason didn't count, and the reason is only rewritten then. An item that
  can't be checked a second time, even for another cause, has no new reason.
- The daemon starts even if the reading command is missing, so that items can still be recalled.
- The reading command runs for one document at a time. Its standard error is discarded, since that
  could hold text. It's stopped if all the batch's items that name the document are recalled, or a
  new list arrives.
- A process that the reading command leaves running is killed a second later, and the item gets
  `unchecked_document`.
- The listed accounts that a text showed are only kept if one was foreign, and are removed with the
  batch's documents. The five that a reason names stay in its record.
