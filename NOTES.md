# Notes

## Open questions about the spec
- **Does a recalled copy still count as an identical document?** The spec says "always held", so it
  does: after a statement was addressed to the wrong client and recalled, the corrected one needs a
  review too.
- **Who says that a document is private?** Every document is, unless the script marks it as public.
  A script that marks statements as public escapes the check for identical documents.
- **Does downtime count toward the holding period?** It doesn't, since nobody can recall then.
- **What is an address?** One e-mail address. The spec doesn't say how statements travel.

## Rules that must always hold
1. Once my recall is acknowledged, the item is never sent.
2. A private document that's addressed to different clients never leaves without a review.
3. My approval covers only the items that I was shown, with the reasons that I was shown.
4. Nothing leaves before its holding period is over, whatever restarts or clock changes happen.
5. Nothing in a suspicious batch leaves until a reviewer approves it.
6. An accepted item isn't lost, and isn't sent twice.
