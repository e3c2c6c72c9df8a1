# Notes

## Open questions
1. **A first is returned after a recurring collection has settled. Is the next one first?** The
   spec says both that a returned first makes the next attempt first, and that a mandate is first
   *exactly when* nothing on it has settled and stayed so. We follow the second, so the mandate
   stays recurring. A bank that insists on a successful first would reject those collections.
2. **What happens to a collection whose mandate's first is still pending?** It can be neither a
   second first nor recurring, and the spec doesn't say. We hold it back for the operator to list
   again, since its date may have passed by the time that the bank answers.
3. **Do creditors share a file?** The spec has one file for each date and scheme, and also has each
   worker build the files of its own creditors. We give each creditor one file for each date and
   scheme in a run.
4. **Which format does the bank read?** The spec names none, and has no account details. We write
   JSON.

## Rules that must always hold
1. No mandate ever has two pending firsts, however many workers or commands run at once.
2. A collection is marked first exactly when no collection on its mandate has settled without being
   returned. So a returned or rejected first makes the next attempt first again.
3. A file's control total is the sum of its amounts in cents, and its count is its number of
   entries.
4. Nobody is charged twice: a collection goes into one file, once, even if a run is repeated.
5. No due collection is lost: it's in a file, or it's held where the operator can see it.
6. The history and the files agree, even after a crash or a power cut.
