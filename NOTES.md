# Notes

## Open questions
- **What is a complete walk?** A row that was walked backwards has an entry for every spot too, and reading it by position can put a mature tree on last year's stump. So a row is taken as complete when it has an entry for every spot and each is plausible where it falls. Where agreeing with the old reader would break the rule on stumps, that rule wins.
- **What is a trunk size, and what growth is plausible?** The spec gives no unit or species. Sizes are girths in whole centimetres, a tree gains at most 15 cm a year, the tape may read 2 cm short, and a tree is mature from 30 cm. These are guesses for pine and eucalyptus, and haven't been tried on real tallies.

## Rules that must always hold
1. A measurement belongs to at most one tree.
2. Matches never cross: within a row, measurements go to trees in the order in which they were walked.
3. A recorded stump is never a mature tree the next year.
4. A tree that I skipped is shown as unmeasured. Every size in its history is one that I entered for that row in that year.
5. A complete walk reads just as it did with the old reader.
6. A walk that I saved is never lost, and a measurement that fits no tree is still shown to me.
