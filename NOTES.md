# Notes

## Open questions
- **Does an approved spread keep its page numbers, or only its look?** Here it keeps both, and the other pictures flow around it. So a spread ahead of it is blank if too few pictures are left to fill it.
- **What if a partner vetoes a picture on an approved spread?** Here the veto is refused until one of them withdraws approval, since only a withdrawal may change that spread.
- **What makes a favorite "not fit"?** The spec gives no size of book. Here the three can set a page limit, and a picture is also left out if no frame can hold its faces.
- **What are the "three different places"?** Here they're where the three people sit. A picture has no location.

## Rules that must always hold
1. No crop cuts a marked face.
2. No marked face lies across the fold.
3. A spread that we both approved stays as it is, until one of us withdraws approval.
4. Every chosen picture appears exactly once, or is listed as unplaced.
5. A picture that either of us vetoed isn't in the album, and we're told of any favorite that isn't.
6. Only I can give or withdraw my approval, and it counts only for the spread that I saw.
7. We all see the same album, and an edit that was confirmed is never lost.
