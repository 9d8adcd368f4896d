# Notes

## Open questions
- SPEC.md doesn't say whether a race is ranked by chip time or by gun time. It's ranked by chip time here, and the gun time is printed beside it.

## Rules that must always hold
1. The merged stream is exactly what an ordinary merge produces, even when logs are empty or uneven in length.
2. Every read is either used or set aside with a stated reason.
3. Loading the logs in a different order never changes anyone's place.
4. Nobody is placed behind a slower runner, and runners with the same time share a place.
5. Nobody gets a time that the evidence doesn't support: it comes from their own reads, their wave's gun or an official, in course order and at a possible pace.
6. Nobody who is disqualified, didn't finish or missed too many checkpoints takes a place or scores for a team.
7. The evidence shown for a runner gives the same result as the published one.
