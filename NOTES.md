# Notes

## Open questions about the spec
- **What is a key?** The spec doesn't say. Here it's any string of bytes, in the order of `memcmp`, with a prefix before what it starts. A numeric id goes in big-endian.
- **Which way round are "missing" and "extra"?** The shore's catalog is taken as the master. A missing key is only ashore, and an extra key is only on the ship.
- **What happens when a catalog changes partway through?** Each batch names the version that it wants. If the daemon answers from another, all progress is dropped and the comparison starts again. So a catalog that changes more often than a comparison takes needs a daemon that keeps a snapshot.
- **Can the daemon list every nth entry of a range?** That's assumed, for the ship's own catalog only. It's how the library finds keys to split a range at, without reading the whole catalog.
- **Can someone hostile choose a catalog's values?** It's assumed not. A range's fingerprint is a sum of public hashes, and 512 chosen values were enough to make a changed catalog look the same. If so, the daemon should hash its entries with a secret that the ship and the shore share. The library only compares fingerprints, so it needs no change.
- **Should the library catch a daemon that cuts a listing short?** It only does for a shore listing whose count it knows. A short listing from the ship, or from the shore when the ship's catalog is too small to split, gives a wrong report. Catching those would take a count with every listing, which changes the messages.
- **Should a comparison recover from a wrong count?** A listing, or the ship's keys to cut at, is refused if it disagrees with that side's earlier count. If it was the count that was wrong, every retry is refused too, even after `resume`, and the daemon has to start a new comparison. The library could restart by itself, but then one damaged listing would lose all progress, and a daemon's bug would loop unseen.

## Rules that must always hold
1. **Coverage.** Every possible key is in exactly one range, which is either settled or pending. A key is settled as soon as the answers decide it, and stays so until a restart.
2. **The right answer.** Unless fingerprints collide, a finished comparison names exactly the keys that a full comparison would, each once.
3. **One version.** Answers from different versions of a catalog are never combined.
4. **The cheaper way.** A range is listed outright when that's estimated to be cheaper than splitting it.
5. **An outage loses only the batch in flight.** A saved comparison goes on from where it was, and a reply that's late, repeated or of the wrong form changes nothing.
6. **It ends.** While the catalogs hold still and replies get through, the comparison finishes.

## Other rules
- Differences are only given out at the end, since a change of version could still void them.
- A reply that causes a restart is dropped along with everything else, so it needn't hold any answers.
- A reply is late if it's for other requests than the current batch's, for another comparison, or from before a restart. A checkpoint keeps the comparison's nonce, so a reply that was in flight is still used after `resume`, however old it is.
- `batch_bytes` is kept by the daemon's own average sizes, and only for the shore. A batch always has at least one request, and a page at least two entries, even if that's over the size.
- Only an answer's form can be checked. The daemon has to protect its messages from damage on the link.
- A link that's measured at 0 bytes a second is planned for like any very slow one, with the fewest bytes and however many round trips.
- A checkpoint holds the link's last measurement and the message sizes. The sizes can't change during a comparison.
