# Notes

## Open questions about the spec
- **Should a daemon that keeps contradicting itself be stopped?** A range is asked about again each time that its listing contradicts an earlier count, with no limit, since any number of wrong counts has to be survived. If a daemon gets the same range wrong every time, the comparison goes on using the link, and each reply is reported as `advanced`.

## Rules that must always hold
1. **Coverage.** Every possible key is in exactly one range, which is either settled or pending. A key is settled as soon as the answers decide it, and stays so until a restart.
2. **The right answer.** Unless fingerprints collide, a finished comparison names exactly the keys that a full comparison would, each once.
3. **One version.** Answers from different versions of a catalog are never combined.
4. **The cheaper way.** A range is listed outright when that's estimated to be cheaper than splitting it.
5. **An outage loses only the batch in flight.** A saved comparison goes on from where it was, and a reply that's late, repeated or of the wrong form changes nothing.
6. **It ends.** While the catalogs hold still and true replies get through, the comparison finishes, whatever wrong counts came before. A wrong count never causes a restart.
7. **Whole listings.** A listing that has lost entries never gets into a report. The limit is that an answer can't be known to be false when all that's been said about its range agrees with it.
8. **A refused reply changes nothing.**

## Other rules
- A key is any string of bytes, in the order of `memcmp`, with a prefix before what it starts. A numeric id goes in big-endian.
- The shore's catalog is the master. A missing key is only ashore, and an extra key is only on the ship.
- The daemon can list every nth entry of a range of the ship's catalog. That's how the library finds keys to split at.
- A change of version restarts the comparison, for now. So a catalog that changes more often than a comparison takes needs a daemon that keeps a snapshot.
- Nobody hostile chooses keys or values. README.md keeps its warning, and its advice on a shared secret.
- An undamaged comparison takes no more round trips than it did before listings had counts, and at most 5% more bytes in each row of README.md's table.
- A range that's asked about again starts from the shore's fingerprint, whichever side's count was wrong. The rest of that reply is used as usual.
- Differences are only given out at the end, since a change of version could still void them.
- A reply that causes a restart is dropped along with everything else, so it needn't hold any answers.
- A reply is late if it's for other requests than the current batch's, for another comparison, or from before the last reply that was taken, even if the same is being asked again. A checkpoint keeps the comparison's nonce, so a reply that was in flight is still used after `resume`, however old it is.
- `batch_bytes` is kept by the daemon's own average sizes, and only for the shore. A batch always has at least one request, and a page at least two entries, even if that's over the size.
- A link that's measured at 0 bytes a second is planned for like any very slow one, with the fewest bytes and however many round trips.
- A checkpoint holds the link's last measurement and the message sizes. The sizes can't change during a comparison.
- Checkpoints from earlier releases resume with all that they had settled. An earlier release refuses this one's as unreadable.
