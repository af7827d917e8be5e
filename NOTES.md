# Notes

## Rules that must always hold
1. **Coverage.** Every possible key is in exactly one range, which is either settled or pending. A key is settled as soon as the answers decide it, and stays so until a restart. A journal that's followed never makes a settled key pending.
2. **The right answer.** Unless fingerprints collide, a finished comparison names exactly the keys that a full comparison of its two versions would, each once, however many true journals led there.
3. **One version.** Answers from different versions of a catalog are never combined. Nothing that was learned earlier counts for a new version until a journal has brought it up to date.
4. **The cheaper way.** A range is listed outright when that's estimated to be cheaper than splitting it.
5. **An outage loses only the batch in flight.** A saved comparison goes on from where it was. A reply or a journal that's late, repeated or of the wrong form is refused, and changes nothing. A reply and its journal are taken together or refused together.
6. **It ends.** While the catalogs hold still and true replies get through, the comparison finishes, whatever wrong counts came before. A wrong count never causes a restart. It also finishes while both sides write before every reply, if the shore keeps to the limit in README.md, however many keys the ship adds.
7. **Whole listings.** A listing that has lost entries never gets into a report. The limit is that an answer can't be known to be false when all that's been said about its range agrees with it. A short listing from the ship is always caught if its other answers are true, and checking true answers costs nothing on the link.
8. **Late replies.** A reply is late unless it's for this comparison's current batch, or for one that only changes of size have replaced. Taking a reply makes it and every other reply in flight late, even if they hold more or the same is asked again. A journal by itself does that to its own side's replies. Age, a `resume` and any number of changes of size never make a reply late.
9. **The size in force.** Every batch for the shore that's given out keeps to the latest batch size, unless it's as little as can be asked. A change of size loses nothing: it causes no restart, and leaves the ranges, a batch for the ship and a finished report as they were.
10. **The sample store's versions.** It never gives one version to two different contents, unless hashes collide.
11. **No needless listing.** Keys that match aren't listed by the thousand because a run was deleted, or the ship loaded new keys, beside them. The limit is that up to 400 may be listed at each end of a run, and more only if that's estimated to be quicker than further round trips. If runs are under 800 keys apart, that can be all the keys between them.

## Other rules
- A key is any string of bytes, in the order of `memcmp`, with a prefix before what it starts. A numeric id goes in big-endian.
- Differences are only given out at the end, since a restart could still void them.
- The daemon can list every nth entry of a range of the ship's catalog. That's how the library finds keys to split at.
- The choice between listing and splitting goes by both sides' counts, the link, the sizes in force, and how many of that batch's ranges differed. The first choice takes the ship's count for both sides. A choice stands once it's made, even after a change of size or a journal, or if an earlier release made it.
- While both sides have 400 keys or more in a range, a gap between their counts is expected to be runs. In a smaller range it's expected to be scattered keys, if no range in the batch matched.
- A link that's measured at 0 bytes a second is planned for like any very slow one, with the fewest bytes and however many round trips.
- Keys that the ship adds while it's being asked where to split make the parts larger. A range is split into fewer than twice as many parts as were planned.
- A split is planned with at least two parts, and at most one for each of the ship's keys. That minimum doubles, for a range and all that's split from it, if the ship has added over a quarter of the range's keys, or so many that its parts had to be made larger. So a range that the ship keeps swamping is listed in the end.
- `batch_bytes` only limits batches for the shore. The sizes of a fingerprint and of an entry can't change during a comparison.
- A journal by itself that's both stale and malformed is stale. A reply's journal is checked before its answers.
- A reply to a batch that names no version can't carry a journal, and is refused if it does.
- A count that a journal would take below zero was wrong, and is forgotten.
- A range that's asked about again starts from the shore's fingerprint, whichever side's count was wrong. The rest of that reply is used as usual.
- A reply that causes a restart is dropped along with everything else, so it needn't hold any answers.
- A checkpoint holds the link's last measurement and the message sizes, with the latest batch size, and a restart keeps them too. It also holds a fingerprint or two for each difference.
- Checkpoints from earlier releases resume with all that they had settled. Those from before journals lack the fingerprints of the differences that they had found, so a journal restarts the comparison if it writes such a key and the other side has it. That goes for a ship's journal too, even with a batch in flight to the shore. An earlier release may refuse this one's checkpoints as unreadable.
- The sample store gives the same contents the same version, however it came by them. So loading them again causes no restart, and a commit that changes nothing has no journal.
