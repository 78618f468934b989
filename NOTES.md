# Notes

## Open questions
- Is the allowance for each customer, or for each of a customer's keys? It's taken to be for each customer. The key's name is only recorded, and nothing checks that the key is that customer's.
- What if a station confirms a cut after its blank was recorded as destroyed? The locksmith's record stands, since the freed copy may already be in use. The station is refused, and the server logs it, because a key may exist that isn't counted. Nothing in the records shows it, so a locksmith who doesn't read the log won't know. The alternative is to save it, and list it in `REVIEW`.
- May a locksmith record an interrupted cut as a good key? The spec doesn't offer that, so only the station that started a cut can confirm it. The cut counts either way. If that station's token has been withdrawn, a good key stays in `REVIEW` for ever, and the only way to clear it is a false `DESTROY`.
- In rule 5, is a station "still connected" if the connection that started the cut has ended, but it has another? It's taken not to be, since otherwise a station that restarted in mid-cut and logged in again would seem to be cutting still. So a station has to keep that very connection open until it confirms.
- May two machines share a station's name? Nothing stops them, and the server takes them for one. If both present a permission, the loser's `ABORT` is accepted, and the blank can then be written off while the winner is cutting. The alternative is to refuse `ABORT` from another connection while the first is open, which makes a station that lost power wait up to 5 minutes.
- Should a restored backup's unused permissions be void? They're kept, so one that was used after the backup starts a second cut, against rule 2. The same happens if the last saved changes are cut from the files after a crash, which the server takes for an unfinished write. The alternative is for unused permissions to end at every restart.
- Should one station be limited in how much it can store? It isn't, and records are never removed. One that requests and cancels in a loop adds thousands a second, whatever the allowance, until memory is short and every new request gets `ERR not_saved`. The alternative is a limit on each station's requests in a day.

## Rules that must always hold
1. A customer's finished keys, unresolved cuts and unused permissions never add up to more than their allowance, and nobody is refused a copy that they have left.
2. A permission starts one cut at most, even if two stations present it together.
3. A cut that has started keeps counting until a locksmith records its blank as destroyed. A finished key counts for good.
4. Only a locksmith can record a blank as destroyed or change an allowance, and a stranger can do nothing.
5. A blank can't be written off while the station that's cutting it is still connected and hasn't given up.
6. Whatever the server has answered with OK survives a disconnect, a restart or a power failure.

## Other rules
- An allowance is a total for all time, and doesn't renew. Customers can't be removed, so to stop one's copies, cancel their unused permissions and lower their allowance to what counts.
- A station may have several connections, and several cuts under way on each. It can confirm or abort a cut from any of them.
- A station that loses power without closing its connection shows as `cutting` until it's dropped as idle, or logs in again and aborts.
- Requests that are sent without waiting for replies run in order, but their replies may be held back and sent together. So a crash can leave several of them saved and unanswered.
- Repeating CONFIRM, CANCEL or DESTROY keeps the first one's name and time.
- The server exits with 2 if a token is in both roles or its name isn't a valid name, or if `DATA_THERE` is set and the records are missing. It exits with 3 if another server has the records, and with 4 if it finds them damaged.
