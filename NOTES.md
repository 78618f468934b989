# Notes

## Open questions
None.

## Rules that must always hold
1. A customer's finished keys, unresolved cuts and unused permissions never add up to more than their allowance, whoever confirms a cut. A disputed cut is none of those, and doesn't count. Nobody is refused a copy that they have left, unless rule 2, 3 or 4 calls for it.
2. A registered key's finished copies, unresolved cuts and unused permissions never add up to more than its limit, even when stations ask together. They count whichever customer they're for, and even if they're from before the registration or were corrected to that key.
3. While a key is registered, no permission for it is issued or started for anyone but its owner, and its owner gets no new permission for a key that isn't registered.
4. No new permission takes a copy that a disputed cut would need, in the allowance or in the key's limit.
5. A permission starts one cut at most, even if two stations present it together.
6. A cut that has started keeps counting until a locksmith records its blank as destroyed. A finished key counts for good.
7. A locksmith can neither write off nor confirm a cut that's still `cutting`, which it is while the connection that started it is open and its station hasn't given up.
8. Once a station has been told `ERR destroyed` for confirming its own cut, that cut stays in `REVIEW`, through restarts, until a locksmith has dismissed or confirmed it.
9. A correction changes only which key a permission counts against, and never its status or its customer's balance. The name that the station asked for is never lost, and if that name is registered, the cut starts only under it.
10. Only a locksmith can record a blank as destroyed, or change an allowance, a key's owner or limit, or a permission's key. A stranger can do nothing.
11. Whatever the server has answered with `OK` survives a disconnect, a restart or a power failure.
12. The server never runs with a token under 16 bytes.

## Other rules
- An allowance is a total for all time, and doesn't renew. Customers can't be removed, so to stop one's copies, cancel their unused permissions and lower their allowance to what counts.
- Keys and customers have separate names, so a key may have the same name as a customer.
- `UNREGISTER` keeps no record of the registration, or of who removed it. The next `REGISTER` has its own name and time, even with the same owner and limit.
- `CORRECT` checks only the new name. So a permission can be moved off any key, even another customer's.
- If the name that a station asked for isn't registered, the station isn't told that its unused permission was corrected, and `START` goes by the new name.
- A cut that a locksmith has confirmed behaves as any finished cut, whatever came before. So its station's `CONFIRM` gets `OK`, `DESTROY` gets `ERR finished`, and `DISMISS` gets `ERR not_disputed`.
- Repeating `CONFIRM`, `CANCEL`, `DESTROY` or `DISMISS` keeps the first one's name and time.
- A station may have several connections, and several cuts under way on each. It can confirm or abort a cut from any of them.
- A station that loses power without closing its connection shows as `cutting` until it's dropped as idle, or logs in again and aborts.
- Requests that are sent without waiting for replies run in order, but their replies may be held back and sent together. So a crash can leave several of them saved and unanswered.
- The server exits with 2 if a token is in both roles or its name isn't a valid name, or if `DATA_THERE` is set and the records are missing. It exits with 3 if another server has the records, and with 4 if it finds them damaged.
