# Reviews

## 2027-01-06, of 34262f3
**No bug found.** Everything below was run against the built server, over real sockets.

### What was tried
- 45,000 random commands from two stations and two locksmiths, with hang-ups and kills among them. Every reply, and the listings and balances between them, matched a model written for this review, apart from the times, which weren't compared.
- README.md's two examples. Strangers, tokens in the wrong role and bad token settings. Odd numbers, spaces and bytes, lines of 1,024 and 1,025 bytes, and requests sent just ahead of a bad line or a half-close. Both idle timeouts.
- 200,000 permissions with the longest names, on 200 connections. Each was presented twice and started once, and all but one were corrected to a key that was one copy short. A restart then took about a second, and so did each full listing.
- Eight kills and shutdowns while 40 connections were cutting. Nothing that got `OK` was lost.
- Data files cut short, changed and removed. The folder replaced or removed while in use, and opened twice through a link. A file that couldn't grow, and full memory. The server refused to start, refused the change or kept its records, except in 7 below.
- Not tried: `ERR try_later`, which needs a public address, and a real power failure.

### Gaps for the owner to decide
Each was seen, and none breaks what the documents say. The likeliest to hurt come first.

1. **README.md's steps for restoring a backup can still leave a customer over their allowance.** Back up with `ALLOW ada 2`. Ada then gets one finished key and one interrupted cut. Restore, and lower her allowance by the one key. The interrupted cut is gone from `REVIEW`, its `CONFIRM` gets `ERR unknown_permission`, and a new `REQUEST` gets `OK`, so she may have three keys. The steps don't mention later `ALLOW`s either, and a customer who had been stopped with `ALLOW bo 0` got a permission again. Should they cover both? They also don't say how to take a backup.
2. **`CORRECT` frees a copy of the key that was asked for, and the station isn't told.** With `master` limited to 1, front requests it and Lou corrects that permission to `shed`. Front's `START` gets a plain `OK`, so it would cut a master, and another `REQUEST acme master` gets `OK`. Moving a finished master frees its copy too. `COPIES master` no longer shows it, and once that copy is taken, moving it back gets `ERR key_full`.
3. **A key that exists can be refused its right name** (the open question in NOTES.md). One copy is cut as `mastr`, `master` is registered with a limit of 1, and a second is cut. `CORRECT` gets `ERR key_full`, and `KEY master` shows one finished key of the two until the limit is raised.
4. **A key's owner and limit only cover its exact name, while it's registered.** Eve, who owns no registered key, is refused Acme's `master` but gets `mastr`. Acme's unused `mastr` from before the registration starts, though `master` has a limit of 0. Between the `UNREGISTER` and `REGISTER` of a change of owner, Eve can request and start `master` itself.
5. **A disputed cut doesn't hold its copy, even if that's still free.** With `ALLOW ada 1`, a cut is destroyed and its station's `CONFIRM` gets `ERR destroyed`. The next `REQUEST` gets `OK`, though a key probably exists. After `DISMISS`, another `CONFIRM` from the station doesn't bring the cut back to `REVIEW`.
6. **One station can stop the shop.** With memory limited to 29 MB, about 72,000 rounds of `REQUEST` and `CANCEL` filled it in 15 seconds. After that, another station's `REQUEST` got `ERR not_saved`, and so did its `START`, which NOTES.md doesn't mention. `CONFIRM` and `DESTROY` still worked. No command removes a record.
7. **Records that lose their end after a crash open as if they were whole.** After a kill, cutting 40 bytes off the journal's last entry lost an acknowledged `START`, and that permission started a second cut. The log only says that an incomplete line was removed, since a torn write looks the same. After a clean stop, the same damage exits with 4. So a doubtful copy of a crashed server's folder needs the steps for a backup.
8. **A cut can be written off while it's being cut,** if its station sends no `PING` for 5 minutes, or a second machine with the same name sends `ABORT`. Either makes it `interrupted`.
