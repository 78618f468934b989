# Reviews

## 2027-01-06, of 34262f3
**No bug found.** Everything below was run against the built server, over real sockets.

### What was tried
- 45,000 random commands from two stations and two locksmiths, with hang-ups and kills among them. Every reply, and the listings and balances between them, matched a model written for this review, apart from the times, which weren't compared.
- README.md's two examples. Strangers, tokens in the wrong role and bad token settings. Odd numbers, spaces and bytes, lines of 1,024 and 1,025 bytes, and requests sent just ahead of a bad line or a half-close. Both idle timeouts.
- 200,000 permissions with the longest names, on 200 connections. Each was presented twice and started once, and all but one were corrected to a key that was one copy short. A restart then took about a second, and so did each full listing.
- Eight kills and shutdowns while 40 connections were cutting. Nothing that got `OK` was lost.
- Data files cut short, changed and removed. The folder replaced or removed while in use, and opened twice through a link. A file that couldn't grow, and full memory. The server refused to start, refused the change or kept its records, except in 7 below.
- Not tried: `ERR try_later`, which needs a public address, and a real power failure.

### Gaps for the owner to decide
Each was seen, and none breaks what the documents say. The likeliest to hurt come first.

1. **README.md's steps for restoring a backup can still leave a customer over their allowance.** Back up with `ALLOW ada 2`. Ada then gets one finished key and one interrupted cut. Restore, and lower her allowance by the one key. The interrupted cut is gone from `REVIEW`, its `CONFIRM` gets `ERR unknown_permission`, and a new `REQUEST` gets `OK`, so she may have three keys. The steps don't mention later `ALLOW`s either, and a customer who had been stopped with `ALLOW bo 0` got a permission again. Should they cover both? They also don't say how to take a backup.
2. **`CORRECT` frees a copy of the key that was asked for, and the station isn't told.** With `master` limited to 1, front requests it and Lou corrects that permission to `shed`. Front's `START` gets a plain `OK`, so it would cut a master, and another `REQUEST acme master` gets `OK`. Moving a finished master frees its copy too. `COPIES master` no longer shows it, and once that copy is taken, moving it back gets `ERR key_full`.
3. **A key that exists can be refused its right name** (the open question in NOTES.md). One copy is cut as `mastr`, `master` is registered with a limit of 1, and a second is cut. `CORRECT` gets `ERR key_full`, and `KEY master` shows one finished key of the two until the limit is raised.
4. **A key's owner and limit only cover its exact name, while it's registered.** Eve, who owns no registered key, is refused Acme's `master` but gets `mastr`. Acme's unused `mastr` from before the registration starts, though `master` has a limit of 0. Between the `UNREGISTER` and `REGISTER` of a change of owner, Eve can request and start `master` itself.
5. **A disputed cut doesn't hold its copy, even if that's still free.** With `ALLOW ada 1`, a cut is destroyed and its station's `CONFIRM` gets `ERR destroyed`. The next `REQUEST` gets `OK`, though a key probably exists. After `DISMISS`, another `CONFIRM` from the station doesn't bring the cut back to `REVIEW`.
6. **One station can stop the shop.** With memory limited to 29 MB, about 72,000 rounds of `REQUEST` and `CANCEL` filled it in 15 seconds. After that, another station's `REQUEST` got `ERR not_saved`, and so did its `START`, which NOTES.md doesn't mention. `CONFIRM` and `DESTROY` still worked. No command removes a record.
7. **Records that lose their end after a crash open as if they were whole.** After a kill, cutting 40 bytes off the journal's last entry lost an acknowledged `START`, and that permission started a second cut. The log only says that an incomplete line was removed, since a torn write looks the same. After a clean stop, the same damage exits with 4. So a doubtful copy of a crashed server's folder needs the steps for a backup.
8. **A cut can be written off while it's being cut,** if its station sends no `PING` for 5 minutes, or a second machine with the same name sends `ABORT`. Either makes it `interrupted`.

## 2027-01-06, a second review, of 53d98ec
**No bug found.** The code is the same as above, so this review looked where that one didn't. Everything was run against the built server, over real sockets.

### What was tried
- Syncs that failed once, failed for good or took 70 seconds, while two stations presented one permission. At most one got `OK`, and a restart agreed with it. Also a hang-up and a shutdown during a slow sync.
- Six kills while the journal was being rewritten, with 40 connections cutting. Nothing that got `OK` was lost.
- Seven copies of a running server's folder, taken a file at a time around a rewrite. Three exited with 4, and the others opened with no sign of loss.
- The builds from before disputes, registered keys and corrections, each upgraded and then gone back to, after a clean stop and after a kill. The older build showed the same records or exited with 2, and the newest still had everything.
- Full memory, with a dispute, `ABORT`, `CORRECT`, `CANCEL` and `ALLOW`, and then two restarts under the same limit.
- The server paused for over 5 minutes with a `PING` waiting, which didn't interrupt the cut. A second server taking over with `STET_TAKE_OVER`, which interrupted none until the first had stopped.
- 9,000 connections with a cut each. When half hung up, just their cuts were interrupted. 60,000 listings asked for at once, a request sent a byte at a time, CR LF, IPv6, and odd tokens and settings.
- Not tried: `ERR try_later`, a real power failure, and a change to the machine's clock.

### More gaps for the owner to decide
Each was seen. The likeliest to hurt come first, and the eight above still stand.

9. **No command lists the customers, or all unused permissions.** After a restore, README.md says to cancel the unused permissions, but a locksmith can only find them by remembering each customer's or key's name. Back up while Ada has an unused permission, let it make a key, and restore. `REVIEW` is `OK 0 end`, and if she's overlooked, that permission starts a second cut. A typo is as hard to find: `ALLOW acmee 0` gets `OK` and adds a customer, while `acme` goes on getting permissions.
10. **An old `ALLOW` can undo a newer one.** README.md calls it safe to repeat. But if Lou misses the reply to `ALLOW bo 5`, Mia stops Bo with `ALLOW bo 0`, and Lou repeats his, Bo has 5 again, and `BALANCE` doesn't say who set it. It can happen with no repeat, too. With a sync that took 3 seconds, Lou sent `ALLOW z 1` and `ALLOW a 9` together, hung up, and sent `ALLOW a 3` on a new connection. That got `OK`, and the allowance ended at 9. Should README.md warn of this, as it does for `UNREGISTER`?
11. **A short token can be guessed from a private address, and the guesses aren't logged.** With `LOCKSMITH_TOKENS=lou:1234`, the server only warns at startup. A stranger on the same machine counted up to it in 0.15 seconds, and `ALLOW eve 99` got `OK`. Only public addresses are slowed down, and README.md puts the server on the shop's own network. Tokens that are made as it says are safe. Should a short one be refused?
12. **A station can't take its cut up again after a restart.** This adds to 8. Front starts a cut, the server is replaced, and front logs in again and sends `PING`. The cut stays `interrupted`, so Lou's `DESTROY` gets `OK`, and front's `CONFIRM` gets `ERR destroyed`. One empty line from a station also closes its connection and interrupts its cut.
13. **A copy of a running server's folder may be no backup.** This adds to 1. Nothing shows that such a copy is bad until it's opened, and README.md doesn't say to stop the server first.
