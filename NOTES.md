# Notes

## Rules that must always hold
These hold whatever other clients do meanwhile.

1. Every example machine satisfies the passage's condition, the subscription and all the option rules.
2. I never miss a passage that a buildable machine in my manual could include, however its condition is worded. I'm told of each change to it, and while it's kept it's never reported `GONE` or left out of my contents. A publish that changes which machines a passage is for is such a change: it takes a new number, and every manual that either condition fits is told. If the broker can't keep me up to date, it ends my connection, and if I keep reading, `BYE stopping` never comes before the notice of a saved change, whatever I had asked for.
3. Logically equivalent conditions reach the same editors. If one has no normal form, they may differ, but only in who gets the passage as undecided.
4. If the solver runs out of its allowance, I get the passage, marked as undecided. Otherwise I get no passage that my machines can't include.
5. Only an engineer can change the rules. No change that was confirmed is ever lost, nor is a publish or a withdrawal that any editor was told of.
6. No well-formed condition within the limits on lines, names and nesting is refused as too complex.
7. If I take `CONTENTS` after subscribing and after each `RECHECK`, and follow each `CHANGE` and `GONE`, I end up with exactly the passages that are in my manual, at their latest numbers, unless the broker ends my connection.
8. A publish whose text differs from the kept text is never taken for a repeat. Publishing the very same passage twice in a row never sends a second notice or uses a second number, even if two authors do it at once.
9. An editor who has hung up soon stops delaying my contents.

## Other rules
### Connections
- A wrong token, or a line that isn't a command, closes the connection. Blank lines between requests are ignored.
- A connection that begins as a browser's does is closed with no reply. That's TLS, STUN, a line such as `POST / HTTP/1.1` that isn't a command, or one such as `PUBLISH /x HTTP/1.1`, whose name begins with `/`, if its text begins with headers that include `Host:`.
- Four publishes or withdrawals, four subscriptions, four `CONTENTS` and four `FETCH` requests are worked on at a time, and the rest wait their turn. A connection is sent no notices while its own request is waiting or being carried out.

### Subscriptions and notices
- A manual's name belongs to its connection, so two editors may use the same one. To change a subscription and miss nothing, subscribe under another name before ending the old one. No notice for a subscription follows the `OK` that ends it.
- Every editor hears of publishes, withdrawals and changes to the rules in the order that they were saved. A publisher's own subscriptions get the notices too.
- An editor with over 8 MiB of notices waiting gets those, then `BYE behind`, and nothing newer, so their `CONTENTS` or `FETCH` is refused with `ERR down`. Every connection that has a subscription gets `BYE behind` if a change is saved but its notices can't be queued, as when its request runs out of memory.
- An editor who reads nothing for a minute while notices wait is disconnected.

### Option rules
- A rule that would leave no machine buildable is refused, since no passage would then reach anyone.
- A `RULE` sends `RECHECK` even if it's the same as the rule that it replaces.

### Passages
- A passage's text may have no ASCII control character below the space, apart from a tab.
- Towards the 64 MiB, a passage counts its condition as `IF` shows it, and its text with one byte for each line's end. Its name doesn't count.
- A publish or a withdrawal is matched against the rules, the kept passage and the subscriptions that there are when its notices are queued. If a rule or that passage's condition changes during the matching, or whether it has the publish's text, it starts again, and other publishes, withdrawals and changes to the rules wait for it. Subscriptions that were added meanwhile are matched afterwards, and `SUBSCRIBE` can wait for that, but never for the disk.
- Whether a manual had a passage goes by today's rules, and not by what was sent, both for `GONE` and for a repeat. Undecided counts as having it, so a repeat that turns an example into undecided, or the reverse, sends nothing.
- A full disk or a shutdown refuses a repeat, even if its condition is worded the same.
- If an earlier publish of the same passage was left on its way to the disk, as when its request was killed, only the same wording is sure to repeat it.

### Shutdowns
- Once a shutdown has begun, a publish, a withdrawal or a change to the rules that isn't yet on its way to the disk is refused with `ERR down`, and so is a `CONTENTS` that's unfinished.
- Editors have about 3 s to read the notices of the changes that were saved, or 0.2 s if their own request lasts until then. One who doesn't manage it is disconnected with no goodbye.
- An editor gets `BYE behind` in place of `BYE stopping` if they had missed a notice, or if a change may have been saved without its notices, as when the disk is stuck.
