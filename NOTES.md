# Notes

## Open questions
- **Should a publish be answered if it was sent after a `CONTENTS` that's refused for a close?** The ticket says both that the connection then ends, and that publishes from a client that has closed only its sending side are all answered. So the subscriptions end at once, and the connection ends after its last publish. README.md has the details.

## Rules that must always hold
1. Every example machine satisfies the passage's condition, the subscription and all the option rules.
2. I never miss a change that a buildable machine in my manual could include, however its condition is worded. If the broker can't keep me up to date, it ends my connection.
3. Logically equivalent conditions reach the same editors. If one has no normal form, they may differ, but only in who gets the passage as undecided.
4. If the solver runs out of its allowance, I get the passage, marked as undecided. Otherwise I get no passage that my machines can't include.
5. Only an engineer can change the rules, and a change that was confirmed is never lost.
6. No well-formed condition within the limits on lines, names and nesting is refused as too complex.
7. If I take `CONTENTS` after subscribing and after each `RECHECK`, and follow each `CHANGE` and `GONE`, I end up with exactly the passages that are in my manual, at their latest numbers, whatever others do meanwhile, unless the broker ends my connection.
8. A kept passage that a buildable machine in my manual could include is never reported `GONE`, or left out of my contents.
9. A publish or a withdrawal that was confirmed, or that any editor was told of, is never lost.
10. Publishing the very same passage twice in a row never sends a second notice, or uses a second number, even if two authors do it at once.
11. A publish whose text differs from the kept text is never taken for a repeat, whatever other authors do meanwhile.
12. If a publish changes which machines a passage is for, it takes a new number, and every manual that either condition fits is told, whatever others do meanwhile.
13. If I keep reading, `BYE stopping` never comes before the notice of a saved change, whatever I had asked for.
14. An editor who has hung up soon stops delaying my contents.

## Other rules
- A wrong token, or a line that isn't a command, closes the connection. Blank lines between requests are ignored.
- A connection that begins as a browser's does is closed with no reply. That's TLS, STUN, a line such as `POST / HTTP/1.1` that isn't a command, or one such as `PUBLISH /x HTTP/1.1`, whose name begins with `/`, if its text begins with headers that include `Host:`.
- A passage's text may have no ASCII control character below the space, apart from a tab.
- A manual's name belongs to its connection, so two editors may use the same one. To change a subscription and miss nothing, subscribe under another name before ending the old one.
- Every editor hears of publishes, withdrawals and changes to the rules in the order that they were saved. A publisher's own subscriptions get the notices too.
- No notice for a subscription follows the `OK` that ends it.
- A rule that would leave no machine buildable is refused, since no passage would then reach anyone. If the solver can't tell, the rule is accepted with a warning.
- A publish or a withdrawal is matched against the rules, the kept passage and the subscriptions that there are when its notices are queued. If a rule or that passage's condition changes during the matching, or whether it has the publish's text, it starts again, and other publishes, withdrawals and changes to the rules wait for it. Subscriptions that were added meanwhile are matched afterwards, and `SUBSCRIBE` can wait for that, but never for the disk.
- Whether a manual had a repeat's passage goes by today's rules, and not by what was sent, as it does for `GONE`. Undecided counts as having it, so a change between an example and undecided sends nothing.
- A repeat is saved like any other publish, even if its condition is worded the same, so a full disk or a shutdown refuses it.
- If an earlier publish of the same passage was left on its way to the disk, as when its request was killed, only the same wording is sure to repeat it.
- Towards the 64 MiB, a passage counts its condition as `IF` shows it, and its text with one byte for each line's end. Its name doesn't count.
- A `RULE` takes effect, and so sends `RECHECK`, even if it's the same as the rule that it replaces.
- Four publishes or withdrawals, four subscriptions, four `CONTENTS` and four `FETCH` requests are worked on at a time, and the rest wait their turn. A connection is sent no notices while its own request is waiting or being carried out.
- An editor with over 8 MiB of notices waiting gets those, then `BYE behind`, and nothing newer, so their `CONTENTS` or `FETCH` is refused with `ERR down`. One who reads nothing for a minute while notices wait is disconnected.
- If a change is saved but its notices can't be queued, as when its request runs out of memory, every connection that has a subscription gets `BYE behind`.
- Once a shutdown has begun, a publish, a withdrawal or a change to the rules that isn't yet on its way to the disk is refused with `ERR down`, and so is a `CONTENTS` that's unfinished. Editors have about 3 s to read the notices of the changes that were saved, or 0.2 s if their own request lasts until then, and one who doesn't manage it is disconnected with no goodbye. An editor gets `BYE behind` in place of `BYE stopping` if they had missed a notice, or if a change may have been saved without its notices, as when the disk is stuck.
