# Notes

## Open questions
- **How long a list of variants must the default allowance decide?** If a machine can be only one of many models, it can run out on fairly short ones, even if they share a variant: two lists of 50 with 50 models, of 30 with 100, of 20 with 200, and of 5 with 400. README.md has the table. The editor then gets the passage as undecided. A larger allowance goes further, but it lets each hard match take that much longer and changes who is undecided for other conditions, so that's left to `--allowance`.

## Rules that must always hold
1. Every example machine satisfies the passage's condition, the subscription and all the option rules.
2. I never miss a change that a buildable machine in my manual could include, however its condition is worded. If the broker can't keep me up to date, it ends my connection.
3. Logically equivalent conditions reach the same editors. If one has no normal form, they may differ, but only in who gets the passage as undecided.
4. If the solver runs out of its allowance, I get the passage, marked as undecided. Otherwise I get no passage that my machines can't include.
5. Only an engineer can change the rules, and a change that was confirmed is never lost.
6. No well-formed condition within the limits on lines, names and nesting is refused as too complex.

## Other rules
- A wrong token, or a line that isn't a command, closes the connection. Blank lines between requests are ignored.
- A manual's name belongs to its connection, so two editors may use the same one. To change a subscription and miss nothing, subscribe under another name before ending the old one.
- Every editor gets passages in the same order. A publisher's own subscriptions get it too.
- No notice for a subscription follows the `OK` that ends it.
- A rule that would leave no machine buildable is refused, since no passage would then reach anyone. If the solver can't tell, the rule is accepted with a warning.
- A passage is matched against the rules and the subscriptions that there are when it's queued for the editors. If a rule changes or a subscription is added during the matching, it starts again, and further `RULE`, `DROP` and `SUBSCRIBE` requests wait until it has been queued.
- Four publishes and four subscriptions are worked on at a time, and the rest wait their turn. A connection is sent no notices while its own request is waiting or being carried out.
- An editor with over 8 MiB of notices waiting gets those, then `BYE behind`, and nothing newer. One who reads nothing for a minute while notices wait is disconnected.
- Once a shutdown has begun, a passage that hasn't been queued yet is refused with `ERR down`. Editors have about 3 s to read the notices that were queued, which come before `BYE stopping`.
