# Notes

## Open questions
- **How long a list of variants must the default allowance decide?** If a machine can be only one of many models, it can run out on fairly short ones, even if they share a variant: two lists of 50 with 50 models, of 30 with 100, of 20 with 200, and of 5 with 400. README.md has the table. The editor then gets the passage as undecided. A larger allowance goes further, but it lets each hard match take that much longer and changes who is undecided for other conditions, so that's left to `--allowance`.
- **Should an option have to be declared?** Any run of words is an option today, so a misspelt one in a rule is accepted and constrains nothing, and `heated tank without export motor` is one option. Editors then get passages that they don't need, with an example that names it. Refusing options that engineers haven't listed would catch that, but they'd have to keep the list.
- **Should the quotas also bound memory and startup?** They allow extremes. 2,000 subscriptions of the most complex kind take about 2 GB, and once memory is short, every publish gets `ERR full`. A publish to 2,000 editors needs as much if the rules put 1 MiB of options in every example, and without it the publisher's connection is reset. 3,000 rules that have no normal form take a minute to load. Tighter quotas would refuse some conditions that are accepted today.

## Rules that must always hold
1. Every example machine satisfies the passage's condition, the subscription and all the option rules.
2. I never miss a change that a buildable machine in my manual could include, however its condition is worded. If the broker can't keep me up to date, it ends my connection.
3. Logically equivalent conditions reach the same editors. If one has no normal form, they may differ, but only in who gets the passage as undecided.
4. If the solver runs out of its allowance, I get the passage, marked as undecided. Otherwise I get no passage that my machines can't include.
5. Only an engineer can change the rules, and a change that was confirmed is never lost.
6. No well-formed condition within the limits on lines, names and nesting is refused as too complex.

## Other rules
- A wrong token, or a line that isn't a command, closes the connection. Blank lines between requests are ignored.
- A passage's text may have no ASCII control character below the space, apart from a tab.
- A manual's name belongs to its connection, so two editors may use the same one. To change a subscription and miss nothing, subscribe under another name before ending the old one.
- Every editor gets passages in the same order. A publisher's own subscriptions get it too.
- No notice for a subscription follows the `OK` that ends it.
- A rule that would leave no machine buildable is refused, since no passage would then reach anyone. If the solver can't tell, the rule is accepted with a warning.
- A passage is matched against the rules and the subscriptions that there are when it's queued for the editors. If a rule changes or a subscription is added during the matching, it starts again, and further `RULE`, `DROP` and `SUBSCRIBE` requests wait until it has been queued.
- Four publishes and four subscriptions are worked on at a time, and the rest wait their turn. A connection is sent no notices while its own request is waiting or being carried out.
- An editor with over 8 MiB of notices waiting gets those, then `BYE behind`, and nothing newer. One who reads nothing for a minute while notices wait is disconnected.
- Once a shutdown has begun, a passage that hasn't been queued yet is refused with `ERR down`. Editors have about 3 s to read the notices that were queued, which come before `BYE stopping`.
