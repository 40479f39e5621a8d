# Notes

## Open questions
- **Should an editor who is offline get a change later?** The spec has editors subscribe over TCP, so a subscription lasts as long as its connection. Only the rules are saved.
- **Who may publish or subscribe?** The spec names only the engineers as a role with a power of its own. So changing the rules takes an engineer's token, and anyone who can reach the port may do the rest.
- **May a condition be refused as too complex?** Two of the spec's rules pull apart: if one wording of a condition runs out of allowance and another is ruled out, they reach different editors. So the solver only sees a normal form, which is the same for every wording. No such form is small for every condition, so a very complex one is refused, and its sender is told.

## Rules that must always hold
1. Every example machine satisfies the passage's condition, the subscription and all the option rules.
2. I never miss a change that a buildable machine in my manual could include. If the broker can't keep me up to date, it ends my connection.
3. Logically equivalent conditions reach the same editors.
4. If the solver runs out of its allowance, I get the passage, marked as undecided. Otherwise I get no passage that my machines can't include.
5. Only an engineer can change the rules, and a change that was confirmed is never lost.

## Other rules
- A wrong token, or a line that isn't a command, closes the connection. Blank lines between requests are ignored.
- A manual's name belongs to its connection, so two editors may use the same one. To change a subscription, unsubscribe first.
- A passage goes to the subscriptions that existed when it was published and still do when it has been matched. Every editor gets passages in the same order. A publisher's own subscriptions get it too.
- No notice for a subscription follows the `OK` that ends it.
- A rule that would leave no machine buildable is refused, since no passage would then reach anyone. If the solver can't tell, the rule is accepted with a warning.
- A passage is matched under the rules that are in force when it's queued for the editors. If they change during the matching, it starts again, so a publisher waits while an engineer loads rules.
- An editor with over 8 MiB of notices waiting gets those, then `BYE behind`, and nothing newer. One who reads nothing for a minute while notices wait is disconnected.
