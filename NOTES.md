# Notes

## Open questions
SPEC.md is a brief, so these are decided here until the owner says otherwise.

1. **What do the airlines' messages look like?** No samples were given. The library reads one format of its own, and the airline's profile supplies the codes and the conventions.
2. **Does restating a cabin's figure restate its special meals?** No, since that would drop a kosher meal without anyone having said so. A replacement restates just the counts that it names. `ONLY` says that a cabin has no other special meals.
3. **Is a cabin confirmed when only some of its counts were restated after a missing amendment?** No. Its trays couldn't be shown to add up, and the lost amendment may have ordered a special meal that nothing else mentions. The cabin is held, and the counts that stand are reported with it.
4. **What if two amendments have the same number and say different things?** Neither is trusted. The number is reported as disputed, and blocks counts as a missing one does.
5. **How is a lost last amendment noticed?** The messages can't show it. The caller may pass the highest number that it knows was sent, and the confirmation names the last amendment that it covers.

## Rules that must always hold
1. Ordinary and special trays add up exactly to each cabin's confirmed total, and no number of trays is negative.
2. Special meals are counted once, inside the airline's figure or on top of it, as its profile says.
3. An amendment repeated under the same number is applied once, and the order of arrival changes nothing.
4. A missing amendment blocks every count that no later replacement has restated. Whatever it turns out to say, what was confirmed without it is still right.
5. No meal is dropped silently. Every cabin that was ordered is confirmed or held, and a message that can't be read in full is refused.
6. Crew trays never count toward a passenger cabin.
