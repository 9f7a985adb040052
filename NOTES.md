# Notes

## Open questions
- **Daylight saving.** The spec gives a clock offset and no time zone, so one offset holds for a whole reply. The switch has to ask again when its offset changes. Should it be able to announce a coming change?
- **Which day does a rule end on?** "Sunset until 01:00" means tomorrow, and "sunset until 21:00" never does. We decide by how the rule is worded, with noon as the divide, and never by where the sun happens to be that day.
- **What stands in for a missing sunrise or sunset?** We use solar noon in polar night, and solar midnight under the midnight sun, since that's where the real ones were heading. Would the maker prefer fixed times?
- **Privacy.** The spec has no keys, so nothing is signed or encrypted. Someone on the path can read a home's location, see that it's in vacation mode, and forge a reply.

## Rules that must always hold
1. My switch's changes alternate between on and off, in time order, starting from its present state.
2. My light is on exactly when one of my rules says so, however they overlap. No change is skipped.
3. A sunset later than my rule's ending time never leaves the light on all night.
4. I get a schedule on days when the sun doesn't rise or doesn't set.
5. Asking again never changes my schedule, even on vacation. A vacation moves each change by no more than I allowed, and never adds or drops one.
6. My switch is told to ask again before its schedule runs out.
7. Nobody can use the server to flood me: a reply is never larger than its request.

## Other rules that a user would notice
- Sunrise and sunset are when the sun's upper edge meets a level horizon at sea level. Hills and height are ignored.
- A date on which the sun is down at solar noon counts as polar night. At a pole itself, where it rises and sets once a year at any hour, that can put those two up to half a day out.
- Shifts apply to a polar stand-in too. So "half an hour before sunset until sunrise" lights half an hour of each night under the midnight sun.
- A change at the very second of a request is part of the present state.
- A rule with no weekdays is accepted and does nothing. With no rules, the light is off.
- A vacation varies the periods after they're merged, so rules that touch never open a gap. A change moves at most a third of the way into the period or gap beside it. So a short one can't shrink much, but it can grow by the whole variation at each end.
