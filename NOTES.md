# Notes

## Rules that must always hold
These hold for both versions of the protocol.
1. A server whose clock is before 1 January 2025 at 00:00 UTC sends nothing. From then on it answers every request, and every request with no fault gets a schedule, even on days when the sun doesn't rise or doesn't set. I get status 7 exactly when my request has no other fault, a rule with a weekday mixes the clock and the sun, and my standard or my summer clock is more than 240 minutes from mean solar time, whatever the season.
2. Nobody can use the server to flood me: a reply is never larger than its request.
3. My switch's changes alternate between on and off, in time order, starting from its present state.
4. My reply has every change that fits, up to 180 days ahead.
5. My switch is told to ask again before its schedule runs out. If it does as README.md says, it goes off when that runs out with no new one.
6. My light is on exactly when one of my rules says so, however they overlap, and no change is left out. A skipped period never switches my lamp on or off. It can only keep a lit lamp on, so that at home, marking a rule never opens a gap of under twenty minutes in light that would be unbroken without marks.
7. A rule that I've marked "skip it when it's short" lights for ten minutes or more, or is skipped, on vacation too.
8. A sunset later than my rule's ending time never leaves the light on all night. The rule is over by that time, or on vacation, within the variation of it.
9. Asking again never changes my schedule, even on vacation. A vacation moves each change by no more than I allowed, and never adds or drops one. It never makes a lit period more than five thirds as long as my rules asked.
10. With one unchanged request, my clock times follow my household's clocks on every date, as that request describes them. A clock change never lights a rule twice for one date, or opens a gap between rules that meet at a clock time, unless skipped periods then fill twenty minutes or more in a row.

## Other rules that a user would notice
- Sunrise and sunset are when the sun's upper edge meets a level horizon at sea level. Hills and height are ignored.
- A date on which the sun is down at solar noon counts as polar night. Near a pole it can rise or set at any hour, so that can put a sunrise or a sunset half a day out within 6 km of one, and about two hours out at 22 km.
- Shifts apply to a polar stand-in too. So "half an hour before sunset until sunrise" lights half an hour of each night under the midnight sun.
- The line about a clock that's before 2025 is only written at the start. If the clock is put back that far later, the server goes silent without one.
- A change at the very second of a request is part of the present state.
- A request with several faults is told of the first in this order: version, size, offset, location, daylight saving, and then its rules or their number. So an offset of 841 gets status 4, whatever its saving.
- A rule with no weekdays is accepted and does nothing. With no rules, the light is off.
