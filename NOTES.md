# Notes

## Open questions
The brief leaves these open. Each says what the app does until the owner decides otherwise.

- **May the programmer see who said what?** No. They get totals, once a week has closed. Totals can still give someone away, as when only one person answers, or everyone agrees.
- **Where do the other three kinds of advice begin?** The brief only fixes "more time". README.md has the thresholds that were chosen, and they're all in share/advice.stet.
- **Who is on the panel?** Anyone who joins with an email address that's theirs. One person with two addresses gets two voices, so a station that fears that should invite its listeners instead (share/joining.stet).
- **Are the answers of a disabled account counted?** Yes. Otherwise a programmer could read one person's answers by disabling everyone else just before the count.

## Rules that always hold
Who may do what:
- A **visitor** can join or sign in, and sees nothing else.
- A **listener** answers the open week's songs, and sees their own answers. They never see anyone else's, nor any total or advice, nor a song that hasn't been put to the panel.
- A **programmer** keeps the songs, opens and closes weeks, reads the totals and the advice, and invites or disables listeners. They don't answer, and are never shown who gave an answer.
- An **admin** is a programmer who also gives out roles.

Answers:
- Nobody can give, change or take back an answer for someone else.
- A listener has at most one answer for a song in a week, and only for a song on that week's list.
- Answers lock when the week closes, whether its deadline passes or a programmer closes it early.
- A closed week never reopens, and its totals never change.
- A week's list doesn't change once it has opened, and only one week is open at a time.

Advice:
- A song known to fewer than half of those answering is always given more time.
- People who don't know a song never count as disliking it. More of them can only turn the advice into "more time".
- A change from one week to another is only counted among the listeners who answered in both.
