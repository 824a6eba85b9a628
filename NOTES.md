# Notes

## Open questions
The brief leaves these open. Each says what the app does until the owner decides otherwise.

- **May the programmer see who said what?** No. They get totals and shifts, once a week has closed.
- **Should those counts be held back where they could give someone away?** They aren't, and the harm isn't limited to a small week. A programmer who disables everyone but one listener, and closes a week after she answers, learns from the shifts what she said in the full week before. Disabling only her does the same by subtraction, if all the others come back. README.md has each case, under "Where secrecy stops". Hiding small groups would stop the first, but not subtraction, or a programmer who adds accounts of their own, and it would leave a small panel with no chart.
- **Should listeners be told that?** They are. Their screen says "The station sees counts, with no names, though it could sometimes work out your answers from them".
- **May a song be renamed once it has answers?** Yes, to correct it, and its excerpt can be replaced. But nothing stops a programmer from making it a different song, even during a week, and the locked answers then show under the new name. The alternative is to freeze both once it's been on a list, typos included.
- **Is someone who skips a song among "those answering"?** No. So a song that most people skip because they don't know it is judged by the few who do. The alternative is to count everyone who took part that week.
- **Are "L'amour" and "L’amour" the same song?** No, and nor are names that differ in their inner spaces, so a song that's typed twice has its history split. Counting them as one would first need a way to merge any such pairs that are already saved.
- **Can a listener have their account and answers erased?** No, only disabled. Erasing them would break the rules that answers lock and that totals match the ballots, unless the ballots were kept with no name.
- **Where do the other three kinds of advice begin?** The brief only fixes "more time". README.md has the thresholds that were chosen, and they're in share/advice.stet.
- **Who is on the panel?** Anyone who joins with an email address that's theirs. One person with two addresses gets two voices, so a station that fears that should invite its listeners instead (share/joining.stet).
- **Are the answers of a disabled account counted?** Yes. Otherwise a programmer could read one person's answers by disabling everyone else just before the count. Disabling them before a week opens still has that effect, as above.

## Rules that always hold
Who may do what:
- A **visitor** can join or sign in, and sees nothing else.
- A **listener** answers the open week's songs, and sees their own answers. They never see anyone else's, nor any total or advice, nor a song that hasn't been put to the panel.
- A **programmer** keeps the songs, opens and closes weeks, reads the totals and the advice, and invites or disables listeners. They don't answer, and are never shown who gave an answer, though the counts can let them work it out (see above).
- An **admin** is a programmer who also gives out roles.

Answers:
- Nobody can give, change or take back an answer for someone else.
- A listener has at most one answer for a song in a week, and only for a song on that week's list.
- Answers lock when the week closes, whether its deadline passes or a programmer closes it early.
- A week is counted as it closes, and each of its songs then has totals and shifts that are exactly those of its ballots.
- A closed week never reopens, and its totals never change.
- A week's list has 1 to 40 different songs. It doesn't change once it has opened, and only one week is open at a time.

Advice:
- A song known to fewer than half of those answering is always given more time.
- People who don't know a song never count as disliking it. More of them can only turn the advice into "more time".
- A change from one week to another is only counted among the listeners who answered in both.

## Other rules that a user would notice
- The line-up holds up to 40 songs. It carries over to the next week until a programmer changes it, and no week opens by itself.
- A week closes at midnight in Paris at the end of its last day, which is at most 28 days ahead. That day can be moved until the week closes.
- Weeks are numbered from 1 as they open, and not by the calendar.
- While a week is open, programmers see only how many listeners have answered something.
- Each answer counts as soon as it's given. Someone who skips a song isn't among those answering it.
- A song's latest advice, and the week that it's compared with, come from the last week in which anyone answered for it.
- Advice from fewer than 10 answers is marked "Few answers", but is still given. The chart, the tables of figures and the download show the counts instead.
- Percentages are rounded down, so that none seems to reach a threshold that it has missed.
- A song's chart has its last 8 weeks with answers, and the shifts of any week can be written out under it. A listener's history shows their last 10 answers for each song.
- Two songs can't have the same title and artist, ignoring case. A song's name can always be corrected, but it can't be deleted once it's been on a week's list.
- An excerpt is a recording of up to 5 MB. A listener can hear it once its song has been on a week's list.
- A listener who asks for reminders gets one mail when a week opens. If it's held up until that week is over, it isn't sent. Mail is in both French and English.
- A listener who becomes a programmer can't answer any more, and the answers that they gave still count.
- A closed week downloads as a CSV file of counts, with semicolons where the decimal mark is a comma.
