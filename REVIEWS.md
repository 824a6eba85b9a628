# Reviews

## 2027-01-09, at a2c3a65
I found one small bug. I found no wrong total, advice, place or proposal, and nobody could see or change what isn't theirs.

### What I tried
- **The playlist, against a model of my own,** on the built server: 5,000 random steps over 392 weeks, with 302 undos, full line-ups, retests and 28 `kill -9`s. Places, rests, proposals and the line-up always matched.
- **The count:** 8 weeks of 40 songs, with 12 listeners answering at once and 3,000 songs in the library. Every total and shift matched a recount. A deadline that passed while the server was down was counted at the restart.
- **Two people, and repeats:** held-up, offline and lost requests for Undo, Accept, Accept all, Open and answers. A dialog left open across an undo or a new week. Double clicks and double taps in Chromium.
- **Strangers:** a visitor, a listener, a disabled listener and a demoted programmer on calls that aren't theirs, and a programmer acting on an admin. An undo sent nothing to a listener's open page.
- **Edges:** blank, invisible, accented and longest names, rests of 0 and 13 weeks, far dates, sound files of nine kinds and at 5 MB, a browser in Tahiti, and 157 proposals in French on a phone.

### Bugs
**1. "Accept all" is refused after an undo has brought a proposal back.** This is minor, since nothing is lost and a second press works.
- *Input:* two weeks give proposals for A and C, and a programmer has the Playlist screen open. A colleague drops C, and undoes that a few seconds later. The screen shows the same two proposals as before. The programmer waits 15 seconds, and presses "Accept all".
- *Right answer:* both are accepted. NOTES.md says that "Accept all" isn't refused "because a proposal went and an undo brought it back".
- *What it did:* it decided nothing, and said "That wasn't saved, because this has changed since you opened it." I saw this in Chromium on the built server, and in a scene.

### For the owner to decide
I saw each of these. The rules allow them, but they could hurt someone.
1. **One mailbox can be a whole panel.** ann+0@example.com to ann+9@example.com all joined, and many mail services deliver those to one person. Their answers alone, over two weeks, got Dropped proposed for a song. NOTES.md allows two voices for two addresses, but these cost nothing to make.
2. **A programmer can work out a listener's answers,** as README.md says. Ten answered week 2, and one answered week 3. The report gave her "dislike" in week 3 and her "tired" in week 2, and the server's log names the account that answered.
3. **A late "Accept" can drop a song that few know.** Dropped was proposed for C. The press was held up while week 3 closed, in which 1 of 10 knew C, so the proposal had gone when it arrived. C was dropped with no warning, though "Accept all" is refused in that case. It can only be undone until the next week opens.
4. **"Delete" removes a song from the playlist without saying so.** While one programmer was asked "Delete “Solo” from the library?", a colleague gave it Heavy rotation. The song and that decision were deleted, and there's no undo. This needs a song that no week has listed.
5. **The playlist's download alters some real names.** The artists -M- and +44 come out as `'-M-` and `'+44`, and the titles True and 3/4 as `'True` and `'3/4`. That stops a spreadsheet from misreading them, but scheduling software wouldn't match them. Neither README.md nor NOTES.md mentions it.

### What's called proved
I planted these slips in a copy, and `stet prove` still passed. None is in the program, and README.md now says that these parts are only tested.
- A decision forgets that it took the song off the line-up, so its undo doesn't put it back.
- "Accept all" saves each decision twice, so an undo brings nothing back. Or it takes every accepted song off the line-up.
- A listener's questions tell which songs are on the line-up, and so give away a drop or an undo at once.
- The library, the playlist and a song's page give every song the same place.
- A week lists only the first song of the line-up.

## 2027-01-09, a second review, at dab702e
I looked where the review above didn't: getting around the page, replacing excerpts, accounts, mail, a large panel and damaged data. I found three bugs, all on the page. I found no wrong total or shift, and nobody could see or change what isn't theirs.

### What I tried
- **The page, in Chromium on the built server:** each screen as a visitor, a listener and an admin. Searching and paging the tables in French, a chart of 30 weeks, two programmers editing one deadline or name, and a week's download with quotes, separators and line breaks in its titles.
- **A listener's phone:** 50 quick answers on a slow link were all saved. In a 48-second outage, each answer that was lost got a notice. When someone else signed in, nothing carried over to them.
- **Accounts:** invitations that were used twice, withdrawn or taken over by a lower role, a password reset, addresses with capitals and accents, odd names, and a programmer demoted or disabled with a page open.
- **A panel of 2,000,** on the release build: 4 weeks of 40 songs, with 284,000 answers. Every total and shift matched a recount, and a week closed in under 0.1 s. With 80 mailboxes refusing, the other 1,920 each had one reminder within 4 s. Answers stayed quick while 500 listeners' scripts followed changes as the page does.
- **Stored data:** the server refuses to start on a journal that's cut short, altered or missing, or on a folder that's in use. A week also closes at midnight in Paris on the day that summer time ends.
- **Not tried:** backups, since this machine lacks the tool that `stet deploy docker` needs.

### Bugs
**1. A listener's "This week" tab doesn't work.** This affects every listener, and on a phone it's one of their two tabs.
- *Input:* sign in as a listener, press "My answers", and then press "This week", or "Cette semaine" in French.
- *Right answer:* the week's songs are shown, since that tab is how a listener goes back to answering.
- *What it did:* it stayed on "My answers", with no message. The page panicked with "this link has data that doesn't fit in its address, such as an empty part of its path". The tab has no address on any of a listener's screens. The logo and a programmer's tabs do work. I saw this at 390 and 1,280 pixels, on the release build too, and in a scene, where `joined("ann").open_tab("/history").click("This week")` panics.

**2. An excerpt that was chosen by mistake can overwrite the one that corrected it.**
- *Input:* on a link that uploads 250 KB a second, a programmer chooses a 4 MB file on a song's page. Three seconds later, while that's still being sent, they press "Add an excerpt" again and choose the right one, of 160 KB.
- *Right answer:* the song keeps the file that was chosen last, since NOTES.md says that an excerpt "can be replaced at any time". Or else the page refuses the second file.
- *What it did:* it saved the second file, and showed its player. The first upload and its "Cancel" disappeared from the page, but it went on. When it ended it replaced the second, with no message, so the song was left with the wrong recording.

**3. A replaced excerpt goes on playing the old recording.** The server has the new one, and a reload mends it.
- *Input:* a song in the open week has a 10-second excerpt, which a programmer and a listener have each played. The programmer presses "Remove the excerpt", and adds one of 20 seconds. Both press play again, without reloading.
- *Right answer:* both hear the new one, by the same rule in NOTES.md.
- *What it did:* both got the old 10 seconds in Chromium. So to the programmer the replacement seems to have failed, and the listener may answer about the wrong recording. In another try, leaving the screen and coming back didn't help either of them. The listener's page did play the new one when I tried again a minute later.

### For the owner to decide
I saw each of these. No rule forbids them, but they could hurt someone.
1. **A disabled admin's invitations still work.** An admin invited a second address as an admin, and was then disabled. That link still made a working admin, who can disable the others. The Panel screen lists the invitation, but not who sent it.
2. **Listeners are sent an excerpt's file name.** One that was uploaded as "Minuit - à retirer S12.wav" is sent to them under that name. Nothing warns the programmer, whose file names may hold notes on the playlist.
3. **"Remove the excerpt" can remove a colleague's new one.** While one programmer was being asked to confirm, another replaced the excerpt. The new one was removed, with no word that it had changed.
4. **A stranger's long name pushes the Panel screen's columns out of view.** After someone joined with a name of 100 W's, everyone's address, role and menu could only be reached by scrolling the table sideways, even at 1,280 pixels.
