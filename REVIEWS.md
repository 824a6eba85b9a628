# Reviews

## 2027-01-09, at a2c3a65
I found one small bug. I found no wrong total, advice, place or proposal, and nobody could see or change what isn't theirs.

### What I tried
- **The playlist, against a model of my own,** on the built server: 5,000 random steps over 392 weeks, with 302 undos, full line-ups, retests and 28 `kill -9`s. Places, rests, proposals and the line-up always matched.
- **The count:** 8 weeks of 40 songs, with 12 listeners answering at once and 3,000 songs in the library. Every total and shift matched a recount. A deadline that passed while the server was down was counted at the restart.
- **Two people, and repeats:** held-up, offline and lost requests for Undo, Accept, Accept all, Open and answers. A dialog left open across an undo or a new week. Double clicks and double taps in Chromium.
- **Strangers:** a visitor, a listener, a disabled listener and a demoted programmer on calls that aren't theirs, and a programmer acting on an admin. An undo sent nothing to a listener's open page.
- **Edges:** blank, invisible, accented and longest names, rests of 0 and 13 weeks, far dates, sound files of nine kinds and at 5 MB, a browser in Tahiti, and 157 proposals in French on a phone.

### Bugs
**1. "Accept all" is refused after an undo has brought a proposal back.** This is minor, since nothing is lost and a second press works.
- *Input:* two weeks give proposals for A and C, and a programmer has the Playlist screen open. A colleague drops C, and undoes that a few seconds later. The screen shows the same two proposals as before. The programmer waits 15 seconds, and presses "Accept all".
- *Right answer:* both are accepted. NOTES.md says that "Accept all" isn't refused "because a proposal went and an undo brought it back".
- *What it did:* it decided nothing, and said "That wasn't saved, because this has changed since you opened it." I saw this in Chromium on the built server, and in a scene.

### For the owner to decide
I saw each of these. The rules allow them, but they could hurt someone.
1. **One mailbox can be a whole panel.** ann+0@example.com to ann+9@example.com all joined, and many mail services deliver those to one person. Their answers alone, over two weeks, got Dropped proposed for a song. NOTES.md allows two voices for two addresses, but these cost nothing to make.
2. **A programmer can work out a listener's answers,** as README.md says. Ten answered week 2, and one answered week 3. The report gave her "dislike" in week 3 and her "tired" in week 2, and the server's log names the account that answered.
3. **A late "Accept" can drop a song that few know.** Dropped was proposed for C. The press was held up while week 3 closed, in which 1 of 10 knew C, so the proposal had gone when it arrived. C was dropped with no warning, though "Accept all" is refused in that case. It can only be undone until the next week opens.
4. **"Delete" removes a song from the playlist without saying so.** While one programmer was asked "Delete “Solo” from the library?", a colleague gave it Heavy rotation. The song and that decision were deleted, and there's no undo. This needs a song that no week has listed.
5. **The playlist's download alters some real names.** The artists -M- and +44 come out as `'-M-` and `'+44`, and the titles True and 3/4 as `'True` and `'3/4`. That stops a spreadsheet from misreading them, but scheduling software wouldn't match them. Neither README.md nor NOTES.md mentions it.

### What's called proved
I planted these slips in a copy, and `stet prove` still passed. None is in the program, and README.md now says that these parts are only tested.
- A decision forgets that it took the song off the line-up, so its undo doesn't put it back.
- "Accept all" saves each decision twice, so an undo brings nothing back. Or it takes every accepted song off the line-up.
- A listener's questions tell which songs are on the line-up, and so give away a drop or an undo at once.
- The library, the playlist and a song's page give every song the same place.
- A week lists only the first song of the line-up.
