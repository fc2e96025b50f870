# Reviews

## 2027-01-09, at f79ace8

All of this was in Chromium, on the built page.

### Bug: after a failed save, a tab erases a game that another tab has saved since

It's rare, since it needs storage to be full for one move, but the game that's lost can't be got back.

1. Start a game with a friend in the Meridian, and open the page in a second tab.
2. Fill the site's storage, and play A5 in the first tab. It says "Your changes couldn't be saved on this device."
3. Make room in storage again.
4. In the second tab, paste the link `#cbaken-1_35600490`. That's the ticket's case 1: the Orangery, after E2, B4 and A=B. It opens, and is saved.
5. In the first tab, which still shows the Meridian, play E2.

**Right:** the Orangery game is kept, or goes only after "Give it up". README.md says that an unfinished game that a person has moved in, in any tab, is replaced only after that, and that no tab's move or Undo is saved over a game that it hasn't shown. Its exception is for unsaved moves while storage is full. Here there's room, and the game was saved.

**Seen:** the first tab never shows the Orangery. At step 5 nothing is asked, and both tabs and the save become the Meridian after A5 and E2. The second tab gives no notice, and neither Undo nor a reload brings its game back.

The same happens if step 4 is B4, E4 and BR played by hand, or if step 5 is Undo. To see it:

    stet eval site/src/app.stet <<'END'
    a = open_tab("/"); a.click("New game"); a.click("A friend"); a.click("Start"); b = open_tab("/"); a.set_storage_full(true); a.click("Drive A to floor 5"); wait(2s); a.set_storage_full(false); b.visit("/#cbaken-1_35600490"); wait(2s); before = b.stored(:local, "race"); a.click("Drive E to floor 2"); wait(2s); (before, b.stored(:local, "race"))
    END

### For the owner to decide

- **A made-up link can freeze the page on every visit.** Links have no length limit. One of 10,000 allowed moves opened in 0.7 s, 30,000 in 4 s, and 100,000 in 249 s, on a busy machine. It's then the saved game, so a reload with no link took 164 s. No real game is that long, but anyone can send such a link.
- **A link that can't be saved still leaves the address bar.** With storage full, the page warns that it couldn't save, and a reload gives the earlier game.
- **A crash can lose the latest moves, with no notice.** Killing the browser 2 s after a move lost that move.
- **Back can reopen a link that was passed over.** During an unfinished game, paste one link and leave its question open. Paste a link to a finished game, and press "Give it up". Back then opens the first link in place of the finished game, without asking.
- **At 320 by 568, a lesson's hint is mostly off the screen.** With the page scrolled just far enough to press Hint, its words are above the top. The hinted button is lit and in sight.

### Tried, and found right

- About 1,200 positions against a separate model of the rules, in every hotel, with every rival and either crew first. Each game came by a link and was played on by its marks, and 120 ended, 30 of them in a draw. Floors, scores, moves on offer, draw warnings, winners and saves all agreed, and the page never missed a win at once.
- Links with odd paths, queries, escapes, trailing text and the largest seeds. Links pasted over a question, a dialog, a drag, a lesson or another tab's reply. Copying on plain HTTP, and with the clipboard refused.
- Three tabs at once, a frozen tab, blocked storage, and two tabs moving in the same millisecond, after which both showed the same one move.
- Every mark at the start of each lesson, tapped on nine upright screens from 320 by 568 up, and all nine lessons won by their hints on two of them.
- Double clicks and taps, with and without reduced motion, a held Enter, keys under a question, and drags that leave the hotel or start on a guest.

### What's called proved

Three slips were planted in a scratch copy, and every claim was still proved. None of them is in the program, and README.md now says that these parts are only tested.

- In a lesson that Gold is still winning, Jade takes its first allowed move, and doesn't put the win off.
- A plan credits each ride to the wrong crew.
- A link replaces an unfinished game without asking.
