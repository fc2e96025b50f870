# Reviews

The three bugs below have been fixed, and so have the link that froze the page and the drag that went on. The owner has let the other points stand.

## 2027-01-09, at f79ace8

All of this was in Chromium, on the built page.

### Bug: after a failed save, a tab erases a game that another tab has saved since

It's rare, since it needs storage to be full for one move, but the game that's lost can't be got back.

1. Start a game with a friend in the Meridian, and open the page in a second tab.
2. Fill the site's storage, and play A5 in the first tab. It says "Your changes couldn't be saved on this device."
3. Make room in storage again.
4. In the second tab, paste the link `#cbaken-1_35600490`. That's the ticket's case 1: the Orangery, after E2, B4 and A=B. It opens, and is saved.
5. In the first tab, which still shows the Meridian, play E2.

**Right:** the Orangery game is kept, or goes only after "Give it up". README.md says that an unfinished game that a person has moved in, in any tab, is replaced only after that, and that no tab's move or Undo is saved over a game that it hasn't shown. Its exception is for unsaved moves while storage is full. Here there's room, and the game was saved.

**Seen:** the first tab never shows the Orangery. At step 5 nothing is asked, and both tabs and the save become the Meridian after A5 and E2. The second tab gives no notice, and neither Undo nor a reload brings its game back.

The same happens if step 4 is B4, E4 and BR played by hand, or if step 5 is Undo. To see it:

    stet eval site/src/app.stet <<'END'
    a = open_tab("/"); a.click("New game"); a.click("A friend"); a.click("Start"); b = open_tab("/"); a.set_storage_full(true); a.click("Drive A to floor 5"); wait(2s); a.set_storage_full(false); b.visit("/#cbaken-1_35600490"); wait(2s); before = b.stored(:local, "race"); a.click("Drive E to floor 2"); wait(2s); (before, b.stored(:local, "race"))
    END

### For the owner to decide

- **A made-up link can freeze the page on every visit.** Links have no length limit. One of 10,000 allowed moves opened in 0.7 s, 30,000 in 4 s, and 100,000 in 249 s, on a busy machine. It's then the saved game, so a reload with no link took 164 s. No real game is that long, but anyone can send such a link.
- **A link that can't be saved still leaves the address bar.** With storage full, the page warns that it couldn't save, and a reload gives the earlier game.
- **A crash can lose the latest moves, with no notice.** Killing the browser 2 s after a move lost that move.
- **Back can reopen a link that was passed over.** During an unfinished game, paste one link and leave its question open. Paste a link to a finished game, and press "Give it up". Back then opens the first link in place of the finished game, without asking.
- **At 320 by 568, a lesson's hint is mostly off the screen.** With the page scrolled just far enough to press Hint, its words are above the top. The hinted button is lit and in sight.

### Tried, and found right

- About 1,200 positions against a separate model of the rules, in every hotel, with every rival and either crew first. Each game came by a link and was played on by its marks, and 120 ended, 30 of them in a draw. Floors, scores, moves on offer, draw warnings, winners and saves all agreed, and the page never missed a win at once.
- Links with odd paths, queries, escapes, trailing text and the largest seeds. Links pasted over a question, a dialog, a drag, a lesson or another tab's reply. Copying on plain HTTP, and with the clipboard refused.
- Three tabs at once, a frozen tab, blocked storage, and two tabs moving in the same millisecond, after which both showed the same one move.
- Every mark at the start of each lesson, tapped on nine upright screens from 320 by 568 up, and all nine lessons won by their hints on two of them.
- Double clicks and taps, with and without reduced motion, a held Enter, keys under a question, and drags that leave the hotel or start on a guest.

### What's called proved

Three slips were planted in a scratch copy, and every claim was still proved. None of them is in the program, and README.md now says that these parts are only tested.

- In a lesson that Gold is still winning, Jade takes its first allowed move, and doesn't put the win off.
- A plan credits each ride to the wrong crew.
- A link replaces an unfinished game without asking.

## 2027-01-09, a second look, at e0fa1cd

The code is the same as above, so that bug is still open. This was in Chromium too, on the built page. Both new bugs are rare, and need two tabs.

### Bug: after one failed save, a tab's later stars are lost, though there's room for them

1. Open the page in two tabs, and fill the site's storage.
2. In the first, solve lesson 1 by BL. It says "Your changes couldn't be saved on this device." Press "Dismiss", and make room in storage again.
3. In the second, solve lesson 2 by B4. Its star is saved.
4. In the first, solve lesson 3 by C4 and CR. Open the list, and then reload.

**Right:** lessons 1, 2 and 3 have stars, as they do if lesson 2 is solved before storage fills. README.md says that ticks and stars are kept between visits and shared by all tabs, and lesson 3 was solved with room to spare.

**Seen:** the card says "3 to 1, with a star", with no warning. The list has stars for 1 and 3, but none for 2. After the reload it has only 2's. A star for lesson 5, earned before reloading, was lost too, though a move in that tab's game was saved. Without "Dismiss", the old warning stays up and the same stars are lost. This prints the card, whether there's a warning, and the save:

    stet eval site/src/app.stet <<'END'
    a = open_tab("/"); b = open_tab("/"); a.click("Bell"); a.set_storage_full(true); a.click("Lessons"); a.click(css("#lesson-1")); a.click("Drive B to the lobby"); wait(3s); a.click("Dismiss"); a.set_storage_full(false); b.click("Lessons"); b.click(css("#lesson-2")); b.click("Drive B to floor 4"); wait(3s); a.click("Lessons"); a.click(css("#lesson-3")); a.click("Drive C to floor 4"); wait(5s); a.click("Drive C to the roof"); wait(3s); (a.texts(css(".result p")), a.has_text(css("body"), "couldn't be saved"), a.stored(:local, "lessons"))
    END

### Bug: the manager's reply erases what another window saves while it's thinking

Storage needn't be full, but the moment is short, so a script did the pressing. Both windows were in sight, with reduced motion.

1. Open `#aadsael-1_db8c07a8`, which is the Meridian against the manager, after A>F, F2, B4 and E4. Open the page in a second window too.
2. In the first, play A4. In the second, paste `#cbaken-1_35600490`, the Orangery after E2, B4 and A=B.
3. Press "Give it up" there 0.46 to 0.54 s after A4, while the first window is working out its reply.

**Right:** both windows show the Orangery, as they do if the press comes a little sooner or later. README.md says that no tab's move is saved over a game that it hasn't shown, except for two "within a few milliseconds".

**Seen:** the Orangery is saved, and up to 99 ms later the reply is saved over it. Both windows end in the Meridian game that was given up, with six moves and no notice, and the link has left the address bar. An Undo in place of the link was overwritten 123 ms after it was saved. The gap is longer in a harder position or on a slower machine. After A5 in the opening it was 6 ms, and 93 ms with the processor slowed six times.

### For the owner to decide

- **A drag whose release is never reported goes on.** After a press on car A, a pointer that moves with no button down still pulls the pair, the marks stay hidden, and the next click on the hotel makes that drive. The events were made by a script. Whether a context menu or a change of window loses a release like this wasn't tried.

### Tried, and found right

- 498 replies, in every hotel and at every strength, against a separate search. Each was within its strength's margin of the best move. Of the plans that followed, 457 had a journey, and each ran without a gap to the roof and crossed only by bridges. Every checked stop was right.
- All 172 lines that can be played in the nine lessons, on the page, against a separate solver. The floors, verdicts and numbers of moves agreed, and no game was saved.
- The slowest position that a minute's search of random games could find for the manager. Its reply took 0.25 s, and its plan 0.2 s.
- About 2,400 random clicks, taps, keys and drags, with a key, a second finger or a turn of the screen in mid-drag. Nothing panicked or stuck, and the picture agreed with the save.
- The browser's own sound, by watching the notes that were started. A bell that came before any click was dropped and never sounded later, a dead heat rang both bells, and the switch silenced them.
- Shortcuts under each dialog, also after tabbing out of it, and with Caps Lock, Ctrl or Alt. Enter held on Undo. "Start" is never where "Give it up" appears, at 18 sizes of window.
- Coming back by Back after another tab has moved, a window minimized in mid-move, and the page winning while the Rules are open.
- High contrast, 24 px type, and a tap's preview in a game on phones either way up.
