# Reviews

## 2027-01-09, at 0673951
I drove the built page in Chromium, and found no wrong answer about who knows what, a split or a join.

- **Against a separate second-by-second model:** 1,500 random steps on 30 small films with ties, odd
  text and up to three versions. After each, I compared the tracks, the table, the bands, the markers,
  the number of notes, and the comparison's labels and time behind. Each of the 57 joins kept every
  version's markers, and was undone and redone exactly.
- **By hand:** the join's refusals and its ten-hour edge, double clicks, keys in dialogs, menus and
  drags, two tabs, replacing a film and getting it back, a file cut short, the last id, full storage,
  and a killed browser. With 600 scenes, 1,200 moments and ten versions, no step took over 3 s.

### Bugs, worst first
Each starts from the sample. A and B are two tabs of one browser.

1. **A form that's left open changes or deletes a different scene or moment, without warning.** In B,
   add a scene "Epilogue". In A, open "Edit scene" on it. In B, press Undo and add a scene "Funeral".
   A's tracks now show "Funeral", and its form still says "Epilogue". In A, press "Delete scene".
   - Right: "Funeral" is left alone. The form's scene has gone, and README says that a form keeps
     what another tab has done.
   - Seen: "Funeral" is deleted, with no question. Saving a length of 0:30 instead trims "Funeral".
   - Moments too: in B, tag one at 4:00, and open its form in A. In B, Undo, and tag another fact at
     20:00. A's form still says "Edit moment in “The clinic”", but "Delete moment" deletes the one in
     "The kitchen", and ticking "It’s the reveal" and saving marks that one.
   - B's Undo is then disabled. A's can bring it back, if anyone notices.
2. **A second film that's set aside stops being offered.** Put a film that the page can't read in its
   storage (I used the sample with `"stet_version": 4`, as after a rollback), reload, and split a
   scene. Do the same with a second such film, under another title. Two banners show. Reload.
   - Right: both are "offered for download until it's discarded" (README).
   - Seen: only the older one is. Discarding that doesn't bring the newer one back. Its text is still
     in the browser's storage, but nothing on the page can download it.
3. **After a crash, the page opens on the wrong version.** Split a scene, wait 12 s, make a version
   "Director", and press "Restore “On the porch”". Kill the browser 1.5 s later, and open the page.
   - Right: "Director", at 33:30. "A page loads on the version that was last opened" (README).
   - Seen, both times: "First cut", at 31:30, so the restore looks lost and the next recut would go to
     the wrong version. Nothing is lost, and one more reload opens "Director".
4. **Two controls erase a save that their tab hasn't heard of.** I wrote B's save to storage with no
   event, as the project's tests do, so for a user the window is short.
   - Drop "Theo signs". B moves Theo's moment in "Sunday dinner" to +1:40, and rewrites its line. A
     presses "It’s meant to be a mystery" on its note. Right: B's changes stay. Seen: the moment is
     back at +1:00, with its old line.
   - A has Cast & facts open. B says that Walter always knew "Walter is dying". A rewords that fact.
     Right: both changes are kept, as README says of forms. Seen: nobody always knew it.
   - In the same way, if B renames Nora to "Ann", A can add a second "Ann", which it otherwise refuses.
5. **A new film follows a fact that nobody picked, and hides its suspense.** Follow "The orchard is
   sold", and start a new film. Add four characters, the facts "One", "Two" and "Three", and a scene.
   Tag a moment that shows "One" to nobody.
   - Right: "All facts", with a band in each of the four lanes, since the followed fact has gone.
   - Seen: the picker has changed to "Three", and there's no band.

### For the owner to decide
- **Join has a refusal that the ticket doesn't list** (README's open question), and it's easy to meet.
  Make a version, add a scene, and join "Last harvest" to it. That's refused, since a new scene is cut
  in every other version. Is that wanted?
- **A join can remove another version's mark, and says nothing.** Mark "Theo signs" as a flashback in
  "Director", and join "The clinic" to it in "First cut". "Director" loses that flashback. README
  allows it. Should it be refused, as other differences between the versions are?
- **The question about deleting a scene can be out of date.** A asks "Delete “The clinic”? 1 tagged
  moment will be deleted too", and B joins it to "Theo signs". A's Delete then takes both scenes and
  two moments. Should it ask again?
- **Undoing a join can move the playhead.** Join "The clinic" to "Theo signs", go to 6:40 and press
  Undo: it's at 5:29. Another tab's join can move it too. Go to 6:20, and move "Last harvest" to the
  start, which takes the playhead to 8:50. When B joins those two, it goes back to 6:20.

## 2027-01-09, at 4ca5f49
A second look at the same code, in Chromium, where the first review didn't go. I found three more
bugs, all on the timeline. None gives a wrong answer about who knows what. I didn't retry the first
review's five.

- **Pointing:** real mouse drags and clicks on films of 11 to 120 scenes, zoomed and not, and
  emulated touch on a phone's screen.
- **About 15,000 random clicks, drags and keys** in two tabs, with forms left open. Nothing panicked,
  and at every twentieth step both tabs listed the saved film's scenes.
- **Files and storage:** both older formats, as files and as saved films. A file with a byte-order
  mark, a repeated id, the wrong encoding or two films in it. Odd titles to download, blocked
  storage, and a tab that was frozen or came back with Back.
- **Typing:** names that contain each other, Japanese input, and each way of closing Cast & facts.
- **A large cast:** with 40 characters, 80 facts, 300 scenes and 1,200 moments, no step took over
  3 s, but playback slowed to about three seconds of film a second. Forty versions can be listed.

### Bugs, worst first
The window is 1440 by 900, unless it's a phone's.

1. **Grabbing the lower half of a clip moves the next scene, if that one is narrow.** Open a film of
   120 one-minute scenes, "Sc 1" to "Sc 120". On the Screen track, press in the middle of the lower
   half of "Sc 10", and drag it about ten scenes to the right.
   - Right: "Sc 10" moves, as it does when it's grabbed by its upper half.
   - Seen: "Sc 11" moves, and "Sc 10" stays. The recut is saved, and clips that narrow show no title
     that would give it away. The Story track does the same. One zoom in cures it for this film.
   - Clicking does it too. Click that spot on "Sc 10", and then on "Sc 20". Neither opens, and
     "Sc 11" has moved to after "Sc 21".
   - In the sample, split "Sunday dinner" at 7:35. Grab "Theo signs" by its handle, 6 px from the
     clip's right edge, and drag it to the start. The five-second "Sunday dinner" goes there instead.
2. **Of two moments in one second, the monitor never shows the first.** In the sample, go to 17:10,
   and tag a moment that shows "Walter is dying" to nobody. Click the link on Nora's missing setup,
   "17:10 Survey stakes".
   - Right: Nora's moment can be seen, with Nora, Theo and her line. One speech that gives away two
     facts has to be tagged as two moments, and tagging twice at the playhead puts them in one second.
   - Seen: an empty stage, with the new moment's line. Playing through 17:10 never shows hers either.
     The new marker covers hers, so her "!" seems to be on "Walter is dying", which has no note. The
     scene panel does list both.
3. **Scrubbing near the ruler's left edge throws the playhead back by minutes.** In the sample, go to
   20:00, and zoom in twice. Press on the ruler 30 px right of the rows' names, and slide slowly left.
   - Right: the playhead stays under the pointer, which is still on the ruler, at about 2 px a second.
   - Seen: in the last 10 px, moves of 2 px read 16:47, 13:33, 10:18, 7:02, 3:46 and 0:29. A move of
     1 px to the right there also goes back, from 16:46 to 13:32.
   - On a phone 390 px wide it needs no zoom, and the strip is about 25 px. A finger that slid 16 px
     went from 16:22 to 0:24.

### For the owner to decide
- **A failed save is reported only once.** Fill the browser's storage, split a scene, and dismiss
  "Your changes couldn't be saved on this device". Two more splits bring no notice, and a reload
  loses all three without asking. Should the page keep warning, or ask before it's left?
- **Typing a whole name and Enter can pick someone else.** Add "Joanna" and then "Ann". Under "Who's
  there", type "Ann" and press Enter: Joanna is added, since she's listed first. Should an exact match
  come first?
- **Deleting a character asks nothing unless she tells or relies on something.** One who was present
  at 20 moments went at one click, with no message. Undo is out of reach until Cast & facts is
  closed. Should it ask, as it does for a scene with moments?
- **"It’s meant to be a mystery" changes every version, and doesn't say so.** In a new version, drop
  "Theo signs", and press that button on the note for "Sunday dinner". "First cut" gains a "Secret
  given away". Moments are shared, but the Restore buttons beside it change only the open version.
- **Some titles don't download.** One of 90 Japanese characters, which is too long for a file's name,
  gave no file and no message from the page. "..." gave a file called "json", with no extension.
  Should the page choose a safe name?
