# Reviews

## 2027-01-09, at 0673951
I drove the built page in Chromium, and found no wrong answer about who knows what, a split or a join.

- **Against a separate second-by-second model:** 1,500 random steps on 30 small films with ties, odd
  text and up to three versions. After each, I compared the tracks, the table, the bands, the markers,
  the number of notes, and the comparison's labels and time behind. Each of the 57 joins kept every
  version's markers, and was undone and redone exactly.
- **By hand:** the join's refusals and its ten-hour edge, double clicks, keys in dialogs, menus and
  drags, two tabs, replacing a film and getting it back, a file cut short, the last id, full storage,
  and a killed browser. With 600 scenes, 1,200 moments and ten versions, no step took over 3 s.

### Bugs, worst first
Each starts from the sample. A and B are two tabs of one browser.

1. **A form that's left open changes or deletes a different scene or moment, without warning.** In B,
   add a scene "Epilogue". In A, open "Edit scene" on it. In B, press Undo and add a scene "Funeral".
   A's tracks now show "Funeral", and its form still says "Epilogue". In A, press "Delete scene".
   - Right: "Funeral" is left alone. The form's scene has gone, and README says that a form keeps
     what another tab has done.
   - Seen: "Funeral" is deleted, with no question. Saving a length of 0:30 instead trims "Funeral".
   - Moments too: in B, tag one at 4:00, and open its form in A. In B, Undo, and tag another fact at
     20:00. A's form still says "Edit moment in “The clinic”", but "Delete moment" deletes the one in
     "The kitchen", and ticking "It’s the reveal" and saving marks that one.
   - B's Undo is then disabled. A's can bring it back, if anyone notices.
2. **A second film that's set aside stops being offered.** Put a film that the page can't read in its
   storage (I used the sample with `"stet_version": 4`, as after a rollback), reload, and split a
   scene. Do the same with a second such film, under another title. Two banners show. Reload.
   - Right: both are "offered for download until it's discarded" (README).
   - Seen: only the older one is. Discarding that doesn't bring the newer one back. Its text is still
     in the browser's storage, but nothing on the page can download it.
3. **After a crash, the page opens on the wrong version.** Split a scene, wait 12 s, make a version
   "Director", and press "Restore “On the porch”". Kill the browser 1.5 s later, and open the page.
   - Right: "Director", at 33:30. "A page loads on the version that was last opened" (README).
   - Seen, both times: "First cut", at 31:30, so the restore looks lost and the next recut would go to
     the wrong version. Nothing is lost, and one more reload opens "Director".
4. **Two controls erase a save that their tab hasn't heard of.** I wrote B's save to storage with no
   event, as the project's tests do, so for a user the window is short.
   - Drop "Theo signs". B moves Theo's moment in "Sunday dinner" to +1:40, and rewrites its line. A
     presses "It’s meant to be a mystery" on its note. Right: B's changes stay. Seen: the moment is
     back at +1:00, with its old line.
   - A has Cast & facts open. B says that Walter always knew "Walter is dying". A rewords that fact.
     Right: both changes are kept, as README says of forms. Seen: nobody always knew it.
   - In the same way, if B renames Nora to "Ann", A can add a second "Ann", which it otherwise refuses.
5. **A new film follows a fact that nobody picked, and hides its suspense.** Follow "The orchard is
   sold", and start a new film. Add four characters, the facts "One", "Two" and "Three", and a scene.
   Tag a moment that shows "One" to nobody.
   - Right: "All facts", with a band in each of the four lanes, since the followed fact has gone.
   - Seen: the picker has changed to "Three", and there's no band.

### For the owner to decide
- **Join has a refusal that the ticket doesn't list** (README's open question), and it's easy to meet.
  Make a version, add a scene, and join "Last harvest" to it. That's refused, since a new scene is cut
  in every other version. Is that wanted?
- **A join can remove another version's mark, and says nothing.** Mark "Theo signs" as a flashback in
  "Director", and join "The clinic" to it in "First cut". "Director" loses that flashback. README
  allows it. Should it be refused, as other differences between the versions are?
- **The question about deleting a scene can be out of date.** A asks "Delete “The clinic”? 1 tagged
  moment will be deleted too", and B joins it to "Theo signs". A's Delete then takes both scenes and
  two moments. Should it ask again?
- **Undoing a join can move the playhead.** Join "The clinic" to "Theo signs", go to 6:40 and press
  Undo: it's at 5:29. Another tab's join can move it too. Go to 6:20, and move "Last harvest" to the
  start, which takes the playhead to 8:50. When B joins those two, it goes back to 6:20.
