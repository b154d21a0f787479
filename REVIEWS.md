# Reviews

Each describes the game as it was at its own commit. What still holds is in README.md, under Known limits.

## 2027-01-08, at 19f1f38

Places are in the hill's own units, and times are the game's. `terrace` and `ripe_field` are the tests' helpers.

**Tried**, by tests that aren't committed:
- In a tab: two tabs and Start over, keys while a dialog is open, a double click of Reap, random steps, the accounts through a storm and a reload, and pictures at a desk's and a phone's size.
- On the rules: twelve hours of villagers alone, 200 hills that were scribbled on and then left to them (many with chores off or fields staked), a hill cut into 213 plots, and a staked crop while they carve around it.
- A press of Reap in each of 330 ready fields that villagers had grown. Each took all of the field's ripe rice, and nothing else outside the circle.

Nothing panicked, the accounts balanced, and no claim was seen to be false. There was no real GPU to try.

### Bugs, worst first

**1. Play here can erase a hill that was played after Start over was confirmed.**
- Input: in tab A, carve a field, choose How to play and Start over, and leave the question up. Open tab B. Go back to A, where the question is still up over "Your hill has been opened in another tab.", and choose "Clear the hill". Nothing is cleared. In B, carve two more fields, play for a minute, and close it. The save has three fields. In A, choose Play here.
- Right: the three fields come back. Play here takes up the latest save, and the player never agreed to lose the work done since. Start over should act when it's confirmed, or not at all.
- Seen: "0 fields", with no question or notice, and the bare hill is saved over the three fields at once.

**2. With Mend on and the heap empty, idle villagers let ripe rice die.**
- Input: in `ripe_field`, draw Bank from (30, 35) to (80, 35), which empties the heap. Tap Unmake at (60, 13), which leaves 86 ripe plants in two broken plots. Switch Carve off and the help on, and wait 200 s.
- Right: they reap it, since Reap is on and they can't mend. With Mend off as well, they do bring in all of it, 54,912 g. Switching one chore on shouldn't stop another.
- Seen: nobody takes any errand, all 86 plants die, and the harvest is 0. The card doesn't say "Left to you."

**3. Villagers never give a field a way out if its only notch leads to a field on the same tier.**
- Input: carve `terrace` on tier 7, and split it with Bank from (50, 11) to (54, 18). Tap Shallow notch on the new bank at (51.6, 13.8), as one would to water both halves. Switch Carve off and the help on.
- Right: they cut a notch in the front bank, since Set notches is on and there's room. Without that one tap they do, and reap 69,312 g in 240 s and 241,269 g in 900 s.
- Seen: at 240 s both halves stand 28 cm deep and unplanted, and at 900 s the harvest is still 0. The card says "Too deep: lower the notch, or cut another.", without "Left to you." Three other splits did the same.

**4. Villagers undo each other's work on a notch that two fields share.**
- Input: split the field as in 3. Tap Shallow notch at (46, 14) and (58, 13), so that each half has its own notch, and then at (51.6, 13.8). After 10 s, tap Plant at (58, 13). Switch Carve off and the help on.
- Right: they settle on a height until a crop's needs change. A crop has only three stages.
- Seen: they reset the shared notch 121 times in 240 s. The harvest is 44,672 g, against 61,752 g without that notch. The same back and forth showed on 8 of the 200 scribbled hills, some with all chores on.

### For the owner to decide
- **A hill that's left to the villagers dies after about six hours, or an hour and a half at Fast.** On a bare hill with all chores on, mending after storms empties the heap by minute 369, and they dig no more earth. The harvest stops at 231,603 kg, and by minute 450 none of the 29 fields is sound. No card says "Left to you.", and only the player's own use of a tool says that the heap is empty. Should they dig for earth, or should the page say why they've stopped?
- **One press doesn't always leave a ready field empty, as the ticket asks.** README.md says that plants still growing are left. That happened in 6 of the 330 presses, with up to 9 plants. It's easy to cause: plant 98 cells of `terrace` on tier 7 and the other ten 10 s later, and set the notch as the card advises. After the press, the card says "Too shallow" for those ten, and not "It's ready to plant."
- **Unmake destroys ripe rice, and adds nothing to the harvest.** One tap at (60, 13) in `ripe_field` loses 22 plants without a word. README.md speaks only of uprooting rice that's still growing.

## 2027-01-08, a second look, at b7490df

The code is the same as above, so bugs 1 to 4 are still open, and the numbers go on from there.

**Tried**, by tests that aren't committed:
- In Chromium: a lost GPU, storage that fills and then frees, a tab that never heard of another's save, double clicks in dialogs, held keys, a drag that ends on a panel, a pinch with a shaky finger, a canceled touch, and small and sideways windows.
- On the rules: a heap that runs out and is refilled, following the red mark after 794 taps of Unmake, one field left alone for an hour, and whether the hoe reaches every cell that can be floor.
- 8,796 taps of Hoe, Ditch and the notches around sound fields, none of which broke one without saying so. Villagers who planted for 20 minutes never strayed over a bank. On 75 hills with staked or broken plots, the only errand that they kept repeating was setting notches, as in bug 4.

Nothing panicked, and no claim was seen to be false. There was still no real GPU.

### Bugs, worst first
All four were seen in a tab.

**5. If villagers raise a notch while the heap is empty, they never finish it, and the crop dies.**
- Input: in `flooded_field`, plant all 108 cells, and draw Bank from (30, 35) to (80, 35), which empties the heap. Switch Carve off and the help on, and wait 40 s. Then do as the game says of an empty heap, and dig a ditch from (20, 28) to (30, 40), which puts 17,666 liters on it.
- Right: they raise the notch, which takes 90 liters. Set notches is on, and README.md gives "Too shallow" to that chore. If the ditch is dug before the help goes on, they reap 71,844 g within 130 s.
- Seen: the water stays at 7.7 cm, and the rice at 28% grown. The card says "Too shallow: raise the notch, or send more water.", without "Left to you." Three minutes later all 108 plants are dead, the harvest is 0, and they plant it again.

**6. Clicks on the page while its GPU is lost are carried out on the hill when it comes back.**
- Input: open `ripe_field` paused, choose Unmake, and call `lose_gpu(missing_for: 20s)`. After 5 s the panels are gone, and the page says only "This page needs WebGPU." Click where (52, 15) was, as one might to wake the page, and wait 20 s.
- Right: nothing changes, since the game had stopped and wasn't showing which tool was held. Clicks in a tab that another has stopped are dropped.
- Seen: "0 fields", and 18 ripe plants are gone from the save, with no harvest and no undo. With the hoe on a bare hill, three such clicks carve three fields.

**7. A tap of Bank on the red mark can do nothing, however often it's repeated.**
- Input: in `flooded_field`, plant all 108 cells, tap Unmake at (43, 15), and wait 2 s. In a window of 896 by 640, click Bank on the middle of the red mark, and follow the mark as it moves.
- Right: each click mends the marked cell, until the field is sound. The card says "Mend it at the red mark, with Bank or the hoe.", and the heap has over 9,000 liters.
- Seen: after six clicks the mark stays at (44.5, 16.5). Fourteen more mend nothing and give no message, and it's still "Not a field". Only about a fifth of the mark's area reaches the gap, though the hoe does mend it. On the rules, Bank stuck like this after 13 of the 194 taps of Unmake that broke this field, and after 8 of 300 on a hill that villagers had made. The hoe stuck after 1 of 300 there.

**8. On a small phone that's held sideways, a field's card covers the lesson and the score.**
- Input: with a touch screen, in a window of 667 by 375 or 640 by 300, tap Hoe in the stream.
- Right: both panels can be read. README.md says that the controls fit a phone, and at 844 by 390 they do.
- Seen: at 667 by 375 the card hides the lesson's last line. At 640 by 300 it hides the day, the fields, the harvest and all of the lesson, which is also where storms are announced.

### For the owner to decide
- **Rain alone breaks a field after about an hour.** `flooded_field` with a drain notch, never over 11 cm deep, stops being a field in its 58th minute. README.md and How to play say only that a field that overflows cuts its bank, so a player who gets ready for every storm has no reason to expect it. Should the page say so, or show that a bank is wearing?
- **On an old hill, the first drag of Bank doesn't split a field, and says nothing.** In that same field, a drag from (48, 18) to (47, 10) makes two plots at first. After 45 minutes it leaves one, though the field is sound and has no red mark. A second drag splits it.
- **A click that's meant for a panel can use the tool.** A double click on "Clear the hill" clears it and then hoes a 45 m² field in the new one. A mouse click on the hill to close Chores hoes there too, though the style sheet guards against a finger doing so. There's no undo.
- **Holding P switches between Pause and Play at every repeat of the key,** so a long press may leave the game running.
