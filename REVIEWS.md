# Reviews

## 2027-01-08, at 19f1f38

Places are in the hill's own units, and times are the game's. `terrace` and `ripe_field` are the tests' helpers.

**Tried**, by tests that aren't committed:
- In a tab: two tabs and Start over, keys while a dialog is open, a double click of Reap, random steps, the accounts through a storm and a reload, and pictures at a desk's and a phone's size.
- On the rules: twelve hours of villagers alone, 200 hills that were scribbled on and then left to them (many with chores off or fields staked), a hill cut into 213 plots, and a staked crop while they carve around it.
- A press of Reap in each of 330 ready fields that villagers had grown. Each took all of the field's ripe rice, and nothing else outside the circle.

Nothing panicked, the accounts balanced, and no claim was seen to be false. There was no real GPU to try.

### Bugs, worst first

**1. Play here can erase a hill that was played after Start over was confirmed.**
- Input: in tab A, carve a field, choose How to play and Start over, and leave the question up. Open tab B. Go back to A, where the question is still up over "Your hill has been opened in another tab.", and choose "Clear the hill". Nothing is cleared. In B, carve two more fields, play for a minute, and close it. The save has three fields. In A, choose Play here.
- Right: the three fields come back. Play here takes up the latest save, and the player never agreed to lose the work done since. Start over should act when it's confirmed, or not at all.
- Seen: "0 fields", with no question or notice, and the bare hill is saved over the three fields at once.

**2. With Mend on and the heap empty, idle villagers let ripe rice die.**
- Input: in `ripe_field`, draw Bank from (30, 35) to (80, 35), which empties the heap. Tap Unmake at (60, 13), which leaves 86 ripe plants in two broken plots. Switch Carve off and the help on, and wait 200 s.
- Right: they reap it, since Reap is on and they can't mend. With Mend off as well, they do bring in all of it, 54,912 g. Switching one chore on shouldn't stop another.
- Seen: nobody takes any errand, all 86 plants die, and the harvest is 0. The card doesn't say "Left to you."

**3. Villagers never give a field a way out if its only notch leads to a field on the same tier.**
- Input: carve `terrace` on tier 7, and split it with Bank from (50, 11) to (54, 18). Tap Shallow notch on the new bank at (51.6, 13.8), as one would to water both halves. Switch Carve off and the help on.
- Right: they cut a notch in the front bank, since Set notches is on and there's room. Without that one tap they do, and reap 69,312 g in 240 s and 241,269 g in 900 s.
- Seen: at 240 s both halves stand 28 cm deep and unplanted, and at 900 s the harvest is still 0. The card says "Too deep: lower the notch, or cut another.", without "Left to you." Three other splits did the same.

**4. Villagers undo each other's work on a notch that two fields share.**
- Input: split the field as in 3. Tap Shallow notch at (46, 14) and (58, 13), so that each half has its own notch, and then at (51.6, 13.8). After 10 s, tap Plant at (58, 13). Switch Carve off and the help on.
- Right: they settle on a height until a crop's needs change. A crop has only three stages.
- Seen: they reset the shared notch 121 times in 240 s. The harvest is 44,672 g, against 61,752 g without that notch. The same back and forth showed on 8 of the 200 scribbled hills, some with all chores on.

### For the owner to decide
- **A hill that's left to the villagers dies after about six hours, or an hour and a half at Fast.** On a bare hill with all chores on, mending after storms empties the heap by minute 369, and they dig no more earth. The harvest stops at 231,603 kg, and by minute 450 none of the 29 fields is sound. No card says "Left to you.", and only the player's own use of a tool says that the heap is empty. Should they dig for earth, or should the page say why they've stopped?
- **One press doesn't always leave a ready field empty, as the ticket asks.** README.md says that plants still growing are left. That happened in 6 of the 330 presses, with up to 9 plants. It's easy to cause: plant 98 cells of `terrace` on tier 7 and the other ten 10 s later, and set the notch as the card advises. After the press, the card says "Too shallow" for those ten, and not "It's ready to plant."
- **Unmake destroys ripe rice, and adds nothing to the harvest.** One tap at (60, 13) in `ripe_field` loses 22 plants without a word. README.md speaks only of uprooting rice that's still growing.
