# Reviews

## 2027-01-08, of b9344ec (issue 23)

I drove the built page in Chromium, and found two bugs.

### Bugs, worst first

**1. Typing a number of seats can unseat everyone, though they all fit.**

- *Input.* Enter `Ana, Ben, Cleo and Dev know each other`, `Eve, Finn, Gia and Hal know each other` and
  `Dev knows Eve`. Make two tables of 4, press Seat everyone, and pin Ana. Give Table 1 five seats, and enter
  `Ana comes with a guest`. The "All" picker now reads "mixed". Focus it without opening it, and type `20`.
- *Right answer.* Two tables of 20, with everyone seated and pinned as before. README.md unseats guests only
  when a table gets "fewer seats than it has guests", and the hosts asked for more. Opening the picker first,
  and typing `20` and Enter, does keep the seats.
- *What it did.* Two empty tables of 20. All nine guests wait, the pins are gone, and no message says so. One
  Undo gives two empty tables of 2, and only a second brings the plan back. After a reload it's lost.
- *Also seen.* With 24 guests seated at tables of 13, 12 and 12, typing `14` in "All" unseats all 24. Typing
  `14` in the picker of a table of 20 that has 12 guests unseats those 12. One press of Down on "mixed" gives
  every table 2 seats, and empties each that has more guests.

**2. "don‘t" and "doesn‘t" aren't refused with two of the four apostrophes.**

- *Input.* `Ana and Eve don‘t know Ben`, with ‘ (U+2018). The preview also accepts it with ʼ (U+02BC).
- *Right answer.* It's refused, as it is with ' or ’. README.md refuses a line that says "don't" or "doesn't",
  and in names it counts all four apostrophes as one.
- *What it did.* It linked Ana to Ben, invited "Eve don‘t", and said "Ana and Ben already know each other."
  The preview does name the odd guest. `Ana doesn‘t know Ben` is read the same way.

### For the owner to decide

README.md allows each of these. I saw each, and each could hurt a host.

1. **A plus-one at a full table is refused,** though the ticket says that they sit down at once. Seat everyone
   often fills tables, so this will be common. Should the page offer to add a chair?
2. **"a guest" can mean somebody else's guest, and cost seats.** Enter `Ana comes with a guest`, rename her
   Ana K, and seat a second Ana at another table. `Ana comes with a guest` now invites nobody. It makes both
   Anas and the first one's guest a household, and unseats all three, pinned or not. The preview says only
   "Adds 1 friendship and 1 tie." If the second Ana is new, she joins Ana K's household, a guest short.
3. **`Dev and Eve come with a guest` unseats both** if they sit apart, since it also ties them. The panel says
   so afterwards, but the preview never warns that text will unseat anyone.
4. **The count of plus-ones can be off.** `Ana comes with a guest and a plus-one` invites one. Once Ana’s guest
   is renamed Max, entering `Ana comes with a guest` again, as in pasting the same list, seats a second.
5. **Near spellings still make one shared guest,** which is the fault that the ticket set out to end. `Ana comes
   with a plus one` and `Ben comes with a plus one` invite one "a plus one". "guest", "plus-one", "a +1" and
   `Ana and guest` are plain names too. Only the preview warns.
6. **`Ana can't come with Ben` and `Ana won't come with Ben` tie Ben** to a new guest, "Ana can't" or "Ana won't".
7. **Work on the sample goes with the first sentence.** Seat it, rename Tom to Max, and enter `Max comes with a
   guest`: two guests are left, and no plan. The preview says that the sample will go, and Undo works until a
   reload.

### What I tried, and found sound

- 2,160 random steps in 36 sessions, against a model written for this review: sentences and plus-ones in the
  form and the editor, renames, merges, removals, unties, moves, Seat everyone, Undo, Redo and reloads. It
  checked seats, pins, refusals, totals, chains, lifting out and gold marks, with names such as `__proto__`,
  `10`, 李明 and Anna Both.
- Double clicks, dragging, a held Backspace, Enter in an input method, repeated Escape in the editor, a phone's
  width, both downloads, and replacing a list and getting it back.
- Two tabs that want the last seat, full storage, a saved list cut short, and a killed browser.
- Nine parties of 100 to 600 guests, with up to 5,625 friendships. No step took over 2 seconds.

### What's called proved

In a scratch copy I planted three slips together, and all 223 claims were still proved. A plus-one was named after
the wrong guest, Remove took the wrong table, and "Who knows whom?" skipped the check on plus-ones' seats.
README.md now says that these are only tested.

## 2027-01-08, of 3770bf0 (issue 26)

I drove the built page in Chromium, mostly where the review above didn't go: the card, the picture, the circles
and names in other languages. I found three bugs. The code hasn't changed since that review, so its two stand.

### Bugs, worst first

**1. Typing a friend's whole name on a card can link somebody else.**

- *Input.* Enter `Adriana knows Ben`, `Ana knows Dev` and `Cleo`. Open Cleo's card, type `Ana` under "Knows",
  and press Enter.
- *Right answer.* Cleo knows Ana. That's exactly one guest's name, and a chain should use only friendships that
  the hosts entered.
- *What it did.* Cleo knows Adriana, who is listed and highlighted above Ana. The page then offers Adriana to
  introduce Cleo to Ben, and says that no chain joins Cleo to Dev. Only the list and the new chip show the slip.
- *Also seen.* `Ian` links Brian, `Ella` links Bella, and `Tina` links Christina. If Cleo already knows Ben,
  `Ben` links Reuben.

**2. In a large party, a rename or a removal can be dropped without a word.**

- *Input.* Enter `G1, G2, …, G70 know each other` and `G51, G52, …, G120 know each other`, with the names written
  out, and `Jon knows Ben`. When the circles are found, rename Jon to `Jonh`. "Finding the circles…" shows for
  about 8 seconds, and the picture still has Jon. In that time, click him and rename him `John`.
- *Right answer.* He's called John, or else the page withholds the card or says that it changed nothing.
  README.md lets it draw the last list meanwhile, but not ignore an edit.
- *What it did.* It opened a card for Jon, took the rename with no message, and left him as Jonh. "Remove from
  the list" on that card closes it as usual, and he stays invited.

**3. A Turkish name in capitals is a second guest.**

- *Input.* `Ayşe Yılmaz knows Ben`, and then `Ayşe YILMAZ knows Cleo`.
- *Right answer.* Three guests, and the chain Ben, Ayşe Yılmaz, Cleo. README.md says that names that differ only
  in case are one guest, and YILMAZ is Yılmaz in capitals. With `Yilmaz` it works.
- *What it did.* Four guests, and "No chain of friends joins Ben to Cleo." The preview does name the newcomer.
- *Also seen.* `İpek` and `ipek` are two guests, and typing `ipe` under "Knows" doesn't find İpek.

The earlier bug 2 also reaches other words: `Ana knows friendʼs wife`, with ʼ (U+02BC), isn't refused.

### For the owner to decide

README.md allows each of these, or is silent. I saw each.

1. **Couples written as on an envelope share a guest.** `Mr and Mrs Smith know Ana` and `Mr and Mrs Jones know
   Ben` invite one "Mr", who is indispensable and introduces Ana to Ben. Only the preview warns.
2. **Pasted lists keep their numbers and bullets.** `1.`, a tab and `Ana` invites "1" too, and `• Ana` isn't Ana.
   `王伟，李娜、张敏`, with Chinese commas, is one guest.
3. **Mending a name by a merge can lose a pinned seat, silently.** Seat and pin Jon, enter `John knows Ben`, and
   merge Jon into John. John waits, and neither the card nor the panel says so.
4. **Two long sentences can make every edit take 45 seconds.** Say that G1 to G100 know each other, and that G71
   to G170 do. That's just 170 guests, but chains and gold marks are gone for 44 seconds, for 45 more after a
   rename, and for 36 after a reload. Eight overlapping groups of 35, with 134 guests, take 18.
5. **Escape doesn't cancel a drag.** Letting go afterwards still moves the household, and pins it.
6. **A guest and their plus-one can have the same label.** In the ring and the grid, Christopher Anderson and
   Christopher Anderson’s guest are both "Christopher Ander…".

### What I tried, and found sound

- The circles of 60 parties of 1 to 40 guests, at the best fit and at all 429 stages, against a model in exact
  fractions that was written for this review. They included rings, trees and lattices, which have many ties.
- 2,100 random steps on those parties, of folding, lifting out, replaying, sliding, resizing, clicking and
  editing, many in mid-flight. None gave an error.
- That the middle of each dot and name belongs to its own guest, in all three shapes with up to 200 guests, and
  that the grid's squares mean the right pair when zoomed.
- Seat everyone on 72 weddings of up to 200, built so that their families fit exactly. It always seated everyone,
  and just once stranded a household needlessly, as README.md says it may.
- Blocked storage, plain HTTP, going Back after another tab's change, dark mode, a phone on its side, and a double
  click on Untie and on a table's Remove.
