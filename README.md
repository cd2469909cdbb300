# Who Can Introduce Us

This page is for the hosts of a wedding. You type who already knows whom, and the names swirl into
circles of friends. The few guests who hold those circles together light up in gold, and the page
can show who would introduce any two strangers. Then it helps you to seat everyone at tables.

It's a web page of HTML and SVG, written in Stet. There's no server, and your list stays in your
browser. Stet's pages are experimental, and this one has only been tried in Chromium.

## Getting started

Run the first of these commands in this folder, and open the address that it prints.

    stet run --watch    # serves the page
    stet test           # runs the tests, some of them in Chromium
    stet prove          # proves the claims
    stet release        # writes the site to site/dist

### A small wedding, from start to end

1. **Say who knows whom.** The page opens on a sample wedding. Paste these lines into "Who knows
   whom?", and press Add. They replace the sample with 7 guests and 8 friendships.

       Ana, Ben and Cleo know each other
       Dev, Eve and Finn know each other
       Cleo knows Dev
       Finn comes with a guest

2. **See the circles.** There are two. Ana’s circle has Ana, Ben and Cleo. Finn’s circle has Dev,
   Eve, Finn and Finn’s guest.
3. **See who's in gold.** Without one of those *indispensable* guests, some others couldn't reach
   the rest. Dev and Cleo glow, since Dev keeps 3 guests in touch and Cleo keeps 2. Finn has a small
   gold mark, since only Finn’s guest depends on Finn. Press "Lift out Dev" to see who would drift
   away without Dev, and then Put back.
4. **Ask for an introduction.** Rest the pointer on Ana and then on Eve, or pick their names under
   the picture. The chain Ana, Cleo, Dev, Eve lights up, and the page says "3 steps, through 2
   go-betweens. No chain is shorter."
5. **Seat them.** Press Tables and then Add a table. Choose "4 seats" beside "All", and press Seat
   everyone. Table 1 gets Dev, Eve, Finn and Finn’s guest, and Table 2 gets Ana, Ben and Cleo. All 7
   are seated, and 7 of the 8 friendships are within tables.

Finn and Finn’s guest are a *household*, since "comes with" *ties* them together. You can also place
a household by hand, which *pins* it to that table. A guest who has no table is *waiting*.

## The rules that must always hold

These three are about the circles and chains. They're proved for every list, in terms of its names
and friendships. That includes any that came from the sample, or from a line that was misread.

1. **A chain uses only friendships on the list, and has the fewest possible steps.** No chain is
   given only when none exists, and none runs through a guest who's lifted out.
2. **Each guest is in exactly one circle,** at every stage of the cutting of links that finds the
   circles.
3. **A guest is indispensable if, and only if, removing them disconnects two other people who were
   connected before.**

These three are about the seating plan. They're proved for every list and plan that the page can
hold.

4. **Every guest is at one table or waiting, no table is overfull, and a household is never split.**
5. **Seat everyone never moves a pinned guest, and seating never changes a friendship, a tie or a
   guest.**
6. **Editing the list moves no remaining guest whose household is unchanged.** Replacing the list,
   or the sample, isn't an edit.

**Every proof is about a rule, and not about the page that uses it.** It's only tested that each
field, card and button uses the right rule on the right guest or table, and saves and draws its
answer. Undo, reloading and other tabs are only tested too.

### What else is proved, and what is only tested

Each paragraph gives the rules that are proved, and then says what's only tested.

**The list** (`party`, `households`). A friendship joins two different guests, and each guest is
listed once. Adding or ending a friendship changes no other, and removing a guest ends only theirs.
Every tie is a friendship, and ends with it. Tying or untying two guests changes nothing else, so
untying leaves them friends. A household is just those who are joined through ties, or one guest who
has none. Tests alone check the order of the names, and that Tables lists each household once, in
the right place.

**Renaming** (`party`, `saved_list`). A guest who's renamed or merged takes their friendships and
ties along, and no other is made or lost. Two who are merged lose only the one between them. Neither
renaming nor adding sentences gives a list two spellings of one name, if it had none. A rename that
isn't a merge keeps the guest's seat and pin, and moves nobody else. Tests alone check which names
are accepted, which spellings are one name, and that the card says when two guests will be merged.

**Sentences** (`sentences`, `adding`, `reading`). Adding sentences adds just the guests, friendships
and ties that they were read as, and loses none. Only "comes with" makes a tie, and only that or
"knows" makes a friendship. Tests alone check how a line is read, whether it's refused, and that
refused text changes nothing.

**The sample** (`saved_list`). Text that replaces the sample gives the list that it would on an
empty page, with no plan. Text that's added to your own list leaves it yours. Tests alone check
whether a list is still the sample after any other change.

**Edit as text** (`party`). Comparing two lists finds everyone who'd leave or be new, and nobody
else. Tests alone check that the editor compares the list with what Save would make of it, reads a
list back the same, and keeps its spellings.

**A plus-one's name** (`plus_ones`). Spelling out "a guest" changes no other name in the sentence.
`Ana comes with a guest` is accepted only if everyone who already comes with Ana’s guest is in Ana's
household. Tests alone check which words are short for a plus-one, whom they're named after, and
that the list is the same as if you'd typed the name. They also check that the form and the editor
go by the list from before the text, and refuse no other plus-one as taken.

**The circles** (`gathering`, `partition`, `circles`, `clusters`). The names, links, circles and
gold marks are all worked out from the same list. No circle is empty, or holds two guests whom no
chain joins. The best fit is the first stage of the cutting with the highest score. For drawing,
each guest is put in just one group, with those of their circle who stay or drift with them. Tests
alone check which links are cut, when the cutting stops, that the circles are the pieces left, and
each stage's score. They also check where anything is drawn, and that no chain or mark shows once
its list has changed.

**Lifting out** (`gathering`). Lifting a guest out sorts those who were connected to them into
groups, and two share a group just when a chain still joins them. A largest group stays, and the
rest drift and are counted as kept in touch. Someone drifts just when that guest is indispensable.
Tests alone check which of two equal groups stays, and the advice on whom to introduce.

**Seating by hand** (`arranging`). A move, swap or unseating that's accepted puts those households
where they were sent, pins those that it seats, and moves nobody else. Tests alone check pinning and
unpinning, that a move or swap is refused only if it doesn't fit, and the reason that's given.

**Tables** (`plan`, `arranging`). Removing a table, or giving it fewer seats than it has guests,
unseats them all, and nobody else. Setting the seats of one table, or of all, moves and unpins
nobody whose table's guests would fit in that many. Tests alone check that a picker sets just the
number that's settled on, that "All" sets every table, and what's said about those who are unseated.

**Seat everyone** (`seat_everyone`). It leaves the tables and pins as they are. Tests alone check
its three aims, that no move or swap improves its plan, and that the plan is the same each time.
They also check the totals, who's stranded, the introducers, why anyone waits, and the download.

**Seats after an edit** (`saved_list`, `promises`). Only an edit with newcomers can be refused over
seats. If one is accepted, seated guests who remain keep their tables, and their plus-ones share
their table and pin. That proof leaves out an edit that also ties two guests who were on the list,
and it rests on a check of each edit, which is described below. Tests alone check that the form and
the editor make that check, that plus-ones who fit are accepted, and the reason that's given when
they don't. They also check that guests keep their pins, that a plus-one costs nobody a seat in an
edit that also ties others, that other newcomers wait, where a household goes when it forms or
grows, by a merge too, and who's named as unseated.

**Finishing.** Finding a chain, who's indispensable and who drifts always finishes without an error,
given enough memory. For the cutting, the seating and the reading of text, that's only tested.

### What is checked as the page runs

- A saved list is checked each time it's read. Each friendship has to join two different guests, in
  the order that the page writes them, each tie has to be a friendship, and the plan has to keep
  rule 4. Otherwise the page says that the list couldn't be read, and shows the sample. The page
  itself never saves such a list.
- Seat everyone's search only proposes tables. That each household fits is checked on every call. If
  one didn't, the page would report an error and keep the plan that it had.
- That nobody loses their seat for a plus-one is checked on every edit that has newcomers, by
  comparing its plan with the one that it would give without them.

## The detailed rules and limits

### Sentences

Type or paste them, one to a line. A friendship always goes both ways.

| Sentence | What it adds |
|-|-|
| `Ana knows Ben and Cleo` | It links Ana to each of them, but not Ben to Cleo. |
| `Ana, Ben and Cleo know each other` | It adds all three friendships. |
| `Ana comes with Ben and Cleo` | It adds all three friendships, and ties that make the three a household. |
| `Ana comes with a guest` | It's the same as `Ana comes with Ana’s guest`. |
| `Ana, Ben, Cleo` | It adds three guests, and no friendships. |
| `Ana knows nobody` | It just invites Ana. |

A lower-case "already" just before "knows", "know", "comes with" or "come with" is passed over. A
"!" that closes a line or a name counts as a full stop, and is dropped. So are invisible marks in
pasted text, such as soft hyphens and marks of direction.

Otherwise, **a line is refused** in these cases:

- It says "not", "don't" or "doesn't".
- A name in it would hold "nobody", "no one", "everybody" or "everyone".
- A name in it would hold "each other" or "one another" in any case, or one of these whole words in
  lower case: already, is, are, was, were, knew, met, friend, friends, from, with, too, well, never,
  doesnt, dont, his, her, their. This refusal quotes the would-be name. A capital makes a
  difference, so Mai Her and Anna Friend are welcome.

Punctuation round a word makes no difference, and neither does which of ' ’ ‘ ʼ is used. A hyphen
parts words, so "Ben-from-work" is refused. An apostrophe inside a word starts no new one, so
"friend's wife" is refused, and Ra'is isn't. Edit as text and renaming follow the same rules.

Whenever text is refused, for these reasons or for a plus-one, the page keeps your text and adds
none of it.

**The page understands no more English than that.** The preview is the only warning of these
mistakes, so read it before you add. It names every newcomer, and scrolls if there are many.

- `Ana likes Ben` or `Ben From Work` invites one guest of that name.
- `Ana and Eve didn't know Ben` links Ana to Ben, and invites "Eve didn't".
- `Eve + 1` invites "1", `John Smith, Jr.` invites "Jr", and `Ben?` isn't Ben.
- `Mr and Mrs Smith` invites "Mr", whom `Mr and Mrs Jones` then share.
- Pasted numbers and bullets are read as names or parts of them. So `1. Ana` and `• Ana` aren't Ana,
  and a number that a tab follows is a guest.

### Names

- A name can't hold a comma, or words that the sentences use, such as "and", "knows" or "comes
  with". But "All", "Both" and "Also", written just so, are surnames when they follow a name, as in
  Anna Both.
- Names that differ only in case, or in which of the four apostrophes they use, are one guest, in
  sentences and in renaming. So two Sams need an initial, and Strauß and Strauss are one guest. Zoe
  and Zoë are two.
- Turkish capitals aren't followed, so Yılmaz and YILMAZ are two guests, and so are İpek and ipek.
- The spelling that's already on the list stays, even in Edit as text, unless that guest is renamed
  on their card.
- Wherever names go by the alphabet, even to choose between equals, an accented letter counts as its
  plain letter, so Émile is between Dev and Eve. Ø, Ł and Đ count as O, L and D, and Æ as AE. No one
  language's order is followed, so Ø and Å don't come last as they do in Danish. A letter with no
  plain form, such as Þ, comes after Z, and so do other alphabets.

### Households and plus-ones

- Everyone in a "comes with" sentence is tied to everyone else in it, on whichever side they're
  named.
- After "comes with" or "come with", a whole name of "guest", "plus-one", "plus one" or "+1" is a
  *short form*. It stands for the sentence's first name, as the list spells it, and "’s guest". It
  may have "a" before it, be in any case, and have an ordinary or a non-breaking hyphen. It works in
  Edit as text too.
- Anywhere else those words are a name like any other, so `Ana knows a guest` invites "a guest". Any
  other wording is a name too, so two guests who each come with "a date" share one companion.
- Ana’s guest is an ordinary guest, to rename on their card. Renaming or removing Ana leaves their
  name alone, and while they have it, `Ana comes with a guest` means them and not a second guest.
- **A short form never takes another household's plus-one.** It's refused, in Edit as text too, if
  the list has an Ana’s guest who comes with somebody but isn't in Ana's household. The page names
  that guest, and says to rename them first. That goes by the list from before the text, so a tie
  that another of its lines makes doesn't count. The name spelled out always means that guest.

### The picture

- **Web, Ring and Grid** are three views of the same party, and **Tables** is the seating plan.
  Chains light in all four. You can tap two guests, as well as point at them. In the grid, point at
  any square to introduce its row to its column. In Tables, a chain lights its guests' names and
  numbers them in order. Escape clears it.
- **The circles** come from Girvan and Newman's method, which keeps cutting the link that carries
  the most shortest routes. Equally short routes share their count, equal links go by the alphabet,
  and a circle whose members all know one another isn't cut further. The page starts at the stage
  with the highest modularity, which it calls the best fit. A guest who knows nobody is a circle of
  one.
- **Watch the cuts** replays how the circles were found, and the slider stops sooner or later. A cut
  only finds circles, so its two guests are still friends, and chains still use the link.
- **An indispensable guest** glows if they keep two or more in touch. One who keeps just one in
  touch has a small gold mark, and is folded under one line in the panel.
- **Bridges** get a thin white ring, since a party may have nobody indispensable. They're the other
  guests, up to four, whose links between circles carry the most routes.
- **Lifting out** doesn't change the list, so the circles and the gold marks still describe the
  whole party. Neither lifting out nor the slider affects the plan.
- In the web, names are kept apart. Each circle is a ring while there's room, and otherwise its
  guests stand as close as their names allow. Guests who know nobody stand along the bottom.
- Neighboring circles get unlike colors, so a circle may change color when the picture is
  rearranged.

### A guest's card

- Click a name to open that guest's card. There you can lift them out, change their friends, see and
  undo their ties, and rename, merge or remove them.
- Under "Knows", type a whole name and press Enter to link that guest. Any spelling will do that a
  sentence would take for theirs. If they're a friend already, or it's their own card, Enter changes
  nothing. Part of a name lists everyone who has it, to pick from.
- **A card never drops an edit silently.** A name that has left the list has no card, even while the
  picture still shows it. If another tab has renamed or removed a guest without this one's hearing
  of it, an edit that's about them changes nothing, and the page says so.

### Edit as text

- The List menu edits or downloads the whole list as text, ties included. A tie is written as "comes
  with", and that line is also its friendship. A household with a guest who's really called "a
  guest", or another short form, may be written as "… come with each other", so that it reads back
  the same.
- The text is the whole list, so a guest whom no line names any more leaves it. To end a friendship
  and keep both guests, leave their names on a line with no "knows".
- A name that's changed here is one guest leaving and another arriving, so rename on the card to
  keep a seat.
- Before you save, the editor names everyone who would leave and everyone who would be new, and Save
  removes just those. It compares the text with the list as it is now, even if another tab has
  changed that. A saved name that would be merged or shortened counts as leaving.
- A text of over 8,000 bytes is read when you pause in your typing, and Save waits for that.

### Tables

- Until you change the plan, it has just enough empty tables of 8. A table has 2 to 20 seats, and a
  new one has as many as the last. Tables are numbered in order, so removing one renumbers those
  after it.
- When too few seats empty a table, the page says so.
- **Only the number of seats that you settle on counts,** as one change with one Undo. A choice from
  a picker's open list counts at once. One that you type, or step to with the keys, waits until you
  press Enter or leave the picker, and Escape gives it up. Typing a number that no table can have
  changes nothing.
- A seated household is *stranded* if it has friends outside itself, seated or not, but none at its
  table.
- A table's *introducer* has the most friends there, counting their own household. Of equals it's
  the first in the alphabet, and if nobody has a friend there, there's none.
- **Seat everyone** rearranges all who aren't pinned. It aims to seat the most guests, then to
  strand the fewest households, and then to keep the most friendships within tables. If no household
  exceeds two and everyone can fit, everyone does. It may miss the best plan, but no single move or
  swap of unpinned households improves on it. The same list, tables and pins give the same plan.
- "Not seated" says why, for each household that no table has room for.
- **By hand,** a household's button moves, swaps, pins, unpins or unseats it. You can also drag it
  to a table or to "Not seated", but a drag never swaps. A move or swap that doesn't fit is refused,
  with the reason. A swap pins both households, unless one ends up waiting.
- The plan downloads as text, with each table's guests and then every guest by the alphabet.

### Seats, when the list changes

- Edit as text keeps the plan, but replacing the list or the sample drops it.
- Leavers free their seats. A merge keeps the seat and pin of the guest whose name stays.
- Newcomers wait unless they're plus-ones. A *plus-one* is any newcomer, named or not, who comes
  with someone already on the list. They sit down at that guest's table at once, and are pinned if
  that guest is. If that guest is waiting, they wait too.
- **Nobody loses their seat for bringing a plus-one.** So if the table has no room for them, the
  text is refused, in Edit as text too, and the page names the table. It never adds a chair by
  itself. Give the table more seats, or move or unseat someone, and add the text again.
- Text is also refused if a plus-one would have to sit at two tables, or would take a seat that
  another of its lines needs to keep someone seated. Guests who'd be unseated anyway, by being tied
  to each other, are unseated as usual, and their plus-one waits with them.
- A household that forms or grows joins its seated members, if they share a table with room, and is
  pinned if any was. Otherwise all of it is unseated, and the panel names them, unless a plus-one is
  the cause. If several want the same seats, those that need fewest go first, and then it's by the
  alphabet.
- A household that comes apart stays where it is, and each part keeps its pin.

### The sample, and your own list

- The first text that's accepted in "Who knows whom?" replaces the sample. The preview says so, and
  one Undo brings the sample back. Nobody stays chosen or lifted out, even if they share a name with
  a guest of yours. Refused or blank text leaves the sample alone.
- A sample that's only been seated, or changed on guests' cards, is still the sample, even after a
  reload. So is one that's loaded again from List. The page says "This is a sample wedding", and
  replaces it without asking.
- Any other list is your own, and sentences only add to it, even in a tab that still shows the
  sample. That includes a sample whose guests, friendships or ties were changed in Edit as text, and
  a list from an earlier version that differs from the sample. While ten or more of the sample's
  made-up friendships are on your own list, a notice counts them.

### Saving and Undo

- The plan is saved with the list, under the same rules for Undo and other tabs. Each change is made
  to the newest saved list, in Stet's storage area `:unsent`, which outlasts a crash.
- The last 100 changes can be undone until you reload, or change the list in another tab.
- The browser asks before you leave with sentences that aren't added, text that isn't saved or
  changes that it couldn't store.
- If a saved list couldn't be read, the next save keeps the damaged text in the browser's storage
  under `party.unread`. If an earlier version saved that text, it stays where it is.

### Lists from earlier versions

- Until the first change, the page shows any list that an earlier version left in `:local`. That
  copy is never changed or erased, so it's what an earlier version would show.
- An earlier version can still read today's list, but whatever it saves has no ties or plan, and
  opens with nobody seated. The saved list says whether it's the sample only where its guests and
  friendships don't tell. So if an earlier version saves a changed sample, it becomes your own list.
- A list that the page saved opens unchanged, even with a name that would now be refused or is now a
  short form. That guest and their ties stay until you rename, merge or remove them on their card.
  Edit as text refuses a line with a refused name until it's mended. Once you've changed some of the
  text, it shortens a saved "Ana already" or "Ben!" to Ana or Ben, and merges them with any guest of
  that name.
- A saved list may have both Pat O'Neil and Pat O’Neil. A sentence then means the one that it spells
  exactly, or else the one with the same apostrophe, and never invites a third. Renaming one to the
  other merges them, and so does saving changed text.

### Large parties

- There's no limit on guests, but the circles are found afresh after each change. In Chromium, 150
  guests with 1,200 friendships took under a second, 300 with 3,300 took 10 seconds, and 600 with
  6,500 took 50. At such sizes you have to zoom in to read the names.
- The page says "Finding the circles…" whenever its findings aren't those of the list as it is now.
  It still draws the last list's guests, links and circles, but shows no chain, gold mark, bridge or
  drifting group until it has finished.

## The code

It's all in site/src, and the first five rows have no vars or views.

| Part | Files |
|-|-|
| The list | `party` has the guests, friendships and ties. `saved_list` adds the plan, and says what the form, the editor and a card make of a list. The others are `households`, `card_edits`, `refusals` and `sample`. |
| Text | `words` splits a line, `vocabulary` has the words that are known or refused, and `sentences` reads the line. `plus_ones` spells out its short forms, and `adding` adds it to a party. `reading` does all that for a whole text, and `writing` does the reverse. `card_names` checks what's typed on a card. |
| Circles and chains | `web`, `chains`, `indispensable`, `partition`, `traffic`, `circles` and `gathering`. |
| The plan | `plan`, `arranging`, `following`, `plus_one_seats`, `seat_everyone`, `search`, `draft` and `chart`. |
| Layout and wording | `point`, `curves`, `clusters`, `packing`, `footprints`, `loners`, `web_layout`, `ring`, `grid`, `labels`, `hues` and `wording`. |
| State | `guest_list` makes and saves every change, and fails if one is refused. The others are `findings`, `pointing` and `scene`. |
| Views | `app`, `leaving`, `notices`, and the other files that have a style sheet beside them. |

Rules 1 to 3 are proved in `brief`. Rules 4 to 6 are proved in `plan`, `saved_list` and `promises`,
and any new promise to the hosts goes in the last of those. The longer lemmas are in
site/src/proofs.

The page uses Stet's look, icons, zoomable, undo, code_view, dialog, menus, toasts, tooltips,
combobox's MultiSelect and sortable's dragging. It leaves out these parts:

- **data_table** has nothing to sort or filter here, since the grid is a picture that the guests fly
  into.
- **sortable's board** puts rows in order, which means nothing at a table, and it can't refuse a
  move or swap two rows.
- **combobox** isn't used for the two pickers under the picture. They follow the pointer, and a
  plain select can never hold half a name.
- **tabs** doesn't fit, since the three shapes are one picture and not three panels, and Tables
  shares their chain.
- **panes** doesn't fit, since the panel has to go under the picture on a phone.
- **shortcuts** isn't needed, since Escape is the only key.

### The tests

A file's tests are beside it, in a .tests file of the same name. Those of Undo and of two tabs are
in undo.tests and other_tabs.tests, and app.tests runs the example above. What tests share is in
helpers/, or in models/ if it's a slow model. No model or spec function is ever merged with the code
that it checks.

- On generated parties, slow models check the routes, cuts, bridges, chains, gold marks and who
  drifts. The circles are also checked on Zachary's karate club.
- On generated weddings, they check the totals, who's stranded, the introducers, the seats after an
  edit and which plus-ones are refused. They try every move and swap on Seat everyone's plan, and
  every way of fitting the households in.
- Generated sentences are compared with what was meant, and odd names are written out and read back.
- Page tests read back what's shown, and try a phone, a party of 300, every number in the seat
  pickers, and each change in a tab that has missed another's save.
- With 118 guests, Chromium measures that no two names in the web meet. The layout only estimates a
  name's width, so an unusually wide font could still make two touch.

Three things have only been tried by hand, in Chromium. Seat everyone takes under a second for 200
guests, and for 600. The list outlasts a killed browser. The page pauses to draw when 400
friendships or fewer are slow to cut, which no test can show, since a test's clock stands still
during the cutting.
