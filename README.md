# Who Can Introduce Us

Before a wedding, type who already knows whom. The names swirl into circles of friends, and the few
guests who hold those circles together light up in gold. Then seat them at tables.

It's a web page of HTML and SVG, written in Stet. Stet's pages are experimental, and this one has only
been tried in Chromium. There's no server, and the list stays in your browser.

    stet run --watch    # serves the page
    stet test           # runs the tests, some of them in Chromium
    stet prove          # proves the claims
    stet release        # writes the site to site/dist

## Using it

It opens on a sample wedding. Type or paste sentences, one to a line, and they replace it:

| Sentence | What it adds |
|-|-|
| `Ana knows Ben and Cleo` | Ana–Ben and Ana–Cleo |
| `Ana, Ben and Cleo know each other` | all three friendships |
| `Ana comes with Ben and Cleo` | all three friendships, and ties that make the three a household |
| `Ana comes with a guest` | the same as `Ana comes with Ana’s guest` |
| `Ana, Ben, Cleo` | three guests, and no friendships |

A lower-case "already" just before "knows", "know", "comes with" or "come with" is passed over. A "!"
that closes a line or a name counts as a full stop, and is dropped.

Otherwise, **a line is refused if a name in it would hold** "each other" or "one another" in any case,
or one of these whole words in lower case: already, is, are, was, were, knew, met, friend, friends,
from, with, too, well, never, doesnt, dont, his, her, their. Punctuation round the word makes no
difference, but a capital does, so Mai Her and Anna Friend are welcome. The refusal quotes the would-be
name and keeps your text, and none of its lines is added. Edit as text and renaming follow the same rule.

A line is also refused if it says "not", "don't" or "doesn't", or if a name would hold "nobody", "no one",
"everybody" or "everyone". But `Ana knows nobody` just invites Ana. All these refusals are the same with
any of ' ’ ‘ ʼ.

The page understands no more English than that. `Ana likes Ben` or `Ben From Work` still invites one
guest of that name. `Ana and Eve didn't know Ben` links Ana to Ben, and invites "Eve didn't". `Eve + 1`
invites "1", `John Smith, Jr.` invites "Jr", and `Ben?` isn't Ben. `Mr and Mrs Smith` invites "Mr", whom
`Mr and Mrs Jones` then share. Pasted numbers and bullets are read as names or parts of them, so `1. Ana`
and `• Ana` aren't Ana, and a number that a tab follows is a guest. The preview is the only warning, so read
it before you add. It names every newcomer, and scrolls if there are many.

- **Rest the pointer on one guest and then on another** to light a chain of introductions. You can
  also tap them, or pick their names under the picture. Escape clears it.
- **Web, Ring and Grid** are three views of the same party. In the grid, point at any square to
  introduce its row to its column. **Tables** is the seating plan, and chains light there too.
- **Lift out** a guest to see which groups would drift away. Chains then go round that guest.
- **Watch the cuts** replays how the circles were found, and the slider stops sooner or later.
- **Click a name** to lift that guest out, change their friends, rename, merge or remove them.
- **A card never drops an edit silently.** A name that has left the list has no card, even while the picture
  still shows it. If another tab has renamed or removed a guest without this one's hearing of it, an edit
  that's about them changes nothing, and the page says so.
- **Under "Knows" on a card,** type a whole name and press Enter to link that guest. Any spelling will do
  that a sentence would take for theirs. If they're a friend already, or it's their own card, Enter changes
  nothing. Part of a name lists everyone who has it, to pick from.
- **List** edits or downloads the whole list as text. The last 100 changes can be undone until you
  reload, or change the list in another tab. The browser asks before you leave with sentences that
  aren't added, text that isn't saved or changes that it couldn't store.

### Households

- Guests who are joined through ties are a household, and so is a guest with none. Everyone in a
  "comes with" sentence is tied to everyone else in it, on whichever side they're named.
- A card shows its guest's ties. Untying two guests leaves them friends, and ending their friendship
  ends their tie.
- Ties go through renaming, merging, Edit as text and Download, as friendships do.

### Plus-ones

- After "comes with" or "come with", a whole name of "guest", "plus-one", "plus one" or "+1" is short for
  the sentence's first name, as the list spells it, and "’s guest". It may have "a" before it, be in any
  case, and have an ordinary or a non-breaking hyphen. It works in Edit as text too. Anywhere else, those
  words are a name like any other, so `Ana knows a guest` invites "a guest".
- Ana’s guest is then an ordinary guest, to rename on their card. Renaming or removing Ana leaves their name
  alone, and while they have it, `Ana comes with a guest` means them and not a second guest.
- **Any other wording is still a name.** Two guests who each come with "a date" share one companion.
- **A short form never takes another household's plus-one.** It's refused, in Edit as text too, if the list
  has an Ana’s guest who comes with somebody but isn't in Ana's household. The page names that guest, says to
  rename them first, keeps your text and adds none of it. That goes by the list from before the text, so a
  tie that another of its lines makes doesn't count. The name spelled out always means that guest.
- A *plus-one* is any newcomer, named or not, who comes with someone already on the list. They sit down at
  that guest's table at once, and are pinned if that guest is. If that guest is waiting, they wait too.
- **Nobody loses their seat for bringing a plus-one.** So if the table has no room for them, the text is
  refused, in Edit as text too. The page names the table, keeps your text and adds none of it. Give the table
  more seats, or move or unseat someone, and add it again. The page never adds a chair by itself.
- Text is also refused if a plus-one would have to sit at two tables, or would take a seat that another of
  its lines needs to keep someone seated. Guests who'd be unseated anyway, by being tied to each other, are
  unseated as usual, and their plus-one waits with them.

### Tables

- Until you change the plan, it has just enough empty tables of 8. A table has 2 to 20 seats, and a new
  one has as many as the last. Tables are numbered in order, so removing one renumbers those after it.
- Removing a table, or giving it fewer seats than it has guests, unseats them all. If it's for too few
  seats, the page says so.
- **Only the number of seats that you settle on counts,** as one change with one Undo. A choice from a
  picker's open list counts at once. One that you type, or step to with the keys, waits until you press Enter
  or leave the picker, and Escape gives it up. Typing a number that no table can have changes nothing.
- A seated household is *stranded* if it has friends outside itself, seated or not, but none at its table.
  A table's *introducer* has the most friends there, counting their own household. Of equals it's the first
  in the alphabet, and if nobody has a friend there, there's none.
- **Seat everyone** rearranges all who aren't pinned. It aims to seat the most guests, then to strand the
  fewest households, and then to keep the most friendships within tables. If no household exceeds two
  and everyone can fit, everyone does. It may miss the best plan, but no single move or swap of unpinned
  households improves on it. The same list, tables and pins give the same plan.
- "Not seated" says why, for each household that no table has room for.
- **By hand,** a household's button moves, swaps, pins, unpins or unseats it. You can also drag it to a
  table or to "Not seated", but a drag never swaps. A move or swap that doesn't fit is refused, with the
  reason. Placing a household pins it, so a swap pins both, unless one ends up waiting.
- A chain lights its guests' names, and numbers them in order.
- The plan downloads as text: each table's guests, and then every guest by the alphabet.

When the list changes:

- Newcomers wait unless they're plus-ones, leavers free their seats, and a guest who's renamed on their card
  keeps seat and pin. A merge keeps those of the guest whose name stays.
- A household that forms or grows joins its seated members, if they share a table with room, and is pinned
  if any was. Otherwise all of it is unseated, and the panel names them, unless a plus-one is the cause. If
  several want the same seats, those that need fewest go first, and then it's by the alphabet.
- A household that comes apart stays where it is, and each part keeps its pin.
- The plan is saved with the list, under the same rules for Undo and other tabs. An older list opens with
  nobody seated.
- Seating the sample leaves it the sample. Replacing a list drops its plan, but Edit as text keeps it.
  Lifting out and the slider don't affect it.

### The look of the web

- An indispensable guest glows if they keep two or more in touch. One who keeps just one in touch has a
  small gold mark, and is folded under one line in the panel.
- Names are kept apart. Each circle is a ring while there's room, and otherwise its guests stand as close
  as their names allow. Guests who know nobody stand along the bottom.
- Neighboring circles get unlike colors, so a circle may change color when the picture is rearranged.

### The sample, and your own list

- The first text that's accepted in "Who knows whom?" replaces the sample, and gives just the list that
  it would on an empty page. The preview says so. Refused or blank text leaves the sample alone, and one
  Undo brings it back.
- A sample that's only been changed on guests' cards is still the sample, even after a reload. So is one
  that's loaded again from List. The page says "This is a sample wedding", and replaces it without asking.
- Any other list is your own, and adding sentences never takes a guest or a friendship from it, even in
  a tab that still shows the sample. That includes a sample whose guests, friendships or ties were
  changed in Edit as text, and a list from an earlier version that differs from the sample. While ten or
  more of the sample's made-up friendships are on your own list, a notice counts them.

### Names

- Names that differ only in case, or in which of ' ’ ‘ ʼ they use, are one guest, in sentences and in
  renaming. So two Sams need an initial, and Strauß and Strauss are one guest. Zoe and Zoë are two.
- Turkish capitals aren't followed, so Yılmaz and YILMAZ are two guests, and so are İpek and ipek.
- The spelling that's already on the list stays, even in Edit as text, unless that guest is renamed on
  their card.
- A saved list with both Pat O'Neil and Pat O’Neil opens unchanged. A sentence then means the one that it
  spells exactly, or else the one with the same apostrophe, and never invites a third. Renaming one to
  the other merges them, and so does saving changed text.
- Wherever names go by the alphabet, ties included, an accented letter counts as its plain letter, so
  Émile is between Dev and Eve. Ø, Ł and Đ count as O, L and D, and Æ as AE. No one language's order is
  followed, so Ø and Å don't come last as they do in Danish. A letter with no plain form, such as Þ,
  comes after Z, and so do other alphabets.

### Edit as text

- A tie is written as "comes with", and that line is also its friendship. A name that's changed here is one
  guest leaving and another arriving, so rename on the card to keep a seat.
- A household with a guest who's really called "a guest", or another of those short forms, may be written as
  "… come with each other", so that it reads back the same. An older list keeps such a guest, and their ties,
  until you change them on the card.
- The text is the whole list, so a guest whom no line names any more leaves it. To end a friendship and
  keep both guests, leave their names on a line with no "knows".
- Before you save, the editor names everyone who would leave and everyone who would be new, and Save
  removes just those. It compares the text with the list as it is now, even if another tab has changed
  that. A saved name that would be merged or shortened counts as leaving.
- A text of over 8,000 bytes is read when you pause in your typing, and Save waits for that.

## The rules, and how they're checked

### Proved, for every party

The brief's three rules are proved in terms of the names and friendships on the list (`brief`). That
includes any that came from the sample, or from a line that was misread.

- **A chain uses only friendships on the list, and has the fewest possible steps.** No chain is given
  only when none exists, and none runs through a guest who's lifted out.
- **Each guest is in exactly one circle,** at every stage of the cutting.
- **A guest is indispensable if, and only if, removing them disconnects two other people who were
  connected before.**

So are the plan's three, for every list and plan that the page can hold (`plan`, `saved_list`, `promises`).

- **Every guest is at one table or waiting, no table is overfull, and a household is never split.**
- **Seat everyone never moves a pinned guest, and seating never changes a friendship,** a tie or a guest.
- **Editing the list moves no remaining guest whose household is unchanged.** Replacing the list, or the
  sample, isn't an edit, and drops the plan.

**Every proof is about a rule, and not about the page that uses it.** It's only tested that each field, card
and button uses the right rule on the right guest or table, and saves and draws its answer. So are Undo,
reloading and other tabs.

These are proved too, each as far as the first column goes.

| Proved | Only tested |
|-|-|
| A friendship joins two different guests, and each guest is listed once (`party`). | The order of the names. |
| Adding or ending a friendship changes no other. Removing a guest ends only theirs (`party`). | |
| Every tie is a friendship, and ends with it. Tying or untying two guests changes nothing else (`party`). A household is just those who are joined through ties (`households`). | That Tables lists each household once, in the right place. |
| A guest who's renamed or merged takes their friendships and ties along, and no other is made or lost. Two who are merged lose only the one between them (`party`). | Which names are accepted, and that the card says when two will be merged. |
| Adding sentences adds just the guests, friendships and ties that they were read as, and loses none. Only "comes with" makes a tie, and only that or "knows" makes a friendship (`sentences`). | How a line is read, whether it's refused, and that refused text changes nothing. That Edit as text reads a list back the same. |
| Text that replaces the sample gives the list that it would on an empty page, with no plan. Text that's added to your own list leaves it yours (`saved_list`). | Whether a list is still the sample after any other change. |
| Adding sentences or renaming never gives a list two spellings of one name, if it had none (`party`, `sentences`). | Which spellings are one name, and that Edit as text keeps the list's spellings. |
| Spelling out "a guest" changes no other name in the sentence. It's accepted only if everyone who already comes with Ana’s guest is in Ana's household (`sentences`). | Which words are short for a plus-one, whom they're named after, and that the list is the same as if you'd typed the name. That the form and the editor go by the list from before the text, and refuse no other plus-one as taken. |
| Comparing two lists finds everyone who'd leave or be new, and nobody else (`party`). | That the editor compares the list with what Save would make of it. |
| The names, links, circles and gold marks are all worked out from the same list (`gathering`, `web`). | That no chain or mark shows once that list has changed. |
| No circle is empty, or holds two guests whom no chain joins. The best fit is the first stage of the cutting with the highest score (`partition`, `circles`). | Which links are cut, when the cutting stops, that the circles are the pieces left, and each stage's score. |
| Lifting a guest out sorts those who were connected to them into groups. Two share a group just when a chain still joins them. A largest group stays, and the rest drift and are counted as kept in touch. Someone drifts just when that guest is indispensable (`gathering`). | Which of two equal groups stays, and the advice on whom to introduce. |
| A move, swap or unseating that's accepted puts those households where they were sent, pins those that it seats, and moves nobody else (`arranging`). Removing a table, or giving it too few seats, unseats just its guests (`plan`). | That a move or swap is refused only if it doesn't fit, and the reason given. Pinning and unpinning. |
| Setting the seats of one table, or of all, moves and unpins nobody whose table's guests would fit in that many (`arranging`). | That a picker sets just the number that's settled on, that "All" sets every table, and what's said about those who are unseated. |
| A rename that isn't a merge keeps the guest's seat and pin, and moves nobody else (`saved_list`). | Where a household goes when it forms or grows, by a merge too. That newcomers wait unless they're plus-ones, and who's named as unseated. |
| If an edit with newcomers is accepted, seated guests who remain keep their tables, and their plus-ones share their table and pin. This leaves out an edit that also ties two guests who were on the list. It rests on a check of each edit, as below (`promises`). Only an edit with newcomers can be refused over seats (`saved_list`). | That the form and the editor make that check. That plus-ones who fit are accepted, and the reason given when they don't. That guests keep their pins, and that a plus-one costs nobody a seat in an edit that also ties others. |
| Seat everyone leaves the tables and pins as they are (`seat_everyone`). | Its three aims, that no move or swap improves its plan, and that it's the same each time. The totals, who's stranded, the introducers, why anyone waits, and the download. |
| For drawing, each guest is put in just one group, with those of their circle who stay or drift with them (`clusters`). | Where anything is drawn, in the web, the ring and the grid. |

Finding a chain, who's indispensable and who drifts is proved to finish without an error, given enough
memory. For the cutting, the seating and the reading of text, that's only tested.

### Checked as the page runs

A saved list is checked each time it's read. If a friendship in it doesn't join two different guests,
in the order that the page writes them, or a tie isn't a friendship, or its plan breaks the first of the
plan's rules, the page says that the list couldn't be read and shows the
sample. The page itself never saves such a list. At the next save, the damaged text is kept in the
browser's storage under `party.unread`, or stays where it is if an earlier version saved it.

Seat everyone's search only proposes tables. That each household fits is checked on every call, and if
one didn't, the page would report an error and keep the plan that it had.

That nobody loses their seat for a plus-one is checked on every edit, by comparing its plan with the one that
it would give without its newcomers.

### How the rest is tested

- The counts of routes, each cut, its ties and the choice of bridges are compared with a slow model on
  generated parties, and the circles with the known answer for Zachary's karate club.
- Generated sentences are compared with what was meant, and names with odd characters are written out
  and read back. Generated names check which spellings are one guest, and the order of the alphabet.
- On generated parties, page tests compare the chain, the gold marks, the counts and who drifts with a
  slow model. Others read back the lines, squares, lists and figures, and try a phone, two tabs and a party
  of 300. After each event, they check that no chain or mark shows for a list that has changed.
- On generated weddings, a slow model checks the totals, who's stranded, the introducers and where each
  household is after an edit. It also tries every move and swap on Seat everyone's plan, and every way of
  fitting the households in. Another counts seats, to say which plus-ones should be refused.
- In Chromium, every number of seats is typed into both kinds of picker, key by key. A card is given names
  that are part of one another, in several spellings, and each of its edits is tried after another tab has
  renamed each guest. After each event, page tests check that an open card's guest is on the list.
- With 118 guests, Chromium measures that no two names in the web meet. The layout only estimates a name's
  width, so an unusually wide font could still make two touch.
- Each way of changing the list is tried in a tab that has missed another's save, and so are moving,
  pinning and removing a table.
- Three things have only been tried by hand, in Chromium: that Seat everyone takes under a second for
  200 guests, and for 600, that the list outlasts a killed browser, and that the page pauses to draw
  when 400 friendships or fewer are slow to cut, since a test's clock stands still during the cutting.

## What was decided where the brief is silent

- Friendship goes both ways.
- A name can't hold a comma, or a word that the sentences use, such as "and" or "knows", or "comes
  with". But "All", "Both" and "Also", written just so, are surnames when they follow a name, as in Anna
  Both.
- Invisible marks in pasted text, such as soft hyphens and marks of direction, are dropped.
- A hyphen parts words, so "Ben-from-work" is refused. An apostrophe inside a word starts no new one,
  so "friend's wife" is refused, and Ra'is isn't.
- Each change is made to the newest saved list, in Stet's storage area `:unsent`, which outlasts a crash.
  Until the first change, the page shows any list that an earlier version left in `:local`. That copy is
  never changed or erased, so it's what an earlier version would show.
- The saved list says whether it's the sample only where its guests and friendships don't tell. An earlier
  version can still read it, and if that one saves a changed sample, it becomes your own list. Whatever
  it saves has no ties or plan.
- When text replaces the sample, nobody stays chosen or lifted out, even if they share a name with a
  guest of yours.
- A list that the page saved opens unchanged, even with a name that would be refused, and that guest's
  card can rename, merge or remove them. Edit as text refuses a line with such a name until it's mended.
  Once you've changed some of the text, it shortens a saved "Ana already" or "Ben!" to Ana or Ben, and
  merges them with any guest of that name.
- The circles come from Girvan and Newman's method. Equally short routes share their count, a tie
  goes by the alphabet, and a circle whose members all know one another isn't cut further. The page
  starts at the stage with the highest modularity, which it calls the best fit.
- A cut only finds circles. Its two guests are still friends, and chains still use the link.
- A guest who knows nobody is a circle of one.
- A party may have nobody indispensable, so up to four *bridges* get a thin white ring. They're the
  other guests whose links between circles carry the most routes.
- Lifting a guest out doesn't change the list, so the circles and the gold marks still describe the
  whole party. Of those who were connected to that guest, the largest group stays and the rest drift.
- There's no limit on guests, but the circles are found afresh after each change. In Chromium, 150
  guests with 1,200 friendships took under a second, 300 with 3,300 took 10 seconds, and 600 with 6,500
  took 50. At such sizes you have to zoom in to read the names.
- The page says "Finding the circles…" whenever its findings aren't those of the list as it is now. It
  still draws the last list's guests, links and circles, but shows no chain, gold mark, bridge or
  drifting group until it has finished.

## The code

It's all in site/src, and the first three rows have no vars or views.

| | Files |
|-|-|
| The rules | `party`, `sentences`, `stray_words`, `saved_list`, `web`, `chains`, `indispensable`, `partition`, `traffic`, `circles`, `gathering`, `brief` and `promises`, with lemmas in proofs/ |
| The plan's rules | `households`, `plan`, `arranging`, `following`, `plus_ones`, `seat_everyone`, `search`, `draft`, `chart` |
| Layout and words | `point`, `curves`, `clusters`, `packing`, `footprints`, `loners`, `web_layout`, `ring`, `grid`, `labels`, `hues`, `wording`, `sample` |
| State | `guest_list`, `findings`, `pointing`, `scene` |
| Views | `app`, `leaving`, and the other files that have a style sheet beside them |

The page uses Stet's look, icons, zoomable, undo, code_view, dialog, menus, toasts, tooltips,
combobox's MultiSelect and sortable's dragging. It leaves out these parts:

- **data_table,** since the grid is a picture that the guests fly into, with nothing to sort or filter.
- **sortable's board** for the tables. It puts rows in order, which means nothing at a table, and it can't
  refuse a move or swap two rows.
- **combobox** for the two pickers under the picture. They follow the pointer, and a plain select can
  never hold half a name.
- **tabs,** since the three shapes are one picture and not three panels, and Tables shares their chain.
- **panes,** since the panel has to go under the picture on a phone.
- **shortcuts,** since Escape is the only key.
