# Who Can Introduce Us

Before a wedding, type who already knows whom. The names swirl into circles of friends, and the few
guests who hold those circles together light up in gold.

It's a web page of HTML and SVG, written in Stet. Stet's pages are experimental, and this one has only
been tried in Chromium. There's no server, and the list stays in your browser.

    stet run --watch    # serves the page
    stet test           # runs the tests, some of them in Chromium
    stet prove          # proves the claims
    stet release        # writes the site to site/dist

## Using it

It opens on a sample wedding. Press **Start your own**, and type or paste sentences, one to a line:

| Sentence | What it adds |
|-|-|
| `Ana knows Ben and Cleo` | Ana–Ben and Ana–Cleo |
| `Ana, Ben and Cleo know each other` | all three friendships |
| `Ana, Ben, Cleo` | three guests, and no friendships |

A lower-case "already" just before "knows" or "know" is passed over. A "!" that closes a line or a name
counts as a full stop, and is dropped.

Otherwise, **a line is refused if a name in it would hold** "each other" or "one another" in any case,
or one of these whole words in lower case: already, is, are, was, were, knew, met, friend, friends,
from, with, too, well, never, doesnt, dont, his, her, their. Punctuation round the word makes no
difference, but a capital does, so Mai Her and Anna Friend are welcome. The refusal quotes the would-be
name and keeps your text, and none of its lines is added. Edit as text and renaming follow the same rule.

The page understands no more English than that. `Ana likes Ben` or `Ben From Work` still invites one
guest of that name, so read the preview before you add. It names every newcomer, and scrolls if there
are many.

- **Rest the pointer on one guest and then on another** to light a chain of introductions. You can
  also tap them, or pick their names under the picture. Escape clears it.
- **Web, Ring and Grid** are three views of the same party. In the grid, point at any square to
  introduce its row to its column.
- **Lift out** a guest to see which groups would drift away. Chains then go round that guest.
- **Watch the cuts** replays how the circles were found, and the slider stops sooner or later.
- **Click a name** to lift that guest out, change their friends, rename, merge or remove them.
- **List** edits or downloads the whole list as text. The last 100 changes can be undone until you
  reload, or change the list in another tab.

## The rules, and how they're checked

These are **proved** for every party. The proofs are about the answers that the code gives. That it
always finishes, and never panics, is only tested.

- **A chain uses only friendships on the list, and has the fewest possible steps.** No chain is given
  only when none exists, and none runs through a guest who's lifted out (`chains`, `web`, `promises`).
- **Each guest is in exactly one circle,** at every stage of the cutting (`partition`, `circles`).
- **A guest is indispensable if, and only if, removing them disconnects two other people who were
  connected before** (`indispensable`, `gathering`).
- When a guest is lifted out, two others are in the same group just when a chain still joins them
  (`partition`). Choosing which of those groups to call adrift is only tested.
- Adding or ending a friendship changes no other, and removing a guest ends only theirs (`party`).

These are **only tested**:

- Turning sentences into friendships, listing the names, renaming, merging, saving and undo.
- Which lines are refused, that text with such a line changes nothing, and that whatever is accepted
  reads back the same through Edit as text.
- Which links are cut. The counts of routes and each cut are compared with a slow model on generated
  parties, and the circles with the known answer for Zachary's karate club.
- Which guests are bridges, and all three layouts.
- That the page gives the proved code the right party, and draws what it answers. Page tests read
  back the lines, squares, lists and figures, and try a phone, two tabs and a party of 300.

## What was decided where the brief is silent

- Friendship goes both ways. Names that differ only in case are one guest, so two Sams need an initial.
  A name can't hold a comma, or a word that the sentences use, such as "and" or "knows".
- A hyphen parts words, so "Ben-from-work" is refused. An apostrophe inside a word starts no new one,
  so "friend's wife" is refused, and Ra'is isn't.
- A saved list opens unchanged, even with a name that would be refused, and that guest's card can
  rename, merge or remove them. Edit as text refuses a line with such a name until it's mended. It reads
  a saved `Ana already knows Ben!` as Ana and Ben, but only once you've changed some of the text.
- The circles come from Girvan and Newman's method. Equally short routes share their count, a tie
  goes by the alphabet, and a circle whose members all know one another isn't cut further. The page
  starts at the stage with the highest modularity, which it calls the best fit.
- A cut only finds circles. Its two guests are still friends, and chains still use the link.
- A guest who knows nobody is a circle of one.
- A party may have nobody indispensable, so up to four *bridges* get a thin white ring. They're the
  other guests whose links between circles carry the most routes.
- Lifting a guest out doesn't change the list, so the circles and the gold marks still describe the
  whole party. Of those who were connected to that guest, the largest group stays and the rest drift.
- There's no limit on guests. In one trial, 300 guests with about 1,000 friendships took 1.3 seconds,
  and at that size you have to zoom in to read the names.

## The code

It's all in site/src, and the first two rows have no vars or views.

| | Files |
|-|-|
| The rules | `party`, `sentences`, `stray_words`, `web`, `chains`, `indispensable`, `partition`, `traffic`, `circles`, `gathering` and `promises`, with lemmas in proofs/ |
| Layout and words | `point`, `curves`, `clusters`, `packing`, `tables`, `ring`, `grid`, `labels`, `hues`, `wording`, `sample` |
| State | `guest_list`, `findings`, `pointing`, `scene` |
| Views | `app`, and the other files that have a style sheet beside them |

The page uses Stet's look, icons, zoomable, undo, code_view, dialog, menus, tooltips and combobox's
MultiSelect. It leaves out these parts:

- **data_table,** since the grid is a picture that the guests fly into, with nothing to sort or filter.
- **combobox** for the two pickers under the picture. They follow the pointer, and a plain select can
  never hold half a name.
- **tabs,** since the three shapes are one picture and not three panels.
- **panes,** since the panel has to go under the picture on a phone.
- **shortcuts,** since Escape is the only key, and **toasts,** since Undo is always there to press.
