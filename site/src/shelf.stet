// The puzzles that were pinned in this browser, which keeps them.
import json { Json }
import storage
import widgets/toasts
import ./links { code_of }
import ./par { best_solution }
import ./puzzle { Puzzle }

// `order` is greater for a newer one. Par is saved so that a long list needs no searches.
pub data Label { title: Text, par: Int, order: Int }
Label is Json

pub data Pinned { key code: Text, puzzle: Puzzle, label: Label }

// Each puzzle has a record of its own, under its code. So it's listed once, and a tab that saves
// one can't write over any other.
live saved = storage.records<Label>("carillon-puzzles")

pub live newest_first = @saved.all
  .map((code, label) => links.puzzle_coded(code).map(puzzle => Pinned { code, puzzle, label }))
  .filter_map(pinned => pinned)
  .sorted_by(pinned => (pinned.label.order, pinned.code[..]))
  .reversed()

pub fn add(puzzle: Puzzle, title: Str) {
  par = best_solution(puzzle)?.size else panic("the pinsmith's puzzles can be solved")

  // The clock may have been set back.
  order = max(Clock.now().ms(), (@newest_first.first()?.label.order else 0) + 1)
  @saved.set(code_of(puzzle), Label { title: links.title_from(title), par, order })
}

// Offers to bring it back to its place.
pub action remove(code: Text) {
  overlap if running

  label = copy @saved.all.get(code) else return
  @saved.remove(code)
  if not await toasts.show_with_button("“{label.title}” was removed.", "Bring it back") { return }

  // It may have been pinned again in the meantime.
  if @saved.all.get(code) is some(other) and other.order > label.order { return }
  @saved.set(code, label)
}
