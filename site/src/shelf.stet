// The puzzles that were made in this browser, which keeps them.
import json { Json }
import storage
import widgets/toasts
import ./identity { code_of, puzzle_coded }
import ./links
import ./par { best_solution }
import ./puzzle { Puzzle }

// `order` is greater for a newer one. Par is saved so that a long list needs no searches.
pub data Label { title: Text, par: Int, order: Int }
Label is Json

pub data Pinned { key code: Text, saved_as: Text, puzzle: Puzzle, label: Label }

// Each puzzle has a record of its own, under its code, so a tab that saves one can't write over any
// other. An older page left the levers unsorted in that key, so a puzzle may have several records.
live saved = storage.records<Label>("carillon-puzzles")

live records = @saved.all
  .map((saved_as, label) => read_record(saved_as, label))
  .filter_map(pinned => pinned)
  .sorted_by(pinned => (pinned.label.order, pinned.saved_as[..]))
  .reversed()

pub live newest_first = first_of_each_puzzle(@records)

fn read_record(saved_as: Str, label: Label) -> Pinned? {
  puzzle = try puzzle_coded(saved_as)
  Pinned { code: code_of(puzzle), saved_as, puzzle, label }
}

fn first_of_each_puzzle(all_pinned: [Pinned]) -> List<Pinned> {
  var firsts = Map<Text, Pinned>()
  for pinned in all_pinned {
    if not firsts.has(pinned.code) { firsts[pinned.code] = pinned }
  }

  firsts.values()
}

pub fn add(puzzle: Puzzle, title: Str, par: Int) {
  // Every caller has to prove this, so a listed puzzle can be solved, and at the par on its card.
  proved require best_solution(puzzle)?.size == par

  // The clock may have been set back.
  order = max(Clock.now().ms(), (@newest_first.first()?.label.order else 0) + 1)
  @saved.set(code_of(puzzle), Label { title: links.title_from(title), par, order })
}

// Offers to bring it back to its place.
pub action remove(code: Text) {
  overlap if running

  removed = @records.filter(pinned => pinned.code == code)
  label = copy removed.first()?.label else return
  for pinned in removed { @saved.remove(pinned.saved_as) }

  if not await toasts.show_with_button("“{label.title}” was removed.", "Bring it back") { return }

  // It may have been pinned again in the meantime.
  if @saved.all.get(code) is some(other) and other.order > label.order { return }
  @saved.set(code, label)
}
