// The songbook's table of contents, with how the player has done at each song.
import icons { Icon }
import ../identity
import ../links
import ../navigation
import ../par { best_solution }
import ../progress
import ../puzzle { Note, Puzzle }
import ../session
import ../shelf
import ../songbook { songs }
import ./panel { Panel }

live pars = songs.map(song => best_solution(song.puzzle)?.size else panic("a song has no solution"))

pub view Contents(on.close) {
  at_par = List
    .filled_by(songs.size, i => progress.best(songs[i].puzzle) == @pars[i])
    .count(is_par => is_par)

  <Panel title="Songbook" on.close={on.close()}>
    <p class="summary">"{at_par} of {songs.size} rung at par"</p>
    <ol class="contents">
      for index, song in songs key index {
        <li>
          <Entry
            name="{index + 1}. {song.title}"
            puzzle={song.puzzle}
            par={@pars[index]}
            href="#{index + 1}"
            aria-current={if navigation.song_number == index + 1 { "page" }}
            on.click={on.close()}
          />
        </li>
      }
    </ol>
    if not shelf.newest_first.is_empty() { <Shelf on.choose={on.close()}/> }
  </Panel>
}

view Shelf(on.choose) {
  playing = identity.code_of(session.song.puzzle)

  <h3>"Your puzzles"</h3>
  <ol class="shelf" tabindex="-1">
    for pinned in shelf.newest_first {
      <li>
        <Entry
          name={pinned.label.title}
          puzzle={pinned.puzzle}
          par={pinned.label.par}
          href={links.address_of(pinned.puzzle, pinned.label.title)}
          aria-current={if pinned.code == playing { "page" }}
          on.click={on.choose()}
        />
        <button
          class="ghost icon"
          title="Remove"
          aria-label="Remove {pinned.label.title}"
          on.click={shelf.remove(pinned.code)}
        >
          <Icon name={icons.trash_2}/>
        </button>
      </li>
    }
  </ol>
}

view Entry(name: Str, puzzle: Puzzle, par: Int, ...a) {
  best = progress.best(puzzle)

  <a class.gold={best == par} ...>
    <strong>{name}</strong>
    <Contour tune={puzzle.tune}/>
    <small class="size">"{puzzle.tune.size} notes, par {par}"</small>
    if best is some(strikes) {
      <small class="result">
        <Icon name={icons.bell}/>if strikes == par { "Par" } else { "Best {strikes}" }
      </small>
    }
  </a>
}

view Contour(tune: [Note]) {
  spacing = min(14.0, 216.0 / F64(tune.size))

  <svg viewBox="0 0 220 36" aria-hidden="true">
    for i, note in tune key i {
      <circle
        cx={4.0 + spacing * F64(i)}
        cy={24.0 - 1.7 * F64(note.bell.semitones)}
        r="2.8"
        fill={note.bell.color}
      />
    }
  </svg>
}
