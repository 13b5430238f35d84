// The songbook's table of contents, with how the player has done at each song.
import icons { Icon }
import ../navigation
import ../par { best_solution }
import ../progress
import ../puzzle { Note }
import ../songbook { songs }
import ./panel { Panel }

live pars = songs.map(song => best_solution(song.puzzle)?.size else panic("a song has no solution"))

pub view Contents(on.close) {
  at_par = List
    .filled_by(songs.size, i => progress.best(songs[i].puzzle) == @pars[i])
    .count(is_par => is_par)

  <Panel title="Songbook" on.close={on.close()}>
    <p class="summary">"{at_par} of {songs.size} rung at par"</p>
    <ol class="contents">
      for index in 0..songs.size { <li><Entry index={index} on.choose={on.close()}/></li> }
    </ol>
  </Panel>
}

view Entry(index: Size, on.choose) {
  song = songs[index]
  best = progress.best(song.puzzle)

  <a
    href="#{index + 1}"
    class.gold={best == @pars[index]}
    aria-current={if navigation.song_number == index + 1 { "page" }}
    on.click={on.choose()}
  >
    <strong>"{index + 1}. {song.title}"</strong>
    <Contour tune={song.puzzle.tune}/>
    <small class="size">"{song.puzzle.tune.size} notes, par {@pars[index]}"</small>
    if best is some(strikes) {
      <small class="result">
        <Icon name={icons.bell}/>if strikes == @pars[index] { "Par" } else { "Best {strikes}" }
      </small>
    }
  </a>
}

view Contour(tune: [Note]) {
  spacing = min(14.0, 216.0 / F64(tune.size))

  <svg viewBox="0 0 220 36" aria-hidden="true">
    for i, note in tune key i {
      <circle
        cx={4.0 + spacing * F64(i)}
        cy={24.0 - 1.7 * F64(note.bell.semitones)}
        r="2.8"
        fill={note.bell.color}
      />
    }
  </svg>
}
